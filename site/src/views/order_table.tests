import test_tabs { BrowserTab, css, role }
import ../example { example }
import ../helpers {
  choose_dates, open_design, open_order, open_tool, print, problem, show_order, show_tool,
  tick_only,
}

with test_tabs

fn week_of(tab: BrowserTab, place: Str) -> List<Text> {
  List.filled_by(7, at => tab.value("{place} on {at + 1} Mar 2027"))
}

test "the table follows the percentage, and typing over it leaves the busiest week alone" {
  set_time_limit(120s)
  tab = open_order()
  expect tab.count(css(".need")) == 42 and tab.value("Tennis courts on 2 Mar 2027") == "1"
  tick_only(tab, "Marina")
  expect tab.texts(css(".numbers thead th"))[..3] == ["Place", "Mon 1 Mar", "Tue 2 Mar"]
  tab.type("Percent of the busiest week", "50")
  expect tab.count(css(".need")) == 7
  expect week_of(tab, "Marina") == ["1", "2", "1", "2", "3", "6", "4"]
  tab.type("Marina on 2 Mar 2027", "0")
  tab.type("Marina on 6 Mar 2027", "40")

  show_tool(tab, "Your resort")
  expect tab.value("Marina on Saturday") == "11"
  show_order(tab)
  expect week_of(tab, "Marina") == ["1", "0", "1", "2", "3", "40", "4"]
  tab.type("Percent of the busiest week", "100")
  expect week_of(tab, "Marina") == ["2", "3", "2", "4", "6", "11", "8"]
}

test "the table shows what's been printed, and the serials to come" {
  tab = open_tool("Print tags")
  tab.type("First serial", "101")
  tab.type("How many", "5")
  print(tab)
  tab.click("Several days")
  tick_only(tab, "Pool")
  choose_dates(tab, "2027-03-01", "2027-03-01")
  expect tab.value("Pool on 1 Mar 2027") == "14"
  expect tab.texts(css(".need small")) == ["5 printed", "Print 106–114"]
  tab.type("Pool on 1 Mar 2027", "6")
  expect tab.texts(css(".need small")) == ["5 printed", "Print 106"]
  tab.type("Pool on 1 Mar 2027", "1000")
  expect problem(tab) == [
    "This order is refused, since Pool runs out on 1 Mar 2027: it needs 995 serials after 105, and they end at 1,023.",
  ]
}

test "an entry that won't do says what would" {
  set_time_limit(120s)
  tab = open_order()
  tick_only(tab, "Marina")
  for (field, entries, good, why) in [
    (
      "Marina on 3 Mar 2027",
      ["", "-1", "2.5"],
      "2",
      "Enter a whole number for Marina on 3 Mar 2027, or 0 for none.",
    ),
    (
      "Percent of the busiest week",
      ["0", "301", "1.5"],
      "1",
      "Enter a whole percentage from 1 to 300.",
    ),
    (
      "To",
      ["2027-03-09", "2027-02-28", ""],
      "2027-03-08",
      "Choose 1 to 8 dates in a row, from 1 Dec 2026 to 8 Mar 2027.",
    ),
  ] {
    for entry in entries {
      tab.type(field, entry)
      expect problem(tab) == [why]
      tab.type(field, good)
      expect problem(tab).is_empty()
    }
  }

  tab.click("Marina")
  expect problem(tab) == ["Tick at least one place."]
}

test "a date that's been partly rubbed out isn't taken for the one that it was" {
  set_time_limit(120s)
  tab = open_order()
  expect not tab.overflows_horizontally(css("html"))  // This moves the test to Chromium.
  tab.press_in(each("From", "To"), "backspace")
  expect tab.has_text(role(:alert), "Choose 1 to 8 dates") and tab.count(css(".label")) == 0
}

test "ticks and typed numbers stay with their place when another tab removes one above it" {
  (printer, editor) = (open_order(), open_tool("Your resort"))
  tick_only(printer, "Marina")
  printer.type("Marina on 1 Mar 2027", "7")
  editor.click("Remove Pool")
  expect printer.count(css(".need")) == 7 and printer.value("Marina on 1 Mar 2027") == "7"
}

test "on a phone, every number of eight dates is in reach, and the page doesn't scroll sideways" {
  set_time_limit(120s)
  var design = example
  design.places[1].name = "W".repeat(60)
  tab = open_design(design)
  tab.resize(390, 800)
  show_order(tab)
  tab.type("To", "2027-03-08")
  expect not tab.overflows_horizontally(css("html"))
  tab.type("Pool on 8 Mar 2027", "1000")

  // The last date has been scrolled to, and its place's name is still beside it.
  (name, field) =
    (tab.bounding_box(css(".name", text: "Pool")), tab.bounding_box("Pool on 8 Mar 2027"))
  expect 0.0 <= name.x and name.x + name.width <= field.x
  expect field.width >= 56.0 and field.x + field.width <= 390.0
  tab.type("{design.places[1].name} on 8 Mar 2027", "1024")
  expect tab.has_text(role(:alert), "WW runs out") and not tab.overflows_horizontally(css("html"))
}
