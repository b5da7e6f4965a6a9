import test_tabs { BrowserTab, css }
import ../helpers { is_stranded, open_tool, print, sample_code, show_tool }

with test_tabs

test "a rush on one day marks that day, and refuses the scheme" {
  tab = open_tool("Your resort")
  expect tab.has_text(css(".tool header"), "442 in all")
  tab.type("Marina on Tuesday", "1023")
  tab.press("enter")
  expect tab.is_visible("Scheme accepted") and tab.count(css("[aria-invalid=true]")) == 0
  expect tab.texts(css("#busiest-week strong")) == ["Fits"]
  tab.type("Marina on Tuesday", "1024")
  tab.press("enter")
  expect tab.is_visible("Marina would have no code for 1 item on Tuesday.")
  expect tab.attribute("Marina on Tuesday", "aria-invalid") == "true"
  expect tab.has_text(css(".tool header"), "1,463 in all")
}

test "a mark can be typed, but not shared or left blank" {
  tab = open_tool("Your resort")
  tab.type("Mark for Pool", "w")
  expect tab.texts(css(".key .place dt")) == ["W"]
  tab.type("Mark for Pool", "")
  expect tab.is_visible("Pool needs a mark of 1 character from the alphabet.")
  expect sample_code(tab) == "?-??-??-?"
  tab.type("Mark for Pool", "M")
  expect tab.is_visible("Pool and Marina have the same mark.")
  tab.click("Choose marks for me")
  expect tab.value("Mark for Pool") == "M" and tab.value("Mark for Marina") == "A"
}

test "removing a place leaves the others their marks, and a new one gets its own" {
  tab = open_tool("Your resort")
  tab.click("Remove Front desk")
  expect tab.value("Name of place 2") == "Restaurant" and tab.value("Mark for Restaurant") == "R"
  expect tab.value("Restaurant on Monday") == "5"
  expect tab.is_disabled("Add place")
  tab.type("New place", " Park ")
  tab.press("enter")
  expect tab.value("Mark for Park") == "A" and tab.value("New place") == ""
}

test "names appear on the tag as they're typed" {
  tab = open_tool("Your resort")
  tab.type("Resort", "Otter Lodge")
  tab.type("Name of place 1", "Lazy river")
  expect tab.texts(css(".sample :is(.resort, .where)")) == ["Otter Lodge", "Lazy river"]
}

test "a resort with no places is refused" {
  tab = open_tool("Your resort")
  for name in names { tab.click("Remove {name}") }

  expect tab.is_visible("There are no places to find things in.")
  tab.click("Another tag")
  tab.click("Start with the front desk")
  expect tab.is_visible("Scheme accepted")
}

test "a rush that no serial could carry points to the alphabet" {
  tab = open_tool("Your resort")
  tab.click("Digits")
  tab.type("Pool on Monday", "10000")
  tab.press("enter")
  expect tab.is_visible("Try a larger alphabet.")
}

test "each day's field is filled by its share of the worst day" {
  tab = open_tool("Your resort")
  expect (tab.attribute("Front desk on Saturday", "style") else "").contains("100% 50%")
}

test "two places with one name are refused, even after a reload, until one is renamed" {
  tab = open_tool("Your resort")
  tab.type("Name of place 5", " pool")
  for _ in 0..2 {
    expect tab.is_visible("Scheme refused") and tab.value("Name of place 5") == " pool"
    expect tab.texts(css(".reason > *"))
      == ["More than one place is named “Pool”.", "Rename one under Your resort."]
    show_tool(tab, "Print tags")
    print(tab)
    expect tab.count(css(".label")) == 0 and tab.stored(:local, "printed") is none
    tab.reload()
    show_tool(tab, "Your resort")
  }

  tab.type("Name of place 5", "Pool bar")
  expect tab.is_visible("Scheme accepted")
}

fn marks_shown(tab: BrowserTab) -> List<Text> {
  List.filled_by(6, row => tab.value(css("tbody tr:nth-child({row + 1}) input.mark")))
}

test "choosing marks changes only the one that's wrong" {
  tab = open_tool("Your resort")
  tab.type("Name of place 4", "Playroom")
  tab.type("Mark for Marina", "U")
  tab.click("Choose marks for me")
  expect marks_shown(tab) == ["P", "F", "R", "K", "M", "T"]
}

test "a shared mark stays with the place that has tags, or else where it was typed" {
  is_printed = each(false, true)
  tab = open_tool("Print tags")
  if is_printed { print(tab) }
  show_tool(tab, "Your resort")
  tab.type("Mark for Marina", "P")
  tab.click("Choose marks for me")
  expect marks_shown(tab).join("") == if is_printed { "PFRKMT" } else { "1FRKPT" }
  expect tab.is_visible("Scheme accepted") and not is_stranded(tab)
}

test "a double click removes one place, and one Undo brings it back" {
  tab = open_tool("Your resort")
  tab.double_click("Remove Restaurant")
  expect tab.count(css("input.name")) == 5 and tab.value("Name of place 3") == "Kids' club"
  tab.click("Undo")
  expect tab.count(css("input.name")) == 6 and tab.is_disabled("Undo")
}

const names: List<Text> = [
  "Pool", "Front desk", "Restaurant", "Kids' club", "Marina", "Tennis courts",
]

test "whichever place is double clicked it alone goes, and the next click still counts" {
  name = each(names)
  tab = open_tool("Your resort")
  tab.double_click("Remove {name}")
  left = names.filter(other => other != name)
  expect tab.count(css("input.name")) == 5
  for at, other in left { expect tab.value("Name of place {at + 1}") == other }
  tab.click("Remove {left[0]}")
  tab.press_in("Remove {left[1]}", "enter")
  expect tab.count(css("input.name")) == 3
}
