import test_tabs { css, wait }
import ../helpers { open_tool, print, problem, show_tool }

with test_tabs

test "a sheet has the chosen place, date and serials" {
  tab = open_tool("Print tags")
  expect tab.count(css(".sheet")) == 1 and tab.count(css(".sheet .code")) == 21
  tab.type("Place", "Marina")
  tab.type("Date", "2027-03-08")
  tab.type("First serial", "31")
  tab.type("How many", "2")
  expect tab.texts(css(".sheet .code")) == ["M-P8-0Z-J", "M-P8-10-G"]
  expect tab.texts(css(".label:last-child .details span"))
    == ["Marina", "No. 32", "8 Mar 2027", "Keep to 6 Jun 2027"]
}

test "every code on a sheet decodes to what's printed beside it" {
  tab = open_tool("Print tags")
  tab.type("Place", "Restaurant")
  tab.type("Date", "2026-12-01")
  tab.type("How many", "4")
  codes = tab.texts(css(".sheet .code"))
  expect codes.size == 4
  show_tool(tab, "Test a code")
  for at, code in codes {
    tab.type("Code to test", code)
    expect tab.texts(css(".answer dd")) == ["Restaurant", "1 Dec 2026", "{at + 1}", "1 Mar 2027"]
  }
}

test "tags run on to a second sheet" {
  tab = open_tool("Print tags")
  tab.type("How many", "22")
  expect tab.texts(css(".sheet:nth-child(2) .details div:first-child span")) == ["Pool", "No. 22"]
}

test "a sheet that can't be printed says why, and shows no tags" {
  tab = open_tool("Print tags")
  tab.type("How many", "3")
  for (field, entry, why) in [
    ("First serial", "1022", "A day's serials end at 1,023, which leaves room for 2 tags."),
    ("First serial", "0", "Serials start from 1."),
    ("How many", "501", "Print from 1 to 500 tags at a time."),
    ("Date", "2027-03-09", "Choose a date from 1 Dec 2026 to 8 Mar 2027."),
    ("How many", "", "Fill in the date, the first serial and how many tags."),
  ] {
    tab.type(field, entry)
    expect problem(tab) == [why]
    expect tab.is_disabled("Print") and tab.count(css(".sheet")) == 0
  }
}

test "used labels stay blank and take no serials, and the rest of their sheet is filled" {
  tab = open_tool("Print tags")
  tab.type("Labels already used", "3")
  expect tab.value("How many") == "18" and tab.count(css(".sheet")) == 1
  expect tab.count(css(".sheet > :nth-child(-n + 3):empty")) == 3
  expect tab.texts(css(".label:nth-child(4) .code")) == ["P-P1-01-S"]
  print(tab)
  expect tab.is_visible("Go on from 19")

  tab.type("How many", "19")
  tab.type("Labels already used", "20")
  expect tab.value("How many") == "19" and tab.count(css(".used")) == 20
  expect tab.count(css(".sheet:nth-child(2) > *")) == 18
}

test "a sheet can't have all of its labels used, or fewer than none" {
  tab = open_tool("Print tags")
  tab.type("Labels already used", each("21", "-1", "", "1.5"))
  expect problem(tab) == ["Enter from 0 to 20 labels already used."]
  expect tab.is_disabled("Print") and tab.count(css(".sheet")) == 0
  print(tab)
  expect tab.stored(:local, "printed") is none
}

test "until it's typed over, How many stops at the day's last serial" {
  tab = open_tool("Print tags")
  tab.click("Digits")
  for (first, count) in [("90", "10"), ("99", "1"), ("79", "21"), ("80", "20"), ("100", "21")] {
    tab.type("First serial", first)
    expect tab.value("How many") == count
  }

  expect tab.has_text(css(".tool [role=alert]"), "leaves room for 0 tags")
  tab.type("How many", "12")
  tab.type("First serial", "90")
  expect tab.value("How many") == "12" and tab.is_disabled("Print")
  tab.type("Label size", "small")
  expect tab.value("How many") == "10" and tab.count(css(".label")) == 10
}

test "on paper, the labels are their true size and in their true places" {
  tab = open_tool("Print tags")
  tab.set_printing(true)
  expect not tab.is_visible("Scheme accepted") and not tab.is_visible("Print")
  box = tab.bounding_box(css(".label:nth-child(5)"))

  // The first label is 7.25 mm from the left and 15.15 mm from the top. This is one on and one
  // down.
  for (pixels, millimeters) in [
    (box.x, 73.25),
    (box.y, 53.25),
    (box.width, 63.5),
    (box.height, 38.1),
  ] {
    expect (pixels * 25.4 / 96.0 - millimeters).abs() < 0.1
  }
}

test "the next sheet goes on from the last, even after a reload" {
  set_time_limit(120s)
  tab = open_tool("Print tags")
  tab.click("Print")
  expect tab.value("First serial") == "1"
  tab.click("Print again")
  tab.click("Go on from 22")
  expect tab.value("First serial") == "22"
  tab.click("Print")
  tab.reload()
  show_tool(tab, "Print tags")
  expect tab.value("First serial") == "43"
  tab.type("Place", "Marina")
  expect tab.value("First serial") == "1"
  tab.type("Place", "Pool")
  expect tab.value("First serial") == "43"
  tab.type("Date", "2027-03-02")
  expect tab.value("First serial") == "1"
}

test "two tabs that have the same sheet open warn each other" {
  set_time_limit(120s)
  (one, other) = (open_tool("Print tags"), open_tool("Print tags"))
  one.click("Print")
  other.click("Go on from 22")
  other.click("Print")
  expect one.is_visible("Print again") and one.is_visible("Go on from 43")
}

test "a new label size fills its sheet, and a new day brings its own date" {
  tab = open_tool("Print tags")
  tab.type("Label size", "luggage")
  expect tab.count(css(".sheet .code")) == 10
  wait(15h)
  expect tab.value("Date") == "2027-03-02"
}

test "the browser's own Print command uses up serials too" {
  tab = open_tool("Print tags")
  print(tab)
  expect tab.is_visible("Go on from 22")
}

test "the sheet stays with its place when Undo brings back one that's above it" {
  tab = open_tool("Your resort")
  tab.click("Remove Pool")
  show_tool(tab, "Print tags")
  tab.type("Place", "Marina")
  tab.click("Undo")
  expect tab.texts(css(".label:first-child .where")) == ["Marina"]
}

test "whichever place another tab removes, the sheet is never for one that wasn't chosen" {
  removed = each("Pool", "Front desk", "Restaurant", "Kids' club", "Marina", "Tennis courts")
  (printer, editor) = (open_tool("Print tags"), open_tool("Your resort"))
  printer.type("Place", "Restaurant")
  printer.type("How many", "1")
  editor.click("Remove {removed}")
  editor.click("Digits")
  if removed == "Restaurant" {
    expect problem(printer) == ["Choose a place."]
    expect printer.is_disabled("Print") and printer.count(css(".sheet")) == 0
    printer.type("Place", "Pool")
    expect printer.texts(css(".label .where")) == ["Pool"]
  } else {
    expect printer.texts(css(".label .where")) == ["Restaurant"]
    expect printer.value("Place") == if removed is "Pool" | "Front desk" { "1" } else { "2" }
  }
}
