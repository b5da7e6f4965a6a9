import test_tabs { css }
import ../helpers { open_tool, show_tool }

with test_tabs

test "a sheet has the chosen place, date and serials" {
  tab = open_tool("Print tags")
  expect tab.count(css(".sheet")) == 1 and tab.count(css(".sheet .code")) == 21
  tab.type("Place", "Marina")
  tab.type("Date", "2027-03-08")
  tab.type("First serial", "31")
  tab.type("How many", "2")
  expect tab.texts(css(".sheet .code")) == ["M-P8-0Z-J", "M-P8-10-G"]
  expect tab.texts(css(".label:last-child .details span"))
    == ["Marina", "No. 32", "8 Mar 2027", "Keep to 6 Jun 2027"]
}

test "every code on a sheet decodes to what's printed beside it" {
  tab = open_tool("Print tags")
  tab.type("Place", "Restaurant")
  tab.type("Date", "2026-12-01")
  tab.type("How many", "4")
  codes = tab.texts(css(".sheet .code"))
  expect codes.size == 4
  show_tool(tab, "Test a code")
  for at, code in codes {
    tab.type("Code to test", code)
    expect tab.texts(css(".answer dd")) == ["Restaurant", "1 Dec 2026", "{at + 1}", "1 Mar 2027"]
  }
}

test "tags run on to a second sheet" {
  tab = open_tool("Print tags")
  tab.type("How many", "22")
  expect tab.texts(css(".sheet:nth-child(2) .details div:first-child span")) == ["Pool", "No. 22"]
}

test "an order that can't be printed says why, and shows no tags" {
  tab = open_tool("Print tags")
  for (field, entry, why) in [
    ("First serial", "1022", "A day's serials end at 1,023, which leaves room for 2 tags."),
    ("First serial", "0", "Serials start from 1."),
    ("How many", "501", "Print from 1 to 500 tags at a time."),
    ("Date", "2027-03-09", "Choose a date from 1 Dec 2026 to 8 Mar 2027."),
    ("How many", "", "Fill in the date, the first serial and how many tags."),
  ] {
    tab.type(field, entry)
    expect tab.texts(css(".tool [role=alert]")) == [why]
    expect tab.is_disabled("Print") and tab.count(css(".sheet")) == 0
  }
}

test "on paper, the labels are their true size and in their true places" {
  tab = open_tool("Print tags")
  tab.set_printing(true)
  expect not tab.is_visible("Scheme accepted") and not tab.is_visible("Print")
  box = tab.bounding_box(css(".label:nth-child(5)"))

  // The first label is 7.25 mm from the left and 15.15 mm from the top. This is one on and one
  // down.
  for (pixels, millimeters) in [
    (box.x, 73.25),
    (box.y, 53.25),
    (box.width, 63.5),
    (box.height, 38.1),
  ] {
    expect (pixels * 25.4 / 96.0 - millimeters).abs() < 0.1
  }
}
