// Every code depends on the resort's own day. A page test begins at 09:00 UTC on 1 March 2027.
import test_tabs { BrowserTab, css, open_blank_tab, wait }
import ./helpers { sample_code, show_tool }

with test_tabs

fn open_in(zone: Str, after: Duration = 0s) -> BrowserTab {
  tab = open_blank_tab()
  tab.set_time_zone(zone)
  wait(after)
  tab.visit("/")
  tab
}

fn dates_on(tab: BrowserTab, tag: Str) -> List<Text> {
  tab.texts(css("{tag} :is(.code, .details div:last-child span)"))
}

test "the day turns at the resort's midnight, east or west of UTC" {
  (zone, until_midnight) =
    each(("Pacific/Kiritimati", 1h), ("Asia/Kathmandu", 9h + 15m), ("America/Los_Angeles", 23h))
  tab = open_in(zone)
  show_tool(tab, "Print tags")
  wait(until_midnight - 30s)
  expect dates_on(tab, ".sample") == ["P-P1-0K-M", "1 Mar 2027", "Keep to 30 May 2027"]
  expect tab.value("Date") == "2027-03-01"
  wait(91s)
  expect dates_on(tab, ".sample") == ["P-P2-0K-J", "2 Mar 2027", "Keep to 31 May 2027"]
  expect tab.value("Date") == "2027-03-02"
}

test "where it's still yesterday, tags are printed and read for yesterday" {
  tab = open_in("Pacific/Pago_Pago")
  expect sample_code(tab) == "P-P0-0K-P"
  show_tool(tab, "Print tags")
  expect dates_on(tab, ".label:first-child") == ["P-P0-01-V", "28 Feb 2027", "Keep to 29 May 2027"]
  tab.type("Date", "2027-03-01")
  expect dates_on(tab, ".label:first-child") == ["P-P1-01-S", "1 Mar 2027", "Keep to 30 May 2027"]
  show_tool(tab, "Test a code")
  tab.type("Code to test", "P-P1-01-S")
  expect tab.texts(css(".answer dd")) == ["Pool", "1 Mar 2027", "1", "30 May 2027"]
  expect tab.is_visible("That date hasn't come yet, so ask again.")
}

test "an item's code lasts to the end of the resort's day, when UTC has moved on" {
  tab = open_in("America/Los_Angeles")
  show_tool(tab, "Test a code")
  tab.type("Code to test", "M-K7-02-J")
  wait(23h - 30s)
  expect tab.texts(css(".answer dd")) == ["Marina", "1 Dec 2026", "2", "1 Mar 2027"]
  wait(91s)
  expect tab.is_visible("This isn't the code of any item")
}

test "a day on which the clocks change is still one day" {
  // These are the midnights that begin 14 March and 7 November in Los Angeles.
  (until_midnight, length, date, next) = each(
    (24h * 13 - 1h, 23h, "14 Mar 2027", "15 Mar 2027"),
    (24h * 251 - 2h, 25h, "7 Nov 2027", "8 Nov 2027"),
  )
  tab = open_in("America/Los_Angeles", after: until_midnight)
  expect tab.texts(css(".key .date dd")) == [date]
  wait(length - 30s)
  expect tab.texts(css(".key .date dd")) == [date]
  wait(91s)
  expect tab.texts(css(".key .date dd")) == [next]
}
