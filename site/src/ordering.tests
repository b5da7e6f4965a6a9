// What becomes of an order as it's printed, changed, and met by other tabs.
import json
import test_tabs { BrowserTab, css, wait }
import ./example { example }
import ./helpers {
  choose_dates, monday, open_order, open_tool, print, problem, show_order, show_tool, tick_only,
  totals,
}
import ./print_log { PrintLog }

with test_tabs

fn serials(tab: BrowserTab) -> Text {
  tab.texts(css(".label .where + span")).map(it => it.replace("No. ", "")).join(" ")
}

fn is_printed(tab: BrowserTab) -> Bool { tab.is_visible("Print again") }

// It wants two tags for 1 March, and three for 2 March.
fn marina_order() -> BrowserTab {
  tab = open_order()
  tick_only(tab, "Marina")
  tab.type("To", "2027-03-02")
  tab
}

fn log_with_marina_tags(name: Str, count: Int) -> Text {
  var design = example, log = PrintLog()
  design.places[4].name = name
  log.record(design, Batch { place: 4, day: monday, first: 1, count }, monday)
  json.encode(log)
}

test "a printed order outlasts new ways of filling the sheets, other tools and midnight" {
  tab = open_order()
  tick_only(tab, "Tennis courts")
  print(tab)
  (codes, record) = (tab.texts(css(".label .code")), tab.stored(:local, "printed"))
  tab.click("Start each place on a new sheet")
  tab.type("Labels already used", "21")
  expect tab.is_disabled("Print again") and tab.count(css(".label")) == 0
  tab.type("Labels already used", "20")
  expect totals(tab) == "19 tags on 2 sheets"
  show_tool(tab, "Test a code")
  show_order(tab)
  wait(15h)
  print(tab)
  expect is_printed(tab) and tab.texts(css(".label .code")) == codes and codes.size == 19
  expect tab.stored(:local, "printed") == record
}

test "the button, or a change of places, dates, numbers or design, works the order out afresh" {
  set_time_limit(120s)
  tab = marina_order()
  print(tab)
  expect is_printed(tab) and serials(tab) == "1 2 1 2 3"
  expect tab.texts(css(".need .muted")) == ["2 printed", "3 printed"]
  (change, expected) = each(
    ("button", ""),
    ("place", "1 1"),
    ("date", "1 2"),
    ("number", "3 4"),
    ("percent", "3 4 5"),
    ("design", ""),
    ("design and back", ""),
    ("place and back", ""),
  )
  match change {
    "button" => tab.click("Work it out afresh")
    "place" | "place and back" => tab.click("Tennis courts")
    "date" => tab.type("To", "2027-03-03")
    "number" => tab.type("Marina on 1 Mar 2027", "4")
    "percent" => tab.type("Percent of the busiest week", "150")
    else => tab.click("Dot")
  }

  if change == "design and back" { tab.click("Undo") }
  if change == "place and back" { tab.click("Tennis courts") }
  expect not is_printed(tab) and serials(tab) == expected
}

test "an order follows what another tab prints, until it's printed itself" {
  (one, other) = (marina_order(), open_tool("Print tags"))
  other.type("Place", "Marina")
  other.type("How many", "1")
  print(other)
  expect serials(one) == "2 1 2 3"
  print(one)
  other.click("Go on from 3")
  print(other)
  expect is_printed(one) and serials(one) == "2 1 2 3"
}

test "of two tabs with the same order, only the first prints it" {
  (one, other) = (marina_order(), marina_order())
  print(one)
  print(other)
  expect is_printed(one) and not is_printed(other) and serials(other) == ""
}

test "a tab that hasn't heard of another's tags leaves them out of its order" {
  set_time_limit(120s)
  tab = marina_order()
  tab.store(:local, "printed", log_with_marina_tags("Marina", 1), is_heard: false)
  expect serials(tab) == "1 2 1 2 3"
  if each(true, false) { tab.click("Print") } else { tab.set_printing(true) }
  expect serials(tab) == "2 1 2 3"
}

test "an order isn't printed again over a code that another item turns out to have" {
  tab = marina_order()
  print(tab)
  tab.store(:local, "printed", log_with_marina_tags("Jetty", 1), is_heard: false)
  print(tab)
  expect problem(tab)
    == ["This order is refused, since M-P1-01-X may be on the tag for Jetty, 1 Mar 2027, item 1."]
  expect serials(tab) == "" and tab.stored(:local, "printed") == log_with_marina_tags("Jetty", 1)
}

test "an order isn't printed again once its first date's items have gone" {
  tab = marina_order()
  choose_dates(tab, "2026-12-01", "2026-12-02")
  print(tab)
  expect is_printed(tab)
  wait(15h)
  expect tab.has_text(css(".tool [role=alert]"), "from 2 Dec 2026") and serials(tab) == ""
}

test "dates that haven't been touched move on at midnight" {
  tab = open_order()
  tick_only(tab, "Marina")
  wait(15h)
  expect (tab.value("From"), tab.value("To")) == ("2027-03-02", "2027-03-08")
}

test "only the way that's on the screen is recorded" {
  tab = marina_order()
  print(tab)
  tab.click("One day")
  expect tab.value("First serial") == "1"
  tab.click("Several days")
  tab.type("To", "2027-03-03")
  tab.click("One day")
  print(tab)
  tab.click("Several days")
  expect serials(tab) == "1 2"
}

test "printing the description records no tags, though an order was open before it" {
  tab = open_order()
  show_tool(tab, "Description")
  print(tab)
  expect tab.stored(:local, "printed") is none
  show_tool(tab, "Print tags")
  expect tab.value("First serial") == "1"
  tab.click("Several days")
  expect totals(tab) == "443 tags on 24 sheets"
}

test "every label of an order decodes to the place, date and serial that it shows" {
  set_time_limit(120s)
  tab = open_order()
  tab.type("Percent of the busiest week", "4")
  choose_dates(tab, "2027-02-27", "2027-03-01")
  (codes, details) = (tab.texts(css(".label .code")), tab.texts(css(".label .details span")))
  expect codes.size == 21
  show_tool(tab, "Test a code")
  for at, code in codes {
    tab.type("Code to test", code)
    [place, date, serial, last] = tab.texts(css(".answer dd")) else panic("it names no item")
    expect details[at * 4..at * 4 + 4] == [place, "No. {serial}", date, "Keep to {last}"]
  }
}

test "no session with a printed order breaks the page" {
  set_time_limit(120s)
  tab = marina_order()
  print(tab)
  tab.run_random_steps(40)
}
