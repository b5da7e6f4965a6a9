import test_tabs { BrowserTab, css, wait }
import ../helpers {
  choose_dates, keep_for, open_order, open_tool, print, print_first_sheet, problem, show_order,
  show_tool, tick_only, totals,
}

with test_tabs

fn codes(tab: BrowserTab) -> List<Text> { tab.texts(css(".label .code")) }

fn has_nothing_to_print(tab: BrowserTab) -> Bool {
  tab.is_visible("No tags are missing, so there's nothing to print.")
    and tab.is_disabled("Print")
    and tab.count(css(".sheet")) == 0
}

fn order_pool(tab: BrowserTab, date: Str) {
  show_order(tab)
  tick_only(tab, "Pool")
  choose_dates(tab, date, date)
}

test "the first order is for a week, by place, date and serial" {
  set_time_limit(120s)
  tab = open_tool("Print tags")
  expect tab.value("First serial") == "1"
  tab.click("Several days")
  expect (tab.value("From"), tab.value("To")) == ("2027-03-01", "2027-03-07")
  expect totals(tab) == "443 tags on 24 sheets" and tab.count(css(".sheet")) == 24
  all = codes(tab)
  expect all.size == 443 and Set.of(all).size == 443
  expect [all[0], all[14], all[442]] == ["P-P1-01-S", "P-P2-01-Q", "T-P7-04-Z"]
  expect tab.texts(css(".sheet:nth-child(9) .label:first-child .code")) == ["F-P1-01-8"]

  tab.click("Start each place on a new sheet")
  expect totals(tab) == "443 tags on 22 sheets" and codes(tab) == all
  expect tab.count(css(".sheet > :nth-child(21)")) == 21
}

test "a printed order can be printed again, and later orders have only what's missing" {
  set_time_limit(120s)
  tab = open_order()
  all = codes(tab)
  tab.click("Print")
  expect tab.has_text(css(".tool .warning"), "This order has been printed.")
  tab.click("Print again")
  expect codes(tab) == all and all.size == 443

  tab.reload()
  show_tool(tab, "Print tags")
  tab.type("Date", "2027-03-06")
  expect tab.value("First serial") == "39"
  tab.click("Several days")
  expect has_nothing_to_print(tab)

  tab.close()
  wait(48h)
  later = open_order()
  expect (later.value("From"), later.value("To")) == ("2027-03-03", "2027-03-09")
  expect totals(later) == "76 tags on 7 sheets" and codes(later)[0] == "P-P8-01-B"
  dates = later.texts(css(".label .details div:last-child span:first-child"))
  expect Set.of(dates).keys() == ["8 Mar 2027", "9 Mar 2027"]
}

test "an order goes on from tags that were printed the other way" {
  tab = open_tool("Print tags")
  tab.type("First serial", "101")
  tab.type("How many", "5")
  print(tab)
  order_pool(tab, "2027-03-01")
  all = codes(tab)
  expect all.size == 9 and all[0] == "P-P1-3A-4" and all[8] == "P-P1-3J-K"
  expect tab.count(css(".tool .alert")) == 0
}

test "an order leaves used labels blank, on its first sheet alone" {
  tab = open_order()
  tick_only(tab, "Marina")
  tab.type("Percent of the busiest week", "50")
  tab.type("Labels already used", "3")
  expect totals(tab) == "19 tags on 2 sheets"
  expect tab.count(css(".sheet:first-child > :nth-child(-n + 3):empty")) == 3
  expect tab.texts(css(".label:nth-child(4) .code")) == ["M-P1-01-X"]
  expect tab.count(css(".sheet:nth-child(2) > *")) == 1
  expect tab.texts(css(".sheet:nth-child(2) .code")) == ["M-P7-04-B"]
  tab.click("One day")
  expect tab.value("How many") == "18"
}

test "an order passes over codes that may be on other tags, and says so" {
  tab = open_tool("Print tags")
  tab.type("Date style", "Day of the month, DD")
  keep_for(tab, "27")
  tab.click("Several days")
  expect (tab.value("From"), tab.value("To")) == ("2027-03-01", "2027-03-01")
  tab.click("One day")
  tab.type("Date", "2027-02-05")
  print(tab)
  keep_for(tab, "14")
  tab.click("Keep my changes")

  order_pool(tab, "2027-03-05")
  all = codes(tab)
  expect all.size == 24 and all[0] == "P-05-0P-W" and all[23] == "P-05-1D-E"
  expect tab.texts(css(".need small")) == ["0 printed", "Print 22–45"]
  expect tab.texts(css(".tool .alert")) == [
    "This order passed over codes that may be on other tags, so Pool starts at 22 on 5 Mar 2027.",
  ]
  tab.type("Pool on 5 Mar 2027", "1003")
  expect tab.texts(css(".tool .alert")) == [
    "This order is refused, since Pool runs out on 5 Mar 2027: it needs 1,003 serials in a row, and too many of their codes may be on other tags.",
  ]
}

test "an order that passes over codes on two dates names the first, and counts the other" {
  tab = open_tool("Print tags")
  tab.type("Date style", "Day of the month, DD")
  keep_for(tab, "27")
  for date in ["2027-02-05", "2027-02-06"] {
    tab.type("Date", date)
    print(tab)
  }

  keep_for(tab, "14")
  tab.click("Keep my changes")
  order_pool(tab, "2027-03-05")
  tab.type("To", "2027-03-06")
  expect totals(tab) == "62 tags on 3 sheets"
  expect tab.texts(css(".need small")) == ["0 printed", "Print 22–45", "0 printed", "Print 22–59"]
  expect tab.texts(css(".tool .alert")) == [
    "This order passed over codes that may be on other tags, so Pool starts at 22 on 5 Mar 2027. It did the same for 1 more in the table.",
  ]
}

test "tags with a place's old mark don't count, though their serials stay used" {
  tab = print_first_sheet()
  order_pool(tab, "2027-03-01")
  expect has_nothing_to_print(tab)
  show_tool(tab, "Your resort")
  tab.type("Mark for Pool", "W")
  expect tab.has_text(css(".stranded"), "for Pool are")
    and tab.has_text(css(".stranded"), "30 May 2027")
  tab.click("Keep my changes")
  show_order(tab)
  all = codes(tab)
  expect all.size == 14 and all[0] == "W-P1-0P-2" and all[13] == "W-P1-13-8"
}

test "an order that runs out of serials gives no labels, and records nothing" {
  set_time_limit(120s)
  tab = open_order()
  tab.click("Digits")
  tab.type("Percent of the busiest week", "300")
  expect problem(tab)
    == ["This order is refused, since Pool runs out on 6 Mar 2027: it needs 114 serials of 99."]
  expect tab.is_disabled("Print") and tab.value("Pool on 6 Mar 2027") == "114"
  print(tab)
  expect tab.count(css(".label")) == 0 and tab.stored(:local, "printed") is none

  tab.type("Pool on 6 Mar 2027", "99")
  expect totals(tab).starts_with("1,312 tags on ")
  show_tool(tab, "Your resort")
  expect tab.value("Pool on Saturday") == "38"
}

test "an order can have 2,000 tags, and no more" {
  set_time_limit(120s)
  tab = open_order()
  tab.type("Front desk on 1 Mar 2027", "581")
  tab.type("Pool on 1 Mar 2027", "1000")
  expect problem(tab)
    == ["This order is refused, since it has 2,001 tags, and an order can have 2,000."]
  print(tab)
  expect tab.count(css(".label")) == 0 and tab.stored(:local, "printed") is none

  tab.type("Front desk on 1 Mar 2027", "580")
  expect totals(tab).starts_with("2,000 tags on ") and tab.is_enabled("Print")
  print(tab)
  expect tab.count(css(".label")) == 2000 and tab.is_enabled("Print again")
  choose_dates(tab, "2027-03-02", "2027-03-09")
  expect tab.has_text(css(".tool [role=alert]"), "to 8 Mar 2027.") and tab.is_disabled("Print")
}
