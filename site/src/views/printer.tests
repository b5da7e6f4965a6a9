import test_tabs { css }
import ../helpers { open_tool, print, problem, show_tool, totals }

with test_tabs

test "the two ways share the used labels, until Print tags is next opened" {
  tab = open_tool("Print tags")
  tab.type("Labels already used", "20")
  expect tab.value("How many") == "1"
  tab.click("Several days")
  expect tab.value("Labels already used") == "20" and totals(tab) == "443 tags on 25 sheets"
  show_tool(tab, "Test a code")
  show_tool(tab, "Print tags")
  expect tab.value("Labels already used") == "0" and tab.value("How many") == "21"
}

test "in either way, any other problem is told in place of too many used labels" {
  set_time_limit(120s)
  too_many = "Enter from 0 to 20 labels already used."
  tab = open_tool("Print tags")
  tab.type("Labels already used", "21")
  tab.type("Date", "2027-03-09")
  expect problem(tab) == ["Choose a date from 1 Dec 2026 to 8 Mar 2027."]
  tab.type("Date", "2027-03-08")
  expect problem(tab) == [too_many]

  tab.click("Several days")
  expect problem(tab) == [too_many]
  expect tab.texts(css(".need small"))[..2] == ["0 printed", "Print 1–14"]
  tab.type("Percent of the busiest week", "301")
  expect problem(tab) == ["Enter a whole percentage from 1 to 300."]

  tab.type("Percent of the busiest week", "100")
  tab.type("Labels already used", "0")
  print(tab)
  tab.click("Work it out afresh")
  tab.type("Labels already used", "21")
  expect tab.texts(css(".tool .alert")) == ["No tags are missing, so there's nothing to print."]
}

test "the advice to print from one browser is on the screen, and not on paper" {
  advice = "Print a place's tags from one browser, since two know nothing of each other's tags."
  tab = open_tool("Print tags")
  expect tab.is_visible(advice)
  tab.set_printing(true)
  expect not tab.is_visible(advice)
}
