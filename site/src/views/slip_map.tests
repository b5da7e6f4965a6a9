import test_tabs { css, open_tab }
import ../helpers { choose_check }

with test_tabs

test "the map finds the one slip that rising weights let through" {
  tab = open_tab("/")
  expect tab.count(css(".map .caught")) == 6 * 31
  choose_check(tab, "weighted")
  expect tab.is_visible("Of 186: 181 caught, 4 naming no item, 1 passing")
  expect tab.texts(css(".map .original")) == ["P", "P", "1", "0", "K", "4"]
  tab.hover(css(".map .passes"))
  expect tab.texts(css(".caption > span")) == ["P-P1-03-4", "It reads as Pool, 1 Mar 2027, item 3."]
}

test "the rings are on the characters that look or sound alike" {
  tab = open_tab("/")
  expect tab.texts(css(".squares:nth-of-type(5) .likely")) == ["A", "J", "X"]
}

test "the caption doesn't linger for another tag" {
  tab = open_tab("/")
  tab.hover(css(".squares:nth-of-type(1) span", text: "F"))
  expect tab.is_visible("The check character doesn't match the rest.")
  tab.click("Another tag")
  expect tab.is_visible("Point at a square to see what the desk would say.")
}
