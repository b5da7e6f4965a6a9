import test_tabs { css, open_tab }
import ../helpers { choose_serial_width, clear_out_on, keep_for }

with test_tabs

test "the example is accepted, with room to spare" {
  tab = open_tab("/")
  expect tab.is_visible("Scheme accepted") and not tab.is_visible("Refused")
  expect tab.texts(css("#busiest-week :is(strong, p)"))
    == ["Fits", "Pool takes in 38 items on Saturday, and has 1,023 codes a day."]
  expect tab.texts(css("#coming-round :is(strong, p)"))
    == ["After 1,024 days", "Items are kept for 90 days. Today's codes return on 19 Dec 2029."]
  expect tab.count(css("#busiest-week.good [style*='3.7%']")) == 1
  expect tab.count(css("#coming-round.good [style*='8.8%']")) == 1
}

test "a serial that's too short is refused, and one click mends it" {
  tab = open_tab("/")
  choose_serial_width(tab, 1)
  expect tab.is_visible("Scheme refused") and tab.is_visible("Refused")
  expect tab.texts(css("#busiest-week.bad strong")) == ["Runs out"]
  expect tab.is_visible("Pool would have no code for 7 items on Saturday.")
  tab.click("Give the serial 2 characters")
  expect tab.is_visible("Scheme accepted")
}

test "a date that comes round on an item's last day is refused" {
  tab = open_tab("/")
  tab.type("Date style", "Day of the month, DD")
  keep_for(tab, "27")
  expect tab.is_visible("Scheme accepted")
  expect tab.texts(css("#coming-round.good :is(strong, p)"))
    == ["After 28 days or more", "Items are kept for 27 days. Today's codes return on 1 Apr 2027."]
  keep_for(tab, "28")
  expect tab.is_visible("A code can come round after 28 days, while its first item is still kept.")
  expect tab.count(css("#coming-round.bad")) == 1
  tab.click("Count days in 1 character")
  expect tab.is_visible("Scheme accepted") and tab.is_visible("After 32 days")
}

test "a date that comes round while an item waits for the clear-out is refused" {
  tab = open_tab("/")
  tab.type("Date style", "Day of the month, DD")
  keep_for(tab, "21")
  clear_out_on(tab, "Wednesday")
  expect tab.is_visible("Scheme accepted")
  expect tab.texts(css("#coming-round.good p")) == [
    "Items are kept for 21 days, or up to 27 until Wednesday's clear-out. Today's codes return on 1 Apr 2027.",
  ]
  expect tab.count(css("#coming-round [style*='96.4%']")) == 1
  keep_for(tab, "22")
  expect tab.is_visible("A code can come round after 28 days, while its first item is still kept.")
  expect tab.count(css("#coming-round.bad")) == 1
  clear_out_on(tab, "Every day")
  expect tab.is_visible("Scheme accepted")
}
