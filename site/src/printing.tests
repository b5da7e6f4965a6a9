// The log on the page: which serials and codes it holds back, and how it outlasts a failed save.
import json
import test_tabs { BrowserTab, css, role }
import ./example { example }
import ./helpers {
  first_code, give_marks, keep_for, monday, open_tool, print, print_first_sheet, problem,
  reopen_after, show_tool,
}

with test_tabs

test "a longer period that brings back a forgotten date doesn't start its serials again" {
  march = open_tool("Print tags")
  print(march)
  expect march.has_text(css(".alert.warning"), "Serials up to 21 have been sent")

  june = reopen_after(march, 92)
  print(june)
  keep_for(june, "180")
  june.type("Date", "2027-03-02")
  expect june.value("First serial") == "1" and june.count(css(".alert.warning")) == 0
  june.type("Date", "2027-03-01")
  expect june.value("First serial") == "22" and june.count(css(".alert.warning")) == 0
  june.type("First serial", "21")
  expect june.has_text(css(".alert.warning"), "Serials up to 21 may have been sent")
}

test "a browser that can't save the log says so, and still warns until it's closed" {
  tab = open_tool("Print tags")
  tab.set_storage_full(true)
  print(tab)
  expect tab.is_visible("Go on from 22")
  expect tab.has_text(role(:alert), "Your changes couldn't be saved on this device.")
  expect tab.has_text(css("body"), "This browser may forget its latest sheets if it crashes.")
  tab.type("Place", "Marina")
  print(tab)
  tab.type("Place", "Pool")
  expect tab.value("First serial") == "22"
}

fn print_february_and_shorten_the_period() -> BrowserTab {
  tab = open_tool("Print tags")
  tab.type("Date style", "Day of the month, DD")
  keep_for(tab, "27")
  tab.type("Date", "2027-02-05")
  expect tab.texts(css(".label:first-child :is(.code, .details div:last-child span)"))
    == ["P-05-01-7", "5 Feb 2027", "Keep to 4 Mar 2027"]
  print(tab)
  keep_for(tab, "14")
  tab.click("Keep my changes")
  tab
}

test "after a change is kept, a sheet that repeats a code on the shelf is refused" {
  tab = print_february_and_shorten_the_period()
  tab.type("Date", "2027-03-05")
  expect tab.is_disabled("Print") and tab.count(css(".label")) == 0
  expect problem(tab) == [
    "This sheet is refused, since P-05-01-7 may be on the tag for Pool, 5 Feb 2027, item 1. Go on from 22",
  ]
  before = tab.stored(:local, "printed")
  print(tab)
  expect tab.stored(:local, "printed") == before

  tab.type("First serial", "21")
  expect tab.has_text(css(".tool .alert"), "5 Feb 2027, item 21.")
  tab.click("Go on from 22")
  expect tab.count(css(".tool .alert")) == 0 and first_code(tab) == ["P-05-0P-W"]
  print(tab)
  expect tab.is_visible("Go on from 43") and first_code(tab) == ["P-05-0P-W"]
}

test "a code can be printed again once its tag has left the shelf, and no sooner" {
  fourth = reopen_after(print_february_and_shorten_the_period(), 3)
  fourth.type("Date", "2027-03-05")
  expect fourth.is_disabled("Print")
  fifth = reopen_after(fourth, 1)
  expect fifth.is_enabled("Print") and first_code(fifth) == ["P-05-01-7"]
}

test "a place that's given another's mark can't print that place's codes" {
  tab = print_first_sheet()
  give_marks(tab, "W", "P")
  tab.click("Keep my changes")
  tab.type("Place", "Marina")
  tab.type("First serial", "21")
  expect tab.is_disabled("Print") and tab.count(css(".label")) == 0
  expect tab.has_text(css(".tool [role=alert]"), "Pool, 1 Mar 2027, item 21.")
  tab.type("First serial", "22")
  expect tab.is_enabled("Print") and first_code(tab) == ["P-P1-0P-E"]
}

test "two places that have had one mark can each replace their own tags, and no others" {
  tab = print_first_sheet()
  give_marks(tab, "W", "P")
  tab.type("Place", "Marina")
  print(tab)
  expect tab.is_enabled("Print again") and first_code(tab) == ["P-P1-0P-E"]

  give_marks(tab, "P", "M")
  tab.type("First serial", "1")
  expect tab.is_enabled("Print again") and first_code(tab) == ["P-P1-01-S"]
  expect tab.has_text(css(".tool .warning"), "Print them again only to replace spoiled tags.")
  tab.type("First serial", "2")
  expect tab.has_text(css(".tool [role=alert]"), "Marina, 1 Mar 2027, item 22.")
  expect tab.is_visible("Go on from 43")
}

test "skipped serials count as used, and a refusal says when no higher serial would do" {
  tab = open_tool("Print tags")
  tab.type("First serial", "983")
  print(tab)
  give_marks(tab, "W", "P")
  tab.type("Place", "Marina")
  tab.type("First serial", "1")
  expect problem(tab) == [
    "This sheet is refused, since P-P1-01-S may be on the tag for Pool, 1 Mar 2027, item 1. No higher serial leaves room for this many tags.",
  ]
  expect tab.count(css(".tool .alert button")) == 0
  tab.type("How many", "20")
  tab.click("Go on from 1,004")
  expect tab.is_enabled("Print")
}

test "a tab that hasn't heard of another's sheet still won't print its codes" {
  set_time_limit(120s)
  tab = open_tool("Print tags")
  var other_design = example, other_log = PrintLog()
  other_design.places[0].name = "Lido"
  other_log.record(other_design, Batch { place: 0, day: monday, first: 1, count: 21 }, monday)
  tab.store(:local, "printed", json.encode(other_log), is_heard: false)
  expect tab.count(css(".label")) == 21
  if each(true, false) { tab.click("Print") } else { tab.set_printing(true) }
  expect tab.count(css(".label")) == 0 and tab.stored(:local, "printed") == json.encode(other_log)
}

test "a log that can't be read doesn't start the serials again unannounced" {
  tab = print_first_sheet()
  tab.store(:local, "printed", (tab.stored(:local, "printed") else "").first_bytes(200))
  tab.store_file("printed", each(none, some("[".bytes)))
  tab.reload()
  show_tool(tab, "Print tags")
  expect tab.value("First serial") == "1"
  expect tab.texts(role(:alert)) == [
    "The record of printed tags couldn't be read, so every place's serials start from 1 again. Check which tags are in use before you print.",
  ]
}

test "a log that can't be read comes back from its copy" {
  tab = print_first_sheet()
  tab.store(:local, "printed", "[")
  tab.reload()
  show_tool(tab, "Print tags")
  expect tab.value("First serial") == "22" and tab.count(role(:alert)) == 0
}
