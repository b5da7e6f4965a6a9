import test_tabs { BrowserTab, css, open_tab, role, wait }
import ../helpers {
  choose_check, choose_dates, clear_out_on, first_code, open_tool, print, print_first_sheet,
  print_for_wednesday, reading_of, reading_warnings, reopen_after, show_order, show_tool, tick_only,
}

with test_tabs

test "a code is decoded however it's typed" {
  tab = open_tool("Test a code")
  tab.type("Code to test", " pp1 0k-m")
  expect tab.texts(css(".answer dd")) == ["Pool", "1 Mar 2027", "19", "30 May 2027"]
  expect tab.texts(css(".answer q")) == ["Papa, Papa one, zero Kilo, Mike"]
  expect tab.count(css(".answer .warning")) == 0
}

test "a pasted code may have any of the separators, and no other mark" {
  tab = open_tool("Test a code")
  for separator in "- ./\t\u{a0}\u{2010}\u{2011}\u{2013}\u{2014}".chars {
    tab.type("Code to test", "")
    tab.paste("Code to test", "{separator}p{separator}P1{separator}{separator}0kM")
    expect tab.texts(css(".answer dd")) == ["Pool", "1 Mar 2027", "19", "30 May 2027"]
  }

  for mark in "_,+\u{2022}".chars {
    tab.type("Code to test", "P-P1{mark}0K-M")
    expect tab.texts(css(".answer .why")) == ["“{mark}” isn't used in these codes."]
  }
}

test "each refusal says why" {
  tab = open_tool("Test a code")
  for (code, why) in [
    ("P-P1-0K", "It has 5 characters, and a code has 6."),
    ("P-P1-0K-MM", "It has 7 characters, and a code has 6."),
    ("P-P1-0É-M", "“É” isn't used in these codes."),
    ("P-P1-0K-N", "The check character doesn't match the rest."),
    ("W-P1-0K-8", "No place has that mark."),
    ("P-K6-01-J", "Its date isn't one in use, which run from 1 Dec 2026 to 8 Mar 2027."),
    ("P-P1-00-V", "Its serial is zero, and serials start from 1."),
  ] {
    tab.type("Code to test", code)
    expect tab.texts(css(".answer .why")) == [why]
  }
}

test "a misheard code is offered back, and isn't accepted until it's chosen" {
  tab = open_tool("Test a code")
  tab.type("Code to test", "P-P1-OK-M")
  expect tab.is_visible("This isn't the code of any item")
  expect tab.texts(css(".guesses small")) == ["Pool, 1 Mar 2027, item 19"]
  tab.click(css(".guesses button"))
  expect tab.value("Code to test") == "P-P1-0K-M" and tab.is_visible("This is a valid code")
}

test "a valid code that's unlikely comes with a warning" {
  tab = open_tool("Test a code")
  choose_check(tab, "none")
  tab.type("Code to test", "P-P1-16")
  expect tab.count(css(".answer .warning")) == 0
  tab.type("Code to test", "P-P2-17")
  expect reading_warnings(tab) == [
    "That date hasn't come yet, so ask again.",
    "That's more items than this place had on its busiest day, so ask again.",
  ]
}

test "a code stops being valid the day after its item has gone" {
  tab = open_tool("Test a code")
  tab.type("Code to test", "M-K7-02-J")
  expect tab.texts(css(".answer dd")) == ["Marina", "1 Dec 2026", "2", "1 Mar 2027"]
  wait(15h)
  expect tab.is_visible("This isn't the code of any item")
}

test "the buttons try the sample, right and wrong" {
  tab = open_tool("Test a code")
  tab.click("As printed")
  expect tab.is_visible("This is a valid code")
  for button in ["With a slip", "With a swap"] {
    tab.click(button)
    expect tab.value("Code to test") != "P-P1-0K-M"
    expect tab.is_visible("The check character doesn't match the rest.")
  }
}

fn is_refused(tab: BrowserTab, code: Str) -> Bool {
  reading_of(tab, code).is_empty() and tab.is_visible("This isn't the code of any item")
}

test "an item that's waiting for the clear-out is read, and its tags can be printed" {
  tab = open_tab("/")
  expect is_refused(tab, "P-K3-01-R")
  clear_out_on(tab, "Wednesday")
  expect reading_of(tab, "P-K3-01-R") == ["Pool", "27 Nov 2026", "1", "3 Mar 2027"]
  expect is_refused(tab, "P-K2-01-T")

  show_tool(tab, "Print tags")
  tab.type("Date", "2026-11-27")
  expect tab.is_enabled("Print") and first_code(tab) == ["P-K3-01-R"]
  tab.type("Date", "2026-11-26")
  expect tab.is_disabled("Print") and tab.count(css(".label")) == 0
  expect tab.texts(role(:alert)) == ["Choose a date from 27 Nov 2026 to 8 Mar 2027."]
}

test "printed tags are read and counted through the clear-out day, and are gone the next" {
  second = reopen_after(print_for_wednesday(), 93)
  expect second.value("Date") == "2027-06-02"

  // This sheet has the log forget whatever has gone.
  print(second)
  second.type("Date", "2027-03-01")
  expect second.value("First serial") == "22"
  expect reading_of(second, "P-P1-01-S") == ["Pool", "1 Mar 2027", "1", "2 Jun 2027"]
  show_order(second)
  tick_only(second, "Pool")
  choose_dates(second, "2027-03-01", "2027-03-01")
  expect second.is_visible("No tags are missing, so there's nothing to print.")

  expect is_refused(reopen_after(second, 1), "P-P1-01-S")
}

test "after a change is kept, the box doesn't quietly take a printed tag for another item" {
  tab = print_first_sheet()
  expect reading_of(tab, "P-P1-01-S")[0] == "Pool" and tab.count(css(".answer .warning")) == 0
  show_tool(tab, "Your resort")
  tab.type("Mark for Pool", "W")
  tab.type("Mark for Marina", "P")
  tab.click("Keep my changes")

  warning =
    "Before the scheme was changed, this code may have been printed for Pool, 1 Mar 2027, item 1."
  expect reading_of(tab, "p p1 01 s")[0] == "Marina"
  expect reading_warnings(tab) == [warning]
  choose_check(tab, "none")
  expect tab.is_visible("This isn't the code of any item")
  expect reading_warnings(tab) == [warning]
}
