import test_tabs { BrowserTab, css, open_tab, role, wait }
import ../helpers {
  choose_check, choose_dates, clear_out_on, first_code, keep_for, monday, name_pool, open_tool,
  print, print_first_sheet, print_for_wednesday, reading_of, reading_warnings, reopen_after,
  show_order, show_tool, tick_only,
}
import ../naming { is_same_name }
import ../period { model_keep_to }
import ../shelves { Rounds, open_after }

with test_tabs

test "a code is decoded however it's typed" {
  tab = open_tool("Test a code")
  tab.type("Code to test", " pp1 0k-m")
  expect tab.texts(css(".answer dd")) == ["Pool", "1 Mar 2027", "19", "30 May 2027"]
  expect tab.texts(css(".answer q")) == ["Papa, Papa one, zero Kilo, Mike"]
  expect tab.count(css(".answer .warning")) == 0
}

test "a pasted code may have any of the separators, and no other mark" {
  tab = open_tool("Test a code")
  for separator in "- ./\t\u{a0}\u{2010}\u{2011}\u{2013}\u{2014}".chars {
    tab.type("Code to test", "")
    tab.paste("Code to test", "{separator}p{separator}P1{separator}{separator}0kM")
    expect tab.texts(css(".answer dd")) == ["Pool", "1 Mar 2027", "19", "30 May 2027"]
  }

  for mark in "_,+\u{2022}".chars {
    tab.type("Code to test", "P-P1{mark}0K-M")
    expect tab.texts(css(".answer .why")) == ["“{mark}” isn't used in these codes."]
  }
}

test "each refusal says why" {
  tab = open_tool("Test a code")
  for (code, why) in [
    ("P-P1-0K", "It has 5 characters, and a code has 6."),
    ("P-P1-0K-MM", "It has 7 characters, and a code has 6."),
    ("P-P1-0É-M", "“É” isn't used in these codes."),
    ("P-P1-0K-N", "The check character doesn't match the rest."),
    ("W-P1-0K-8", "No place has that mark."),
    ("P-K6-01-J", "Its date isn't one in use, which run from 1 Dec 2026 to 8 Mar 2027."),
    ("P-P1-00-V", "Its serial is zero, and serials start from 1."),
  ] {
    tab.type("Code to test", code)
    expect tab.texts(css(".answer .why")) == [why]
  }
}

test "a misheard code is offered back, and isn't accepted until it's chosen" {
  tab = open_tool("Test a code")
  tab.type("Code to test", "P-P1-OK-M")
  expect tab.is_visible("This isn't the code of any item")
  expect tab.texts(css(".guesses small")) == ["Pool, 1 Mar 2027, item 19"]
  tab.click(css(".guesses button"))
  expect tab.value("Code to test") == "P-P1-0K-M" and tab.is_visible("This is a valid code")
}

test "a valid code that's unlikely comes with a warning" {
  tab = open_tool("Test a code")
  choose_check(tab, "none")
  tab.type("Code to test", "P-P1-16")
  expect tab.count(css(".answer .warning")) == 0
  tab.type("Code to test", "P-P2-17")
  expect reading_warnings(tab) == [
    "That date hasn't come yet, so ask again.",
    "That's more items than this place had on its busiest day, so ask again.",
  ]
}

test "a code stops being valid the day after its item has gone" {
  tab = open_tool("Test a code")
  tab.type("Code to test", "M-K7-02-J")
  expect tab.texts(css(".answer dd")) == ["Marina", "1 Dec 2026", "2", "1 Mar 2027"]
  wait(15h)
  expect tab.is_visible("This isn't the code of any item")
}

test "the buttons try the sample, right and wrong" {
  tab = open_tool("Test a code")
  tab.click("As printed")
  expect tab.is_visible("This is a valid code")
  for button in ["With a slip", "With a swap"] {
    tab.click(button)
    expect tab.value("Code to test") != "P-P1-0K-M"
    expect tab.is_visible("The check character doesn't match the rest.")
  }
}

fn is_refused(tab: BrowserTab, code: Str) -> Bool {
  reading_of(tab, code).is_empty() and tab.is_visible("This isn't the code of any item")
}

test "an item that's waiting for the clear-out is read, and its tags can be printed" {
  tab = open_tab("/")
  expect is_refused(tab, "P-K3-01-R")
  clear_out_on(tab, "Wednesday")
  expect reading_of(tab, "P-K3-01-R") == ["Pool", "27 Nov 2026", "1", "3 Mar 2027"]
  expect is_refused(tab, "P-K2-01-T")

  show_tool(tab, "Print tags")
  tab.type("Date", "2026-11-27")
  expect tab.is_enabled("Print") and first_code(tab) == ["P-K3-01-R"]
  tab.type("Date", "2026-11-26")
  expect tab.is_disabled("Print") and tab.count(css(".label")) == 0
  expect tab.texts(role(:alert)) == ["Choose a date from 27 Nov 2026 to 8 Mar 2027."]
}

test "printed tags are read and counted through the clear-out day, and are gone the next" {
  second = reopen_after(print_for_wednesday(), 93)
  expect second.value("Date") == "2027-06-02"

  // This sheet has the log forget whatever has gone.
  print(second)
  second.type("Date", "2027-03-01")
  expect second.value("First serial") == "22"
  expect reading_of(second, "P-P1-01-S") == ["Pool", "1 Mar 2027", "1", "2 Jun 2027"]
  show_order(second)
  tick_only(second, "Pool")
  choose_dates(second, "2027-03-01", "2027-03-01")
  expect second.is_visible("No tags are missing, so there's nothing to print.")

  expect is_refused(reopen_after(second, 1), "P-P1-01-S")
}

test "after a change is kept, the box doesn't quietly take a printed tag for another item" {
  tab = print_first_sheet()
  expect reading_of(tab, "P-P1-01-S")[0] == "Pool" and tab.count(css(".answer .warning")) == 0
  show_tool(tab, "Your resort")
  tab.type("Mark for Pool", "W")
  tab.type("Mark for Marina", "P")
  tab.click("Keep my changes")

  warning =
    "Before the scheme was changed, this code may have been printed for Pool, 1 Mar 2027, item 1."
  expect reading_of(tab, "p p1 01 s")[0] == "Marina"
  expect reading_warnings(tab) == [warning]
  choose_check(tab, "none")
  expect tab.is_visible("This isn't the code of any item")
  expect reading_warnings(tab) == [warning]
}

fn tag_says(date: Str) -> Text { "This item has a tag that says “Keep to {date}”." }

const off_the_record = "This code may be on a tag that's no longer on record, which may show an earlier date or another place."

fn print_for(days: Str) -> BrowserTab {
  tab = open_tool("Print tags")
  keep_for(tab, days)
  print(tab)
  tab
}

test "the box gives a tag's date when that's sooner than Kept until" {
  tab = print_for("30")
  keep_for(tab, "90")
  expect reading_of(tab, "P-P1-01-S") == ["Pool", "1 Mar 2027", "1", "30 May 2027"]
  expect reading_warnings(tab) == [tag_says("31 Mar 2027")]
  expect reading_of(tab, "P-P1-0P-E")[2] == "22" and reading_warnings(tab).is_empty()
  keep_for(tab, "30")
  for code in ["P-P1-01-S", "P-P1-0P-E"] {
    expect reading_of(tab, code)[3] == "31 Mar 2027" and reading_warnings(tab).is_empty()
  }
}

test "the box gives a tag's date when that's later, even once the change is kept" {
  tab = print_for("90")
  keep_for(tab, "30")
  tab.click("Keep my changes")
  expect reading_of(tab, "P-P1-01-S")[3] == "31 Mar 2027"
  expect reading_warnings(tab) == [tag_says("30 May 2027")]
}

test "the box gives each other date once, in order, for an item that was printed again" {
  tab = print_for("60")
  for days in ["31", "30"] {
    keep_for(tab, days)
    print(tab)
  }

  // This tag's date is 31 March too.
  clear_out_on(tab, "Wednesday")
  print(tab)
  clear_out_on(tab, "Every day")
  keep_for(tab, "31")
  expect reading_of(tab, "P-P1-01-S")[3] == "1 Apr 2027"
  expect reading_warnings(tab) == [
    "This item has a tag that says “Keep to 31 Mar 2027”, and one that says “Keep to 30 Apr 2027”.",
  ]
}

test "the box warns of a code that may be on a tag that the log has dropped" {
  tab = reopen_after(print_first_sheet(), 91)
  name_pool(tab, "Pier")
  show_tool(tab, "Print tags")
  print(tab)
  clear_out_on(tab, "Wednesday")
  expect reading_of(tab, "P-P1-01-S") == ["Pier", "1 Mar 2027", "1", "2 Jun 2027"]
  expect reading_warnings(tab) == [off_the_record]
  expect reading_of(tab, "P-P1-0P-E")[2] == "22" and reading_warnings(tab).is_empty()
  expect reading_of(tab, "P-RW-01-0") == ["Pier", "31 May 2027", "1", "1 Sep 2027"]
  expect reading_warnings(tab) == [tag_says("29 Aug 2027")]
}

test "the box gives what each tag on the shelf shows, or warns" (rounds: Rounds) {
  set_time_limit(120s)
  (tab, design, papers) = open_after(rounds)
  for paper in papers.filter(it => it.last_day(design) >= monday) {
    [place, date, serial, kept_until] =
      reading_of(tab, paper.printed_with.shown_code(paper.tag)) else continue
    keep_to = date_text(model_keep_to(paper.printed_with, paper.tag.day))
    if not is_same_name(place, paper.printed_with.places[paper.tag.place].name)
        or (date, serial) != (date_text(paper.tag.day), "{paper.tag.serial}") {
      expect not reading_warnings(tab).is_empty()
    } else if paper.is_dropped {
      expect reading_warnings(tab).has(off_the_record)
    } else {
      expect reading_warnings(tab).any(it => it.contains("Keep to {keep_to}"))
        == (keep_to != kept_until)
    }
  }
}
