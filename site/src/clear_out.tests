// The ticket's cases for the weekly clear-out. A page test begins on Monday 1 March 2027.
import test_tabs { BrowserTab, css, open_tab, role }
import ./helpers {
  choose_dates, chosen_day, clear_out_on, first_code, is_stranded, keep_for, open_order, open_tool,
  print, reading_of, reopen_after, sample_code, show_order, show_tool, tick_only,
}

with test_tabs

fn keep_to(tab: BrowserTab, tags: Str) -> List<Text> {
  tab.texts(css("{tags} .details div:last-child span:last-child"))
}

fn is_refused(tab: BrowserTab, code: Str) -> Bool {
  reading_of(tab, code).is_empty() and tab.is_visible("This isn't the code of any item")
}

fn print_for_wednesday() -> BrowserTab {
  tab = open_tool("Print tags")
  clear_out_on(tab, "Wednesday")
  print(tab)
  tab
}

test "the clear-out day moves the sample's date, and neither its code nor the days" {
  tab = open_tab("/")
  expect tab.texts(css(".keep option"))
    == ["Every day", "Monday", "Tuesday", "Wednesday", "Thursday", "Friday", "Saturday", "Sunday"]
  expect chosen_day(tab) == ["Every day"] and keep_to(tab, ".sample") == ["Keep to 30 May 2027"]
  for (choice, date) in [
    ("Sunday", "30 May"), ("Monday", "31 May"), ("Wednesday", "2 Jun"), ("Every day", "30 May"),
  ] {
    clear_out_on(tab, choice)
    expect chosen_day(tab) == [choice] and keep_to(tab, ".sample") == ["Keep to {date} 2027"]
    expect sample_code(tab) == "P-P1-0K-M" and tab.value("Days that items are kept") == "90"
  }
}

test "labels have their own date's clear-out, in both ways of printing" {
  set_time_limit(120s)
  tab = open_order()
  codes = tab.texts(css(".label .code"))
  clear_out_on(tab, "Wednesday")
  expect tab.texts(css(".totals")) == ["443 tags on 24 sheets"]
  expect tab.texts(css(".label .code")) == codes
  found = tab.texts(css(".label .details div:last-child span:first-child"))
  expect found.size == 443 and Set.of(found).size == 7
  expect keep_to(tab, ".label")
    == found.map(date => "Keep to {if date < "5 Mar" { 2 } else { 9 }} Jun 2027")

  tab.click("One day")
  expect keep_to(tab, ".label:first-child") == ["Keep to 2 Jun 2027"]
}

test "an item that's waiting for the clear-out is read, and its tags can be printed" {
  tab = open_tab("/")
  expect is_refused(tab, "P-K3-01-R")
  clear_out_on(tab, "Wednesday")
  expect reading_of(tab, "P-K3-01-R") == ["Pool", "27 Nov 2026", "1", "3 Mar 2027"]
  expect is_refused(tab, "P-K2-01-T")

  show_tool(tab, "Print tags")
  tab.type("Date", "2026-11-27")
  expect tab.is_enabled("Print") and first_code(tab) == ["P-K3-01-R"]
  tab.type("Date", "2026-11-26")
  expect tab.is_disabled("Print") and tab.count(css(".label")) == 0
  expect tab.texts(role(:alert)) == ["Choose a date from 27 Nov 2026 to 8 Mar 2027."]
}

test "printed tags are read and counted through the clear-out day, and are gone the next" {
  second = reopen_after(print_for_wednesday(), 93)
  expect second.value("Date") == "2027-06-02"

  // This sheet has the log forget whatever has gone.
  print(second)
  second.type("Date", "2027-03-01")
  expect second.value("First serial") == "22"
  expect reading_of(second, "P-P1-01-S") == ["Pool", "1 Mar 2027", "1", "2 Jun 2027"]
  show_order(second)
  tick_only(second, "Pool")
  choose_dates(second, "2027-03-01", "2027-03-01")
  expect second.is_visible("No tags are missing, so there's nothing to print.")

  expect is_refused(reopen_after(second, 1), "P-P1-01-S")
}

test "the clear-out day is undone and saved like the rest of the design" {
  tab = open_tool("Description")
  keep_for(tab, "30")
  clear_out_on(tab, "Wednesday")
  expect keep_to(tab, ".sample") == ["Keep to 31 Mar 2027"]
  clear_out_on(tab, "Tuesday")
  expect keep_to(tab, ".sample") == ["Keep to 6 Apr 2027"]
  expect tab.has_text(role(:tabpanel), "The clear-out day is Tuesday.")
  tab.click("Undo")
  expect chosen_day(tab) == ["Wednesday"]
  tab.reload()
  expect chosen_day(tab) == ["Wednesday"] and keep_to(tab, ".sample") == ["Keep to 31 Mar 2027"]
}

test "the warning names the clear-out's date, and going back puts back its day" {
  tab = print_for_wednesday()
  show_tool(tab, "Your resort")
  tab.type("Mark for Pool", "W")
  expect tab.has_text(css(".stranded"), "for Pool are")
  expect tab.has_text(css(".stranded"), "through 2 Jun 2027.")
  clear_out_on(tab, "Friday")
  expect tab.has_text(css(".stranded"), "through 4 Jun 2027.")
  tab.click("Go back to the printed scheme")
  expect tab.value("Mark for Pool") == "P" and chosen_day(tab) == ["Wednesday"]
  expect not is_stranded(tab)
}

test "a sooner clear-out warns of printed tags, and a later one doesn't" {
  tab = print_for_wednesday()
  tab.reload()
  clear_out_on(tab, "Thursday")
  expect not is_stranded(tab)
  clear_out_on(tab, each("Tuesday", "Every day"))
  expect tab.has_text(css(".stranded"), "through 2 Jun 2027.")
}
