// The warning about printed tags, and "Keep my changes". going_back.tests has its other button.
import test_tabs { css }
import ../helpers {
  choose_check, clear_out_on, give_marks, is_stranded, keep_for, open_tool, print,
  print_first_sheet, print_for_wednesday, reading_of, reopen_after, show_tool,
}

with test_tabs

test "a shorter period warns of tags that were to be kept longer, and keeps their serials" {
  march = open_tool("Print tags")
  expect march.texts(css(".label:first-child :is(.code, .details div:last-child span)"))
    == ["P-P1-01-S", "1 Mar 2027", "Keep to 30 May 2027"]
  print(march)

  april = reopen_after(march, 40)
  expect april.value("Date") == "2027-04-10" and not is_stranded(april)
  keep_for(april, "30")
  expect is_stranded(april)
  print(april)
  expect is_stranded(april)

  keep_for(april, "90")
  expect not is_stranded(april)
  april.type("Date", "2027-03-01")
  expect april.value("First serial") == "22"
  expect reading_of(april, "P-P1-01-S") == ["Pool", "1 Mar 2027", "1", "30 May 2027"]
}

test "a sooner clear-out warns of printed tags, and a later one doesn't" {
  tab = print_for_wednesday()
  tab.reload()
  clear_out_on(tab, "Thursday")
  expect not is_stranded(tab)
  clear_out_on(tab, each("Tuesday", "Every day"))
  expect tab.has_text(css(".stranded"), "through 2 Jun 2027.")
}

test "keeping one change doesn't silence the warning for the next" {
  tab = print_first_sheet()
  keep_for(tab, "60")
  tab.click("Keep my changes")
  tab.click("Threes")
  tab.reload()
  expect not is_stranded(tab)
  keep_for(tab, "59")
  expect is_stranded(tab)
  tab.click("Keep my changes")
  choose_check(tab, "none")
  expect is_stranded(tab)
  tab.click("Keep my changes")
  expect not is_stranded(tab)
  tab.click("Undo")
  tab.click("Digits")
  expect is_stranded(tab)
}

test "the warning names the places as their tags show them, and the last date on the shelf" {
  tab = print_first_sheet()
  for (place, date) in [("Marina", "03-04"), ("Marina", "03-02"), ("Restaurant", "03-08")] {
    tab.type("Place", place)
    tab.type("Date", "2027-{date}")
    print(tab)
  }

  show_tool(tab, "Your resort")
  tab.type("Mark for Pool", "W")
  expect tab.texts(css(".stranded span")) == [
    "Tags that you've printed for Pool are still in use, and may no longer read as they were printed. The last of them is on the shelf through 30 May 2027.",
  ]
  tab.type("Name of place 5", "Jetty")
  expect tab.has_text(css(".stranded"), "for Pool and Marina are")
  expect tab.has_text(css(".stranded"), "through 2 Jun 2027.")
  keep_for(tab, "100")
  expect tab.has_text(css(".stranded"), "through 12 Jun 2027.")
  keep_for(tab, "30")
  expect tab.has_text(css(".stranded"), "for Pool, Marina and Restaurant are")
  expect tab.has_text(css(".stranded"), "through 6 Jun 2027.")
}

test "the warning leaves out tags whose change was kept" {
  tab = print_first_sheet()
  tab.type("Place", "Marina")
  tab.type("Date", "2027-03-08")
  print(tab)
  give_marks(tab, "P", "N")
  tab.click("Keep my changes")
  give_marks(tab, "W", "N")
  expect tab.has_text(css(".stranded"), "for Pool are")
  expect tab.has_text(css(".stranded"), "through 30 May 2027.")
}
