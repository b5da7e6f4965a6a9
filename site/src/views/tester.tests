import test_tabs { css, wait }
import ../helpers { choose_check, open_tool, reading_warnings }

with test_tabs

test "a code is decoded however it's typed" {
  tab = open_tool("Test a code")
  tab.type("Code to test", " pp1 0k-m")
  expect tab.texts(css(".answer dd")) == ["Pool", "1 Mar 2027", "19", "30 May 2027"]
  expect tab.texts(css(".answer q")) == ["Papa, Papa one, zero Kilo, Mike"]
  expect tab.count(css(".answer .warning")) == 0
}

test "a pasted code may have any of the separators, and no other mark" {
  tab = open_tool("Test a code")
  for separator in "- ./\t\u{a0}\u{2010}\u{2011}\u{2013}\u{2014}".chars {
    tab.type("Code to test", "")
    tab.paste("Code to test", "{separator}p{separator}P1{separator}{separator}0kM")
    expect tab.texts(css(".answer dd")) == ["Pool", "1 Mar 2027", "19", "30 May 2027"]
  }

  for mark in "_,+\u{2022}".chars {
    tab.type("Code to test", "P-P1{mark}0K-M")
    expect tab.texts(css(".answer .why")) == ["“{mark}” isn't used in these codes."]
  }
}

test "each refusal says why" {
  tab = open_tool("Test a code")
  for (code, why) in [
    ("P-P1-0K", "It has 5 characters, and a code has 6."),
    ("P-P1-0K-MM", "It has 7 characters, and a code has 6."),
    ("P-P1-0É-M", "“É” isn't used in these codes."),
    ("P-P1-0K-N", "The check character doesn't match the rest."),
    ("W-P1-0K-8", "No place has that mark."),
    ("P-K6-01-J", "Its date isn't one in use, which run from 1 Dec 2026 to 8 Mar 2027."),
    ("P-P1-00-V", "Its serial is zero, and serials start from 1."),
  ] {
    tab.type("Code to test", code)
    expect tab.texts(css(".answer .why")) == [why]
  }
}

test "a misheard code is offered back, and isn't accepted until it's chosen" {
  tab = open_tool("Test a code")
  tab.type("Code to test", "P-P1-OK-M")
  expect tab.is_visible("This isn't the code of any item")
  expect tab.texts(css(".guesses small")) == ["Pool, 1 Mar 2027, item 19"]
  tab.click(css(".guesses button"))
  expect tab.value("Code to test") == "P-P1-0K-M" and tab.is_visible("This is a valid code")
}

test "a valid code that's unlikely comes with a warning" {
  tab = open_tool("Test a code")
  choose_check(tab, "none")
  tab.type("Code to test", "P-P1-16")
  expect tab.count(css(".answer .warning")) == 0
  tab.type("Code to test", "P-P2-17")
  expect reading_warnings(tab) == [
    "That date hasn't come yet, so ask again.",
    "That's more items than this place had on its busiest day, so ask again.",
  ]
}

test "a code stops being valid the day after its item has gone" {
  tab = open_tool("Test a code")
  tab.type("Code to test", "M-K7-02-J")
  expect tab.texts(css(".answer dd")) == ["Marina", "1 Dec 2026", "2", "1 Mar 2027"]
  wait(15h)
  expect tab.is_visible("This isn't the code of any item")
}

test "the buttons try the sample, right and wrong" {
  tab = open_tool("Test a code")
  tab.click("As printed")
  expect tab.is_visible("This is a valid code")
  for button in ["With a slip", "With a swap"] {
    tab.click(button)
    expect tab.value("Code to test") != "P-P1-0K-M"
    expect tab.is_visible("The check character doesn't match the rest.")
  }
}
