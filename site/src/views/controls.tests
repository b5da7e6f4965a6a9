import test_tabs { css, open_tab, role, wait }
import ../helpers {
  choose_check, choose_serial_width, clear_out_day, clear_out_on, keep_for, keep_to_lines,
  open_tool, reading_of, sample_code,
}

with test_tabs

test "the tag redraws for a new alphabet, and digits get new marks" {
  tab = open_tab("/")
  tab.click("Digits")
  expect sample_code(tab) == "1-21-19-4"
  expect tab.texts(css(".part small")) == ["10 places", "100 days", "99 a day"]
  tab.click("Crockford 32")
  expect sample_code(tab) == "P-P1-0K-M"
}

test "the tag redraws for new parts" {
  tab = open_tab("/")
  tab.type("Date style", "Month and day, MMDD")
  expect sample_code(tab) == "P-0301-0K-4"
  choose_check(tab, "none")
  choose_serial_width(tab, 3)
  expect sample_code(tab) == "P-0301-00K"
  tab.click(css("[aria-label='Characters for the place'] button", text: "2"))
  expect tab.texts(css(".key .place dt")) == ["01"]
}

test "the parts can be put in another order" {
  tab = open_tab("/")
  tab.press_in("Move Place", "space")
  tab.press("down")
  tab.press("space")
  expect sample_code(tab) == "P1-P-0K-Y"
  expect tab.texts(css(".key dd")) == ["1 Mar 2027", "Pool", "Item 19", "Check"]
}

test "the tag redraws for new groups" {
  tab = open_tab("/")
  tab.click("Threes")
  tab.click("Dot")
  expect sample_code(tab) == "PP1.0KM"
}

test "the ticks follow the alphabet's size" {
  tab = open_tab("/")
  expect tab.texts(css("label:has([value=luhn]) .is-kept")) == ["catches all slips"]
  tab.click("Use Q")
  expect tab.is_visible("31 characters")
  expect tab.count(css("label:has([value=luhn]) .is-kept")) == 0
  expect tab.texts(css("label:has([value=weighted]) .is-kept"))
    == ["catches all slips", "catches all swaps"]
}

test "the characters that could be confused follow the alphabet" {
  tab = open_tab("/")
  tab.click("Digits")
  tab.click("Use S")
  expect tab.texts(css(".controls dd")) == ["06 17 38 49 5S", "59"]
}

test "the last ten characters can't be taken out" {
  tab = open_tab("/")
  tab.click("Digits")
  tab.click("Use 7")
  expect tab.is_visible("10 characters")
  expect tab.is_visible("An alphabet needs at least 10 characters. Add another first.")
}

test "a label that's too small for the code says so" {
  tab = open_tab("/")
  tab.type("Label size", "key_fob")
  expect tab.texts(css(".letter-height")) == ["The code prints about 3.8 mm tall."]
  tab.type("Date style", "Month and day, MMDD")
  choose_serial_width(tab, 3)
  expect tab.has_text(css(".letter-height"), "about 2.8 mm tall. That's hard to read")
}

test "a period that makes no sense is ignored, and the design outlasts a reload" {
  tab = open_tab("/")
  keep_for(tab, "30")
  for nonsense in ["0", "", "soon", "9999"] { keep_for(tab, nonsense) }
  tab.reload()
  expect tab.value("Days that items are kept") == "30"
  expect tab.is_visible("Keep to 31 Mar 2027")
}

test "items can be kept for 3,650 days, and no more" {
  tab = open_tab("/")
  keep_for(tab, "3650")
  expect tab.is_visible("Scheme refused")
  tab.click("Count days in 3 characters")
  for _ in 0..2 {
    expect sample_code(tab) == "P-9P1-0K-S"
    expect keep_to_lines(tab, ".sample") == ["Keep to 26 Feb 2037"]
    keep_for(tab, "3651")
  }

  expect reading_of(tab, "P-63Z-01-T") == ["Pool", "3 Mar 2017", "1", "1 Mar 2027"]
  expect reading_of(tab, "P-63Y-01-W").is_empty()
  expect tab.is_visible("This isn't the code of any item")
}

test "the sample's serial shrinks to one that the scheme has" {
  tab = open_tab("/")
  tab.click("Digits")
  choose_serial_width(tab, 1)
  expect tab.texts(css(".key .serial :is(dt, dd)")) == ["9", "Item 9"]
}

test "the settings that are out of sight are named, and a click brings them into view" {
  (width, height) = each((1400, 900), (1000, 600))
  tab = open_tab("/")
  tab.resize(width, height)
  sign = tab.bounding_box("Grouping and Label")
  expect sign.y + sign.height <= F64(height)
  expect tab.bounding_box("Label size").y > F64(height)

  tab.click("Grouping and Label")
  wait(1s)
  for control in ["By part", "Label size"] {
    box = tab.bounding_box(control)
    expect 0.0 < box.y and box.y + box.height <= F64(height)
  }
}

test "the clear-out day moves the sample's date, and neither its code nor the days" {
  tab = open_tab("/")
  expect tab.texts(css(".keep option"))
    == ["Every day", "Monday", "Tuesday", "Wednesday", "Thursday", "Friday", "Saturday", "Sunday"]
  expect clear_out_day(tab) == ["Every day"]
    and keep_to_lines(tab, ".sample") == ["Keep to 30 May 2027"]
  for (choice, date) in [
    ("Sunday", "30 May"), ("Monday", "31 May"), ("Wednesday", "2 Jun"), ("Every day", "30 May"),
  ] {
    clear_out_on(tab, choice)
    expect clear_out_day(tab) == [choice]
      and keep_to_lines(tab, ".sample") == ["Keep to {date} 2027"]
    expect sample_code(tab) == "P-P1-0K-M" and tab.value("Days that items are kept") == "90"
  }
}

test "the clear-out day is undone and saved like the rest of the design" {
  tab = open_tool("Description")
  keep_for(tab, "30")
  clear_out_on(tab, "Wednesday")
  expect keep_to_lines(tab, ".sample") == ["Keep to 31 Mar 2027"]
  clear_out_on(tab, "Tuesday")
  expect keep_to_lines(tab, ".sample") == ["Keep to 6 Apr 2027"]
  expect tab.has_text(role(:tabpanel), "The clear-out day is Tuesday.")
  tab.click("Undo")
  expect clear_out_day(tab) == ["Wednesday"]
  tab.reload()
  expect clear_out_day(tab) == ["Wednesday"]
    and keep_to_lines(tab, ".sample") == ["Keep to 31 Mar 2027"]
}
