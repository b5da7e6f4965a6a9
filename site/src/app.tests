// A page test begins on 1 March 2027. The codes that these tests expect were worked out apart from
// the page.
import test_tabs { css, open_tab, role, wait }
import ./helpers {
  choose_check, choose_serial_width, first_code, open_tool, print, reading_of, sample_code,
  show_tool,
}

with test_tabs

test "the sample tag shows its code, and what each part stands for" {
  tab = open_tab("/")
  expect tab.texts(css(".sample .code")) == ["P-P1-0K-M"]
  expect tab.texts(css(".sample .details span"))
    == ["Pool", "No. 19", "1 Mar 2027", "Keep to 30 May 2027"]
  expect tab.texts(css(".key dt")) == ["P", "P1", "0K", "M"]
  expect tab.texts(css(".key dd")) == ["Pool", "1 Mar 2027", "Item 19", "Check"]
}

test "the README's example runs as it's shown" {
  tab = open_tab("/")
  expect sample_code(tab) == "P-P1-0K-M"
  expect tab.is_visible("Scheme accepted") and tab.is_visible("Every slip is caught")
  choose_serial_width(tab, 1)
  expect tab.is_visible("Pool would have no code for 7 items on Saturday.")
  tab.click("Give the serial 2 characters")

  show_tool(tab, "Print tags")
  expect tab.count(css(".label")) == 21 and first_code(tab) == ["P-P1-01-S"]
  print(tab)
  expect tab.is_visible("Go on from 22")

  expect reading_of(tab, "p p1 01 s") == ["Pool", "1 Mar 2027", "1", "30 May 2027"]
  expect tab.texts(css(".answer q")) == ["Papa, Papa one, zero one, Sierra"]
  expect reading_of(tab, "p p1 01 f").is_empty()
  expect tab.is_visible("The check character doesn't match the rest.")
  expect tab.texts(css(".guesses .code")) == ["P-P1-01-S"]
}

test "another tag comes from another place" {
  tab = open_tab("/")
  tab.click("Another tag")
  expect tab.texts(css(".sample .where")) == ["Front desk"]
  expect tab.texts(css(".key .place dt")) == ["F"]
}

test "a page that's left open overnight moves on to the next day" {
  tab = open_tab("/")
  wait(15h)
  expect tab.texts(css(".sample .code")) == ["P-P2-0K-J"]
}

test "changes are undone and redone one at a time" {
  tab = open_tab("/")
  tab.click("By part")
  expect tab.is_disabled("Undo") and tab.is_disabled("Redo")
  choose_check(tab, "none")
  tab.click("Dot")
  tab.click("Undo")
  expect sample_code(tab) == "P-P1-0K"
  tab.click("Undo")
  expect sample_code(tab) == "P-P1-0K-M" and tab.is_checked(css("input[value=luhn]"))
  tab.click("Redo")
  expect sample_code(tab) == "P-P1-0K"
}

test "a typed name is undone whole, and a removed place comes back with its week" {
  tab = open_tool("Your resort")
  tab.type("Resort", "Otter Lodge")
  tab.click("Remove Pool")
  tab.click("Undo")
  expect tab.value("Pool on Saturday") == "38" and tab.value("Resort") == "Otter Lodge"
  tab.click("Undo")
  expect tab.value("Resort") == "Heron Bay Resort" and tab.is_disabled("Undo")
}

test "two tabs share the design, and neither undoes the other's work" {
  (one, other) = (open_tab("/"), open_tab("/"))
  one.click("Dot")
  other.click("Threes")
  expect sample_code(one) == "PP1.0KM" and sample_code(other) == "PP1.0KM"
  expect one.is_disabled("Undo")
}

test "a saved design that's been damaged gives way to the example, and the page says so" {
  tab = open_tab("/")
  tab.click("Dot")
  saved = tab.stored(:local, "design") else ""
  tab.store(:local, "design", saved.replace("0123456789", "0023456789"))
  tab.reload()
  expect sample_code(tab) == "P-P1-0K-M"
  expect tab.texts(role(:alert))
    == ["Your saved design couldn't be read, so this is the example. Its codes may not be yours."]
}

test "whichever saved text is cut short, and wherever, the page says so" {
  (key, percent) = (each("design", "printed"), each(0, 50, 99))
  tab = open_tool("Print tags")
  tab.click("Dot")
  print(tab)
  tab.reload()
  expect tab.count(role(:alert)) == 0

  saved = tab.stored(:local, key) else panic("nothing was saved")
  tab.store(:local, key, saved.first_bytes(saved.size * percent / 100))
  tab.store_file("printed", none)
  tab.reload()
  expect tab.has_text(role(:alert), "couldn't be read")
}

test "every tool fits a phone, even with the longest code" {
  tab = open_tab("/")
  tab.resize(360, 740)
  tab.type("Date style", "Day count, 4 characters")
  choose_serial_width(tab, 4)
  for tool in ["Misreadings", "Your resort", "Test a code", "Print tags", "Description"] {
    show_tool(tab, tool)
    expect not tab.overflows_horizontally(css("html"))
  }

  expect tab.texts(css(".reminder .code")) == [sample_code(tab)]
}

test "no session breaks the page" {
  set_time_limit(120s)
  tab = open_tool(each("Misreadings", "Your resort", "Test a code", "Print tags"))
  tab.run_random_steps(40)
}
