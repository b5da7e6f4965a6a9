// "Go back to the printed scheme", on the page. way_back.tests has the rule by itself, and
// old_saves.tests has going back from what an earlier version saved.
import json
import test_tabs { BrowserTab, css, open_tab, role }
import ./example { example }
import ./helpers {
  add_place, choose_check, clear_out_day, clear_out_on, first_code, is_stranded, keep_for, lodge,
  name_pool, open_design, open_tool, places_after_going_back, print, print_first_sheet,
  print_for_wednesday, sample_code, show_tool,
}

with test_tabs

test "changing the codes after printing brings a warning, and a way back" {
  set_time_limit(120s)
  tab = open_tool("Print tags")
  choose_check(tab, "sum")
  choose_check(tab, "luhn")
  tab.click("Print")
  tab.click("Threes")
  expect not is_stranded(tab)
  choose_check(tab, "none")
  tab.click("Go back to the printed scheme")
  expect sample_code(tab) == "P-P1-0K-M" and not is_stranded(tab)
  choose_check(tab, "none")
  tab.click("Keep my changes")
  expect sample_code(tab) == "P-P1-0K" and not is_stranded(tab)
}

test "a period that's a day shorter warns at once, and a longer one doesn't" {
  tab = print_first_sheet()
  keep_for(tab, "91")
  expect not is_stranded(tab)
  keep_for(tab, "89")
  tab.click("Go back to the printed scheme")
  expect tab.value("Days that items are kept") == "90" and not is_stranded(tab)
}

test "the warning names the clear-out's date, and going back puts back its day" {
  tab = print_for_wednesday()
  show_tool(tab, "Your resort")
  tab.type("Mark for Pool", "W")
  expect tab.has_text(css(".stranded"), "for Pool are")
  expect tab.has_text(css(".stranded"), "through 2 Jun 2027.")
  clear_out_on(tab, "Friday")
  expect tab.has_text(css(".stranded"), "through 4 Jun 2027.")
  tab.click("Go back to the printed scheme")
  expect tab.value("Mark for Pool") == "P" and clear_out_day(tab) == ["Wednesday"]
  expect not is_stranded(tab)
}

test "going back to the printed scheme keeps what's been entered about the resort since" {
  tab = print_first_sheet()
  show_tool(tab, "Your resort")
  tab.type("Resort", "Otter Lodge")
  tab.type("Name of place 5", "Jetty")
  tab.click("Remove Tennis courts")
  tab.type("New place", "Spa")
  tab.press("enter")
  tab.type("Spa on Monday", "2000")
  tab.press("enter")
  tab.click("Give the serial 3 characters")
  tab.click("Go back to the printed scheme")

  expect not is_stranded(tab) and tab.value("Resort") == "Otter Lodge"
  expect tab.count(css("input.name")) == 6 and tab.value("Mark for Jetty") == "M"
  expect tab.texts(css("#busiest-week :is(strong, p)"))
    == ["Runs out", "Spa takes in 2,000 items on Monday, and has 1,023 codes a day."]
}

test "a design that can't be read comes back whole from the log" {
  tab = open_design(lodge)
  show_tool(tab, "Print tags")
  print(tab)
  tab.store(:local, "design", "")
  tab.reload()
  expect tab.count(role(:alert)) == 2
  tab.click("Go back to the printed scheme")
  expect tab.count(role(:alert)) == 0 and tab.stored(:local, "design") == json.encode(lodge)
}

fn print_for_spa() -> BrowserTab {
  tab = open_tab("/")
  add_place(tab, "Spa")
  show_tool(tab, "Print tags")
  tab.type("Place", "Spa")
  expect first_code(tab) == ["S-P1-01-K"]
  print(tab)
  show_tool(tab, "Your resort")
  tab
}

test "going back keeps a new place that has a removed one's mark and figures" {
  tab = print_for_spa()
  if each(true, false) { tab.click("Remove Spa") } else { tab.click("Undo") }
  if each(true, false) { tab.reload() }
  add_place(tab, "Sauna")
  expect tab.value("Mark for Sauna") == "S"
  tab.reload()
  expect places_after_going_back(tab) == ["A Sauna", "S Spa"]
}

test "going back gives a renamed place its old name" {
  tab = print_for_spa()
  tab.type("Name of place 7", "Sauna")
  tab.reload()
  expect places_after_going_back(tab) == ["S Spa"]
}

test "going back knows a place by its first name, after two new names, a new mark and reloads" {
  tab = print_first_sheet()
  name_pool(tab, "Pier")
  tab.reload()
  name_pool(tab, "Lido")
  tab.type("Mark for Lido", "W")
  tab.type("Lido on Monday", "5")
  tab.press("enter")
  tab.reload()
  expect json.parse(tab.stored(:local, "design") else "").at("places").item(0).at("id").text()
    == "Pool"
  places = places_after_going_back(tab, first: 1)
  expect places.size == 6 and places[0] == "P Pool" and tab.value("Pool on Monday") == "5"
}

test "going back puts back a name that was printed and then undone" {
  tab = open_tab("/")
  name_pool(tab, "Pier")
  show_tool(tab, "Print tags")
  print(tab)
  tab.click("Undo")
  places = places_after_going_back(tab, first: 1)
  expect places.size == 6 and places[0] == "P Pier"
}

test "going back keeps a front desk that a remedy added, whatever it's then called" {
  tab = print_first_sheet()
  tab.type("Place", "Front desk")
  print(tab)
  show_tool(tab, "Your resort")
  for place in example.places { tab.click("Remove {place.name}") }
  tab.click("Start with the front desk")
  tab.type("Name of place 1", "Lobby")
  expect places_after_going_back(tab, first: 1) == ["B Lobby", "P Pool", "F Front desk"]
}
