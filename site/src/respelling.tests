// A new spelling of a place's name isn't a renaming, anywhere on the page.
import test_tabs { BrowserTab, css, open_tab }
import ./changes { Change }
import ./helpers {
  add_place, choose_dates, first_code, is_stranded, name_pool, open_order, open_tool, print,
  print_first_sheet, reading_of, reading_warnings, show_order, show_tool, tick_only, totals,
}
import ./shelves { Paper, Round, open_after }

with test_tabs

test "a name's tags still count after a change of case, or a space at its end" {
  set_time_limit(120s)
  tab = open_order()
  print(tab)
  for name in ["Pool ", "POOL"] {
    name_pool(tab, name)
    expect not is_stranded(tab)
    show_order(tab)
    expect tab.is_visible("No tags are missing, so there's nothing to print.")
    expect reading_of(tab, "P-P1-01-S")[0] == name.trim() and reading_warnings(tab).is_empty()
  }

  name_pool(tab, "Pier")
  expect tab.has_text(css(".stranded"), "for Pool are")
  show_order(tab)
  expect totals(tab) == "154 tags on 8 sheets"
}

test "an accent that's typed another way is the same name, and no accent is another" {
  set_time_limit(120s)
  tab = open_tab("/")
  add_place(tab, "Caf\u{e9}")
  show_tool(tab, "Print tags")
  tab.type("Place", "Caf\u{e9}")
  expect first_code(tab) == ["C-P1-01-E"]
  print(tab)
  for (name, printed) in [("Cafe\u{301}", 21), ("Cafe", 0)] {
    show_tool(tab, "Your resort")
    tab.type("Name of place 7", name)
    expect is_stranded(tab) == (printed == 0)
    show_order(tab)
    expect tab.texts(css(".numbers tr:nth-child(7) .muted"))[0] == "{printed} printed"
  }

  expect tab.has_text(css(".stranded"), "for Caf\u{e9} are")
}

test "a respelled place keeps its tick and typed numbers, and new labels show the spelling" {
  tab = open_order()
  tick_only(tab, "Pool")
  tab.type("To", "2027-03-01")
  tab.type("Pool on 1 Mar 2027", "2")
  name_pool(tab, "POOL")
  show_order(tab)
  expect tab.is_checked("POOL") and tab.texts(css(".label .where")) == ["POOL", "POOL"]
}

test "One day keeps its place when another tab respells it" {
  (printer, other) = (open_tool("Print tags"), open_tab("/"))
  name_pool(other, "pool")
  expect printer.texts(css(".label:first-child .where")) == ["pool"]
}

test "the warning names a place once, however its tags spell it" {
  tab = print_first_sheet()
  name_pool(tab, "POOL")
  show_tool(tab, "Print tags")
  print(tab)
  name_pool(tab, "Pier")
  expect tab.has_text(css(".stranded"), "for Pool are")
}

// All that the page says of an order and of each of these tags, in small letters.
fn page_text(tab: BrowserTab, papers: [Paper]) -> List<Text> {
  show_order(tab)
  var said = tab.texts(css(".stage, .need small, .label, .totals, .tool .alert"))
  for paper in papers {
    _ = reading_of(tab, paper.printed_with.shown_code(paper.tag))
    said += tab.texts(css(".answer"))
  }

  said.map(text => text.lower_ascii())
}

test "a new spelling changes nothing that the page says but the spelling" {
  set_time_limit(120s)
  changes: List<Change> = [
    :keep(1), :keep(9), :clear_out(:sunday), :check(:sum), :swap_parts, :use_letters, :swap_marks,
    :rename(:respelled), :rename(:other),
  ]

  // Both places print before the change, and Pool may print after it too.
  spa = Round { is_spa: true, is_second: false, change: :keep(4), is_kept: false, days: 0 }
  pool = Round { ..spa, is_spa: false, is_kept: each(true, false) }
  var rounds: List<Round> = [spa, Round { ..pool, change: each(changes), days: 1 }]
  if each(true, false) { rounds.push(pool) }
  (tab, design, papers) = open_after(rounds)
  name = design.places[0].title()
  show_order(tab)
  tab.click("Spa")
  choose_dates(tab, "2027-02-28", "2027-03-01")
  tab.type("{name} on 1 Mar 2027", "3")
  before = page_text(tab, papers)
  name_pool(tab, "{name.lower_ascii()} ")
  expect page_text(tab, papers) == before
}
