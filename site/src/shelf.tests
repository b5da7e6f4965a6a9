// What the page says of the tags on the shelf. A page test begins on Monday 1 March 2027.
import json
import test_tabs { BrowserTab, css, open_blank_tab, open_tab, role }
import ./alphabet { Preset }
import ./batch { Batch }
import ./checksum { Method }
import ./design { Design, Tag, is_same_name }
import ./example { example }
import ./helpers {
  choose_check, choose_dates, clear_out_on, is_stranded, keep_for, lodge, monday, name_pool,
  open_order, open_tool, print, print_first_sheet, reading_of, reading_warnings, reopen_after,
  show_order, show_tool, tick_only,
}
import ./layout { Order }
import ./period { Weekday, model_keep_to }
import ./print_log { PrintLog }
import ./wording { date_text }

with test_tabs

// The parts of the page that have this text.
fn parts_saying(tab: BrowserTab, text: Str) -> List<Text> {
  var parts = List<Text>()
  if tab.has_text(css(".findings"), text) { parts.push("findings") }
  if tab.has_text(css(".controls"), text) { parts.push("checks") }
  for tool in ["Misreadings", "Description"] {
    show_tool(tab, tool)
    if tab.has_text(role(:tabpanel), text) { parts.push(tool) }
  }

  tab.click("Download")
  if tab.downloads().last()?.text().contains(text) else false { parts.push("download") }
  parts
}

fn leaving_out(last_date: Str) -> Text {
  "These promises leave out older tags, which were printed with other parts, alphabet or check. The last of them is on the shelf through {last_date}."
}

test "the promises leave out an older scheme's tags, until the last has left the shelf" {
  set_time_limit(120s)
  everywhere: List<Text> = ["findings", "checks", "Misreadings", "Description", "download"]
  march = print_first_sheet()
  choose_check(march, "sum")
  expect parts_saying(march, leaving_out("30 May 2027")) == everywhere
  march.click("Keep my changes")
  expect parts_saying(march, leaving_out("30 May 2027")) == everywhere
  expect march.is_visible("One wrong character: always caught")
  march.reload()
  expect parts_saying(march, leaving_out("30 May 2027")) == everywhere

  last_day = reopen_after(march, 90)
  expect parts_saying(last_day, leaving_out("30 May 2027")) == everywhere
  expect parts_saying(reopen_after(last_day, 1), "leave out").is_empty()
}

test "the promises leave out nothing once the check is back, or for a new mark" {
  tab = print_first_sheet()
  if each(true, false) {
    choose_check(tab, "sum")
    choose_check(tab, "luhn")
  } else {
    show_tool(tab, "Your resort")
    tab.type("Mark for Pool", "W")
    tab.click("Keep my changes")
  }

  expect parts_saying(tab, "leave out").is_empty()
}

fn tag_says(date: Str) -> Text { "This item has a tag that says “Keep to {date}”." }

const off_the_record = "This code may be on a tag that's no longer on record, which may show an earlier date or another place."

fn print_for(days: Str) -> BrowserTab {
  tab = open_tool("Print tags")
  keep_for(tab, days)
  print(tab)
  tab
}

test "the box gives a tag's date when that's sooner than Kept until" {
  tab = print_for("30")
  keep_for(tab, "90")
  expect reading_of(tab, "P-P1-01-S") == ["Pool", "1 Mar 2027", "1", "30 May 2027"]
  expect reading_warnings(tab) == [tag_says("31 Mar 2027")]
  expect reading_of(tab, "P-P1-0P-E")[2] == "22" and reading_warnings(tab).is_empty()
  keep_for(tab, "30")
  for code in ["P-P1-01-S", "P-P1-0P-E"] {
    expect reading_of(tab, code)[3] == "31 Mar 2027" and reading_warnings(tab).is_empty()
  }
}

test "the box gives a tag's date when that's later, even once the change is kept" {
  tab = print_for("90")
  keep_for(tab, "30")
  tab.click("Keep my changes")
  expect reading_of(tab, "P-P1-01-S")[3] == "31 Mar 2027"
  expect reading_warnings(tab) == [tag_says("30 May 2027")]
}

test "the box gives each other date once, in order, for an item that was printed again" {
  tab = print_for("60")
  for days in ["31", "30"] {
    keep_for(tab, days)
    print(tab)
  }

  // This tag's date is 31 March too.
  clear_out_on(tab, "Wednesday")
  print(tab)
  clear_out_on(tab, "Every day")
  keep_for(tab, "31")
  expect reading_of(tab, "P-P1-01-S")[3] == "1 Apr 2027"
  expect reading_warnings(tab) == [
    "This item has a tag that says “Keep to 31 Mar 2027”, and one that says “Keep to 30 Apr 2027”.",
  ]
}

test "the box warns of a code that may be on a tag that the log has dropped" {
  tab = reopen_after(print_first_sheet(), 91)
  name_pool(tab, "Pier")
  show_tool(tab, "Print tags")
  print(tab)
  clear_out_on(tab, "Wednesday")
  expect reading_of(tab, "P-P1-01-S") == ["Pier", "1 Mar 2027", "1", "2 Jun 2027"]
  expect reading_warnings(tab) == [off_the_record]
  expect reading_of(tab, "P-P1-0P-E")[2] == "22" and reading_warnings(tab).is_empty()
  expect reading_of(tab, "P-RW-01-0") == ["Pier", "31 May 2027", "1", "1 Sep 2027"]
  expect reading_warnings(tab) == [tag_says("29 Aug 2027")]
}

test "a name's tags still count after a change of case, or a space at its end" {
  set_time_limit(120s)
  tab = open_order()
  print(tab)
  for name in ["Pool ", "POOL"] {
    name_pool(tab, name)
    expect not is_stranded(tab)
    show_order(tab)
    expect tab.is_visible("No tags are missing, so there's nothing to print.")
    expect reading_of(tab, "P-P1-01-S")[0] == name.trim() and reading_warnings(tab).is_empty()
  }

  name_pool(tab, "Pier")
  expect tab.has_text(css(".stranded"), "for Pool are")
  show_order(tab)
  expect tab.texts(css(".totals")) == ["154 tags on 8 sheets"]
}

test "a respelled place keeps its tick and typed numbers, and new labels show the spelling" {
  tab = open_order()
  tick_only(tab, "Pool")
  tab.type("To", "2027-03-01")
  tab.type("Pool on 1 Mar 2027", "2")
  name_pool(tab, "POOL")
  show_order(tab)
  expect tab.is_checked("POOL") and tab.texts(css(".label .where")) == ["POOL", "POOL"]
}

test "One day keeps its place when another tab respells it" {
  (printer, other) = (open_tool("Print tags"), open_tab("/"))
  name_pool(other, "pool")
  expect printer.texts(css(".label:first-child .where")) == ["pool"]
}

test "the warning names a place once, however its tags spell it" {
  tab = print_first_sheet()
  name_pool(tab, "POOL")
  show_tool(tab, "Print tags")
  print(tab)
  name_pool(tab, "Pier")
  expect tab.has_text(css(".stranded"), "for Pool are")
}

type Change =
  | keep(u8)
  | clear_out(Weekday?)
  | check(Method?)
  | swap_parts
  | use_letters
  | swap_marks
  | rename(u8)

fn Change.apply(self, edit design: Design) {
  match self {
    :keep(days) => design.keep_days = Int(days) % 9 + 1
    :clear_out(weekday) => design.clear_out = weekday
    :check(method) => design.layout.check = method
    :swap_parts => design.layout.order = Order.of(design.layout.order.reversed()) else panic("lost")
    :use_letters => design.layout.alphabet = Preset.crockford.alphabet()
    :swap_marks => {
      mark = copy design.places[0].mark
      design.places[0].mark = replace(edit design.places[1].mark, mark)
    }
    :rename(name) => design.places[0].name = ["Pool", " POOL", "Lido"][name % 3]
  }
}

// One tag is printed, then the design is changed, and then some days pass.
data Round { is_spa: Bool, is_second: Bool, change: Change, is_kept: Bool, days: u8 }
type Rounds = List<Round> where it.size <= 5

// A tag as it is on paper, and whether a later print found that it had left the shelf.
data Paper { printer: Design, tag: Tag, is_dropped: Bool = false }

fn Paper.last_day(self, design: Design) -> Int {
  max(model_keep_to(@printer, @tag.day), model_keep_to(design, @tag.day))
}

// Opens the page on what these rounds left, as of today.
fn open_after(rounds: Rounds) -> (BrowserTab, Design, List<Paper>) {
  var design = Design { ..lodge, keep_days: 4 }, log = PrintLog(), papers = List<Paper>()

  // A quiet resort has few misreadings to try, so its page opens quickly.
  for edit place in design.places { place.busiest_week = [2, 0, 0, 0, 0, 0, 0] }
  var today = monday - rounds.sum(round => Int(round.days) % 4)
  for round in rounds {
    for edit paper in papers {
      if paper.last_day(design) < today { paper.is_dropped = true }
    }

    (place, serial) = (if round.is_spa { 1 } else { 0 }, if round.is_second { 2 } else { 1 })
    log.record(design, Batch { place, day: today, first: serial, count: 1 }, today)
    papers.push(Paper { printer: design, tag: Tag { place, day: today, serial } })
    round.change.apply(edit design)
    if round.is_kept { log.give_up_stranded_tags(design, today) }
    today += Int(round.days) % 4
  }

  tab = open_blank_tab()
  tab.store(:local, "design", json.encode(design))
  tab.store(:local, "printed", json.encode(log))
  tab.visit("/")
  (tab, design, papers)
}

test "any part of the page that promises a catch says which tags it leaves out" (rounds: Rounds) {
  set_time_limit(120s)
  (tab, design, papers) = open_after(rounds)
  older = papers.filter(it => not it.is_dropped and it.printer.layout != design.layout)
  last_day = older.map(it => it.last_day(design)).filter(last => last >= monday).max()
  for tool in ["Misreadings", "Your resort", "Test a code", "Print tags", "Description"] {
    show_tool(tab, tool)
    for part in [css(".stage"), css(".controls"), role(:tabpanel)] {
      if last_day is some(last) {
        if ["always", "is caught", "catches all"].any(words => tab.has_text(part, words)) {
          expect tab.has_text(part, leaving_out(date_text(last)))
        }
      } else {
        expect not tab.has_text(part, "leave out")
      }
    }
  }
}

test "the box gives what each tag on the shelf shows, or warns" (rounds: Rounds) {
  set_time_limit(120s)
  (tab, design, papers) = open_after(rounds)
  for paper in papers.filter(it => it.last_day(design) >= monday) {
    [place, date, serial, kept_until] =
      reading_of(tab, paper.printer.shown_code(paper.tag)) else continue
    keep_to = date_text(model_keep_to(paper.printer, paper.tag.day))
    if not is_same_name(place, paper.printer.places[paper.tag.place].name)
        or (date, serial) != (date_text(paper.tag.day), "{paper.tag.serial}") {
      expect not reading_warnings(tab).is_empty()
    } else if paper.is_dropped {
      expect reading_warnings(tab).has(off_the_record)
    } else {
      expect reading_warnings(tab).any(it => it.contains("Keep to {keep_to}"))
        == (keep_to != kept_until)
    }
  }
}

// All that the page says of an order and of each of these tags, in small letters.
fn page_text(tab: BrowserTab, papers: [Paper]) -> List<Text> {
  show_order(tab)
  var said = tab.texts(css(".stage, .need small, .label, .totals, .tool .alert"))
  for paper in papers {
    _ = reading_of(tab, paper.printer.shown_code(paper.tag))
    said += tab.texts(css(".answer"))
  }

  said.map(text => text.lower_ascii())
}

test "a new spelling changes nothing that the page says but the spelling" {
  set_time_limit(120s)
  changes: List<Change> = [
    :keep(0), :keep(8), :clear_out(:sunday), :check(:sum), :swap_parts, :use_letters, :swap_marks,
    :rename(1), :rename(2),
  ]

  // Both places print before the change, and Pool may print after it too.
  spa = Round { is_spa: true, is_second: false, change: :keep(3), is_kept: false, days: 0 }
  pool = Round { ..spa, is_spa: false, is_kept: each(true, false) }
  var rounds: List<Round> = [spa, Round { ..pool, change: each(changes), days: 1 }]
  if each(true, false) { rounds.push(pool) }
  (tab, design, papers) = open_after(rounds)
  name = design.places[0].title()
  show_order(tab)
  tab.click("Spa")
  choose_dates(tab, "2027-02-28", "2027-03-01")
  tab.type("{name} on 1 Mar 2027", "3")
  before = page_text(tab, papers)
  name_pool(tab, "{name.lower_ascii()} ")
  expect page_text(tab, papers) == before
}
