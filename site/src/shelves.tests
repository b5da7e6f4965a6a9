// Generated shelves of printed tags, for the tests of what the page says about them.
import json
import test_tabs { BrowserTab, open_blank_tab }
import ./alphabet { Preset }
import ./batch { Batch }
import ./checksum { Method }
import ./design { Design, Tag }
import ./helpers { lodge, monday }
import ./layout { Order }
import ./period { Weekday, model_keep_to }
import ./print_log { PrintLog }

pub type Change =
  | keep(u8)
  | clear_out(Weekday?)
  | check(Method?)
  | swap_parts
  | use_letters
  | swap_marks
  | rename(u8)

fn Change.apply(self, edit design: Design) {
  match self {
    :keep(days) => design.keep_days = Int(days) % 9 + 1
    :clear_out(weekday) => design.clear_out = weekday
    :check(method) => design.layout.check = method
    :swap_parts => design.layout.order = Order.of(design.layout.order.reversed()) else panic("lost")
    :use_letters => design.layout.alphabet = Preset.crockford.alphabet()
    :swap_marks => {
      mark = copy design.places[0].mark
      design.places[0].mark = replace(edit design.places[1].mark, mark)
    }
    :rename(name) => design.places[0].name = ["Pool", " POOL", "Lido"][name % 3]
  }
}

// One tag is printed, then the design is changed, and then some days pass.
pub data Round { is_spa: Bool, is_second: Bool, change: Change, is_kept: Bool, days: u8 }
pub type Rounds = List<Round> where it.size <= 5

// A tag as it is on paper, and whether a later print found that it had left the shelf.
pub data Paper { printer: Design, tag: Tag, is_dropped: Bool = false }

pub fn Paper.last_day(self, design: Design) -> Int {
  max(model_keep_to(@printer, @tag.day), model_keep_to(design, @tag.day))
}

// Opens the page on what these rounds left, as of today.
pub fn open_after(rounds: Rounds) -> (BrowserTab, Design, List<Paper>) {
  var design = Design { ..lodge, keep_days: 4 }, log = PrintLog(), papers = List<Paper>()

  // A quiet resort has few misreadings to try, so its page opens quickly.
  for edit place in design.places { place.busiest_week = [2, 0, 0, 0, 0, 0, 0] }
  var today = monday - rounds.sum(round => Int(round.days) % 4)
  for round in rounds {
    for edit paper in papers {
      if paper.last_day(design) < today { paper.is_dropped = true }
    }

    (place, serial) = (if round.is_spa { 1 } else { 0 }, if round.is_second { 2 } else { 1 })
    log.record(design, Batch { place, day: today, first: serial, count: 1 }, today)
    papers.push(Paper { printer: design, tag: Tag { place, day: today, serial } })
    round.change.apply(edit design)
    if round.is_kept { log.give_up_stranded_tags(design, today) }
    today += Int(round.days) % 4
  }

  tab = open_blank_tab()
  tab.store(:local, "design", json.encode(design))
  tab.store(:local, "printed", json.encode(log))
  tab.visit("/")
  (tab, design, papers)
}
