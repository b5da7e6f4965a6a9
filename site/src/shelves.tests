// Generated shelves of printed tags, for the tests of what the page says about them.
import json
import test_tabs { BrowserTab, open_blank_tab }
import ./batch { Batch }
import ./changes { Change }
import ./design { Design, Tag }
import ./helpers { lodge, monday }
import ./period { model_keep_to }
import ./print_log { PrintLog }

// One tag is printed, then the design is changed, and then some days pass.
pub data Round { is_spa: Bool, is_second: Bool, change: Change, is_kept: Bool, days: u8 }
pub type Rounds = List<Round> where it.size <= 5

// This comes in every round, so it's shorter than a wait, or few tags would be left on the shelf.
fn Round.pause(self) -> Int { Int(@days) % 4 }

// A tag as it is on paper, and whether a later print found that it had left the shelf.
pub data Paper { printed_with: Design, tag: Tag, is_dropped: Bool = false }

pub fn Paper.last_day(self, design: Design) -> Int {
  max(model_keep_to(@printed_with, @tag.day), model_keep_to(design, @tag.day))
}

// Opens the page on what these rounds left, as of today.
pub fn open_after(rounds: Rounds) -> (BrowserTab, Design, List<Paper>) {
  var design = Design { ..lodge, keep_days: 4 }, log = PrintLog(), papers = List<Paper>()

  // A quiet resort has few misreadings to try, so its page opens quickly.
  for edit place in design.places { place.busiest_week = [2, 0, 0, 0, 0, 0, 0] }
  var today: Int = monday - rounds.sum(round => round.pause() + round.change.days_waited())
  for round in rounds {
    for edit paper in papers {
      if paper.last_day(design) < today { paper.is_dropped = true }
    }

    (place, serial) = (if round.is_spa { 1 } else { 0 }, if round.is_second { 2 } else { 1 })
    log.record(design, Batch { place, day: today, first: serial, count: 1 }, today)
    papers.push(Paper { printed_with: design, tag: Tag { place, day: today, serial } })
    round.change.apply(edit design, edit today)
    if round.is_kept { log.give_up_stranded_tags(design, today) }
    today += round.pause()
  }

  tab = open_blank_tab()
  tab.store(:local, "design", json.encode(design))
  tab.store(:local, "printed", json.encode(log))
  tab.visit("/")
  (tab, design, papers)
}
