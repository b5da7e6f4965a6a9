// Tries every kind of mistake on tags from a full shelf, to see how often each gets through.
import time { Date }
import ./design { Tag }
import ./desk { Desk }
import ./grouping { bare }
import ./mistakes { Mistake, Outcome, outcome, promised_misreadings_are_caught }

// These keep the survey quick enough to run at each change.
const most_tags = 250
pub const most_examples = 40

pub data Tally { caught: Int = 0, names_nothing: Int = 0, passed: Int = 0 }

pub fn Tally.total(self) -> Int { @caught + @names_nothing + @passed }

pub fn Tally.add(edit self, result: Outcome) {
  match result {
    :caught => @caught += 1
    :names_nothing => @names_nothing += 1
    :passes(_) => @passed += 1
  }
}

// A misreading of `code` that passes as the item `taken_for`.
pub data MixUp { code: List<u8>, misreading: List<u8>, taken_for: Tag }

spec fn MixUp.is_real(self, desk: Desk, mistake: Mistake) -> Bool {
  opaque

  mistake.can_turn(@code, @misreading) and desk.read_bare(@misreading) == :item(@taken_for)
}

pub type Trial {
  pub readonly mistake: Mistake,
  pub readonly is_always_caught: Bool,
  pub readonly tally: Tally,
  pub readonly examples: List<MixUp>,
}
  // The words "always caught" are never beside a misreading that wasn't.
  claim if @is_always_caught {
    @tally.names_nothing == 0 and @tally.passed == 0 and @examples.is_empty()
  }

pub data Survey { tag_count: Int, trials: List<Trial> }

pub fn run_survey(desk: Desk) -> Survey {
  claim result.trials.size == Mistake.all.size
  claim every mistake: Mistake {
    result.trial_of(mistake).mistake == mistake
      and result.trial_of(mistake).is_always_caught
        == mistake.is_always_caught(desk.scheme.design.layout)
  }

  design = desk.scheme.design
  codes =
    spread_of_tags(desk, most_tags).filter_map(tag => design.code(tag).map(code => bare(code)))
  Survey { tag_count: codes.size, trials: Mistake.all.map(mistake => trial(desk, mistake, codes)) }
}

pub fn Survey.trial_of(self, mistake: Mistake) -> read Trial { @trials[Int(mistake)] }

fn trial(desk: Desk, mistake: Mistake, codes: [List<u8>]) -> Trial {
  proved require every code in codes { desk.scheme.design.layout.parse(code) returns _ }
  claim result.mistake == mistake
  claim result.is_always_caught == mistake.is_always_caught(desk.scheme.design.layout)
  claim every mix_up in result.examples { mix_up.is_real(desk, mistake) }

  layout = desk.scheme.design.layout
  is_always_caught = mistake.is_always_caught(layout)
  var tally = Tally {}, examples = List<MixUp>()
  for number, code in codes {
    invariant if is_always_caught {
      tally.names_nothing == 0 and tally.passed == 0 and examples.is_empty()
    }

    var mix_ups = List<MixUp>()
    for misreading in mistake.misreadings(layout.alphabet, code) {
      invariant every mix_up in mix_ups { mix_up.is_real(desk, mistake) }
      invariant if is_always_caught {
        tally.names_nothing == 0 and tally.passed == 0 and mix_ups.is_empty()
      }

      found = outcome(desk, misreading)
      prove if is_always_caught { found == :caught } by {
        promised_misreadings_are_caught(desk, code, mistake, misreading)
      }

      tally.add(found)
      if found is :passes(taken_for) and examples.size < most_examples {
        mix_ups.push(MixUp { code, misreading, taken_for })
      }
    }

    // One from each tag, and not always its first, makes for varied examples.
    if not mix_ups.is_empty() { examples.push(mix_ups[number % mix_ups.size]) }
  }

  Trial { mistake, is_always_caught, tally, examples }
}

// The last tag of each place on each day, if every week were the busiest. A place is taken to find
// at least one item a day.
fn full_shelf(desk: Desk) -> List<Tag> {
  var lasts = List<Tag>()
  for day in desk.first_day()..=desk.today {
    weekday = Date.from_day_number(day).weekday() - 1
    for place, details in desk.scheme.design.places {
      lasts.push(Tag { place, day, serial: max(details.busiest_week[weekday], 1) })
    }
  }

  lasts
}

// Up to `most` tags, evenly spaced along the full shelf.
fn spread_of_tags(desk: Desk, most: Int) -> List<Tag> {
  lasts = full_shelf(desk)
  total = lasts.sum(last => last.serial)
  count = min(most, total)
  var tags = List<Tag>(), passed_over = 0
  for last in lasts {
    while tags.size < count {
      serial = tags.size * total / count - passed_over + 1
      if serial > last.serial { break }
      tags.push(Tag { ..last, serial })
    }

    passed_over += last.serial
  }

  tags
}
