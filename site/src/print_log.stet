// The tags that have been sent to the printer. A scheme can't stop one serial from being printed
// twice, or itself from being changed while its tags are on the shelf, so the page keeps this log.
// This file records, drops and recovers tags, and each part in print_log/ has one use for them.
import json { Json }
import time { DayNumber }
import ./batch { Batch, largest_batch }
import ./design { Design, Place, Tag, mark_number }
import ./desk { Desk, days_ahead, numbers_read_back }
import ./grouping { bare, spelling }
import ./layout { Layout }
import ./mistakes { Mistake, promise_is_kept }
import ./naming { NameKey, is_same_name }
import ./period { Period, PeriodDays, Weekday }

part print_log/run
part print_log/counting
part print_log/stranded
part print_log/older_tags
part print_log/reading
part print_log/repeats

// All that's left of the runs whose items have gone: their latest day, and their highest serial. It
// matters only if a longer period, or a clock that's put back, brings those days into use again.
data Forgotten { day: DayNumber, last: Int }
Forgotten is Json

// `design` is the one that printed the latest tags, and `kept_design` the one that the supervisor
// last chose to keep in spite of a warning.
pub type PrintLog {
  pub readonly runs: List<Run> = [],
  pub readonly design: Design? = none,
  kept_design: Design? = none,
  forgotten: Forgotten? = none,
}
  // A serial that's been used never comes free again.
  claim every method {
    every place: Place {
      every day: Int {
        @last_serial(place, day) >= (old self).last_serial(place, day)
      }
    }
  }
  // Nor does a tag leave the log without a trace.
  claim every method {
    every printed_with: Design {
      every tag: Tag {
        if (old self).has(printed_with, tag) or (old self).may_have_dropped(tag) {
          @has(printed_with, tag) or @may_have_dropped(tag)
        }
      }
    }
  }

pub PrintLog is Json

pub fn PrintLog.new() -> PrintLog { PrintLog {} }

// Every saved log is read through this. For a run that was saved with no period, the best guide is
// the design that printed last. A field's default can't look there, so it's filled in afterward.
pub fn PrintLog.from_text(text: Str) -> PrintLog? {
  var log = try json.try_decode<PrintLog>(text)
  latest = log.design?.keep_days else return log
  for edit run in log.runs {
    if run.keep_days == days_not_saved { run.keep_days = latest }
  }

  log
}

// Puts back the sheets that a copy of the log has, and this one has lost. Neither need be the
// newer.
pub fn PrintLog.recover(edit self, backup: PrintLog) {
  claim every printed_with: Design {
    every tag: Tag {
      @has(printed_with, tag)
        == ((old self).has(printed_with, tag) or backup.has(printed_with, tag))
    }
  }

  // A run is no less on record for having been given up.
  known = Set.of(@runs.map(run => Run { ..run, is_given_up: false }))
  lost = backup.runs.filter(run => not known.has(Run { ..run, is_given_up: false }))
  if not lost.is_empty() {
    (@design, @kept_design) = (backup.design, backup.kept_design)
  }

  @runs.extend(lost)
  if backup.forgotten is some(gone) { @forget(gone) }
}

pub spec fn PrintLog.has(self, printed_with: Design, tag: Tag) -> Bool {
  any run in @runs { run.has(printed_with, tag) }
}

// The highest serial that counts as used, or 0 if none does.
pub fn PrintLog.last_serial(self, place: Place, day: Int) -> Int {
  claim result >= @forgotten_serial(day)
  claim every run in @runs {
    if run.uses_serials_of(place, day) { run.last <= result }
  }

  claim result == @forgotten_serial(day)
    or any run in @runs { run.uses_serials_of(place, day) and run.last == result }

  var last = @forgotten_serial(day)
  for run in @runs {
    if run.uses_serials_of(place, day) { last = max(last, run.last) }
  }

  last
}

// The highest serial that may have been printed for this day, at any place, in a forgotten run.
pub fn PrintLog.forgotten_serial(self, day: Int) -> Int {
  if @forgotten is some(gone) and day <= gone.day { max(gone.last, 0) } else { 0 }
}

// Whether a forgotten run could have had a tag with this date and serial.
pub fn PrintLog.may_have_dropped(self, tag: Tag) -> Bool {
  tag.serial <= @forgotten_serial(tag.day)
}

pub fn PrintLog.record(edit self, design: Design, batch: Batch, today: Int) {
  claim @last_serial(design.places[batch.place], batch.day) >= batch.first + batch.count - 1

  // Each tag goes in the log, and stays there until the day that it says to keep its item to.
  claim every serial in batch.first..batch.first + batch.count {
    @has(design, Tag { place: batch.place, day: batch.day, serial })
  }

  claim every printed_with: Design {
    every tag: Tag {
      if (old self).has(printed_with, tag) and today <= printed_with.keep_to(tag.day) {
        @has(printed_with, tag)
      }
    }
  }

  // A tag that counted toward an order goes on doing so.
  claim every shown: Place {
    every day: DayNumber {
      every serial: Int {
        if (old self).is_printed(design, today, shown, day, serial)
            and today <= design.keep_to(day) {
          @is_printed(design, today, shown, day, serial)
        }
      }
    }
  }

  // Printing gives up on nothing.
  claim every run in @runs {
    if run.is_given_up { (old @runs).has(run) }
  }

  place = design.places[batch.place]
  run = Run {
    layout: design.layout,
    name: place.name,
    mark: place.mark,
    day: batch.day,
    first: batch.first,
    last: batch.first + batch.count - 1,
    is_given_up: false,
    keep_days: design.keep_days,
    clear_out: design.clear_out,
  }

  @forget_old_runs(design, today)
  joined = run.joined_with(@runs)
  @runs.retain(other => not run.adjoins(other))
  @runs.push(joined)
  @design = design
}

// This keeps the log small, however many years it's used for.
fn PrintLog.forget_old_runs(edit self, design: Design, today: Int) {
  gone = @runs.filter(run => not run.is_on_shelf(design, today))
  day = gone.map(run => run.day).max() else return
  last = gone.map(run => run.last).max() else return
  @forget(Forgotten { day, last })
  @runs.retain(run => run.is_on_shelf(design, today))
}

fn PrintLog.forget(edit self, gone: Forgotten) {
  earlier = @forgotten else gone
  @forgotten = Forgotten { day: max(earlier.day, gone.day), last: max(earlier.last, gone.last) }
}

// The marks on the tags that are on the shelf.
pub fn PrintLog.marks_in_use(self, design: Design, today: Int) -> List<Text> {
  var marks = List<Text>()
  for run in @runs {
    if run.is_on_shelf(design, today) and not marks.has(run.mark) { marks.push(run.mark) }
  }

  marks
}

// The places that have tags on the shelf with their present name and mark.
pub fn PrintLog.tagged_places(self, design: Design, today: Int) -> List<Place> {
  design.places.filter(
    place => @runs.any(run => run.shows_place(place) and run.is_on_shelf(design, today))
  )
}
