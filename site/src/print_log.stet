// The tags that have been sent to the printer. A scheme can't stop one serial from being printed
// twice, or itself from being changed while its tags are on the shelf, so this warns of both.
import json { Json }
import time { DayNumber }
import ./batch { Batch }
import ./design { Design, Place }
import ./layout { Layout }

// A design's period, or 0 in a run that was saved before runs had their own.
type PrintedDays = Int where 0 <= it <= 3650

// The serials from 1 to `last` count as used, at one place on one day. `keep_days` is the period
// that their tags were printed with, and promise, whatever becomes of the design's.
pub data Run {
  layout: Layout,
  name: Text,
  mark: Text,
  day: DayNumber,
  last: Int,
  is_given_up: Bool,
  keep_days: PrintedDays = 0,
}

Run is Json

// `design` is the one that printed the latest tags.
pub data PrintLog { runs: List<Run> = [], design: Design? = none }
pub PrintLog is Json

// For a run with no period of its own, the best guide is the design that printed last.
pub fn PrintLog.from_text(text: Str) -> PrintLog? {
  var log = try json.try_decode<PrintLog>(text)
  latest = log.design?.keep_days else return log
  for edit run in log.runs {
    if run.keep_days == 0 { run.keep_days = latest }
  }

  log
}

// A place is the same one after it's been renamed, or been given a new mark.
fn Run.is_for(self, place: Place, day: Int) -> Bool {
  @day == day and (@mark == place.mark or @name == place.name)
}

pub fn PrintLog.last_serial(self, place: Place, day: Int) -> Int {
  claim every run in @runs {
    if run.is_for(place, day) { run.last <= result }
  }

  var last = 0
  for run in @runs {
    if run.is_for(place, day) { last = max(last, run.last) }
  }

  last
}

pub fn PrintLog.record(edit self, design: Design, batch: Batch, today: Int) {
  place = design.places[batch.place]
  last = max(batch.first + batch.count - 1, @last_serial(place, batch.day))
  run = Run {
    layout: design.layout,
    name: place.name,
    mark: place.mark,
    day: batch.day,
    last,
    is_given_up: false,
    keep_days: design.keep_days,
  }

  @runs.retain(other => other.is_kept(design, today) and Run { ..other, last } != run)
  @runs.push(run)
  @design = design
}

// An item may be on the shelf for as long as either its tag or the design says.
fn Run.is_kept(self, design: Design, today: Int) -> Bool {
  today <= @day + max(@keep_days, design.keep_days)
}

fn Run.reads_as_printed(self, design: Design) -> Bool {
  design.layout == @layout
    and design.keep_days >= @keep_days
    and design.places.any(place => place.mark == @mark and place.name == @name)
}

fn Run.is_stranded(self, design: Design, today: Int) -> Bool {
  not @is_given_up and @is_kept(design, today) and not @reads_as_printed(design)
}

// Whether there are tags on the shelf that this design may not read as they were printed.
pub fn PrintLog.has_stranded_tags(self, design: Design, today: Int) -> Bool {
  @runs.any(run => run.is_stranded(design, today))
}

// Stops warning of those tags. Their serials still count as used.
pub fn PrintLog.give_up_stranded_tags(edit self, design: Design, today: Int) {
  for edit run in @runs {
    if run.is_stranded(design, today) { run.is_given_up = true }
  }
}
