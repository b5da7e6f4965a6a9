// The tags that have been sent to the printer. A scheme can't stop one serial from being printed
// twice, or itself from being changed while its tags are on the shelf, so this warns of both. It
// refuses a sheet that would put one code on two items.
import json { Json }
import time { DayNumber }
import ./batch { Batch, largest_batch }
import ./design { Design, NameKey, Place, Tag, is_same_name, mark_number, place_title }
import ./desk { Desk, days_ahead, numbers_read_back }
import ./grouping { bare, spelling }
import ./layout { Layout }
import ./mistakes { Mistake, promise_is_kept }
import ./period { Period, Weekday }

// A design's period, or 0 in a run that was saved before runs had their own.
type PrintedDays = Int where 0 <= it <= 3650

// The serials from `first` to `last` were printed, at one place on one day, and those below count
// as used too. `keep_days` and `clear_out` are the period that their tags were printed with, and
// promise, whatever becomes of the design's.
pub data Run {
  layout: Layout,
  name: Text,
  mark: Text,
  day: DayNumber,
  last: Int,
  is_given_up: Bool,
  keep_days: PrintedDays = 0,
  first: Int = 1,
  clear_out: Weekday? = none,
}

Run is Json

// All that's left of the runs whose items have gone: their latest day, and their highest serial. It
// matters only if a longer period, or a clock that's put back, brings those days into use again.
data Forgotten { day: DayNumber, last: Int }
Forgotten is Json

// `design` is the one that printed the latest tags, and `kept_design` the one that the supervisor
// last chose to keep in spite of a warning.
pub type PrintLog {
  pub readonly runs: List<Run> = [],
  pub readonly design: Design? = none,
  kept_design: Design? = none,
  forgotten: Forgotten? = none,
}
  // A serial that's been used never comes free again.
  claim every method {
    every place: Place {
      every day: Int {
        @last_serial(place, day) >= (old self).last_serial(place, day)
      }
    }
  }
  // Nor does a tag leave the log without a trace.
  claim every method {
    every printer: Design {
      every tag: Tag {
        if (old self).has(printer, tag) or (old self).may_have_dropped(tag) {
          @has(printer, tag) or @may_have_dropped(tag)
        }
      }
    }
  }

pub PrintLog is Json

pub fn PrintLog.new() -> PrintLog { PrintLog {} }

// For a run with no period of its own, the best guide is the design that printed last.
pub fn PrintLog.from_text(text: Str) -> PrintLog? {
  var log = try json.try_decode<PrintLog>(text)
  latest = log.design?.keep_days else return log
  for edit run in log.runs {
    if run.keep_days == 0 { run.keep_days = latest }
  }

  log
}

// Puts back the sheets that a copy of the log has, and this one has lost. Neither need be the
// newer.
pub fn PrintLog.recover(edit self, backup: PrintLog) {
  claim every printer: Design {
    every tag: Tag {
      @has(printer, tag) == ((old self).has(printer, tag) or backup.has(printer, tag))
    }
  }

  // A run is no less on record for having been given up.
  known = Set.of(@runs.map(run => Run { ..run, is_given_up: false }))
  lost = backup.runs.filter(run => not known.has(Run { ..run, is_given_up: false }))
  if not lost.is_empty() {
    (@design, @kept_design) = (backup.design, backup.kept_design)
  }

  @runs.extend(lost)
  if backup.forgotten is some(gone) { @forget(gone) }
}

// A place is the same one after it's been renamed, or been given a new mark.
fn Run.is_for(self, place: Place, day: Int) -> Bool {
  @day == day and (@mark == place.mark or is_same_name(@name, place.name))
}

// Whether its tags have this place's mark and name, however that's spelled.
fn Run.shows(self, place: Place) -> Bool { @mark == place.mark and is_same_name(@name, place.name) }

// Whether the run stands for a tag that the design `printer` made.
pub spec fn Run.has(self, printer: Design, tag: Tag) -> Bool {
  printer.places.get(tag.place) is some(place)
    and @layout == printer.layout
    and @keep_days == printer.keep_days
    and @clear_out == printer.clear_out
    and @name == place.name
    and @mark == place.mark
    and @day == tag.day
    and @first <= tag.serial <= @last
}

pub spec fn PrintLog.has(self, printer: Design, tag: Tag) -> Bool {
  any run in @runs { run.has(printer, tag) }
}

// The highest serial that counts as used, or 0 if none does.
pub fn PrintLog.last_serial(self, place: Place, day: Int) -> Int {
  claim result >= @forgotten_serial(day)
  claim every run in @runs {
    if run.is_for(place, day) { run.last <= result }
  }

  claim result == @forgotten_serial(day)
    or any run in @runs { run.is_for(place, day) and run.last == result }

  var last = @forgotten_serial(day)
  for run in @runs {
    if run.is_for(place, day) { last = max(last, run.last) }
  }

  last
}

// The highest serial that may have been printed for this day, at any place, in a forgotten run.
pub fn PrintLog.forgotten_serial(self, day: Int) -> Int {
  if @forgotten is some(gone) and day <= gone.day { max(gone.last, 0) } else { 0 }
}

// Whether a forgotten run could have had a tag with this date and serial.
pub fn PrintLog.may_have_dropped(self, tag: Tag) -> Bool {
  tag.serial <= @forgotten_serial(tag.day)
}

// Whether the run's tags are for this place and day, and would bring no warning even if no change
// had been kept.
fn Run.counts_for(self, design: Design, today: Int, place: Place, day: Int) -> Bool {
  @day == day and @shows(place) and @numbers_read_as_printed(design, today)
}

pub spec fn PrintLog.is_printed(
  self,
  design: Design,
  today: Int,
  place: Place,
  day: Int,
  serial: Int,
) -> Bool {
  opaque

  any run in @runs {
    run.counts_for(design, today, place, day) and run.first <= serial <= run.last
  }
}

// How many of the serials from 1 to `last` are printed.
pub spec fn PrintLog.printed_up_to(self, desk: Desk, place: Place, day: Int, last: Int) -> Int {
  if last < 1 { return 0 }
  earlier = @printed_up_to(desk, place, day, last - 1)
  if @is_printed(desk.scheme.design, desk.today, place, day, last) { earlier + 1 } else { earlier }
}

// How many good tags a place has for a day. Runs can overlap, and a serial counts once.
pub fn PrintLog.printed_count(self, desk: Desk, place: Place, day: Int) -> Int {
  claim result == @printed_up_to(desk, place, day, desk.scheme.design.serials_a_day())

  design = desk.scheme.design
  runs = @runs.filter(run => run.counts_for(design, desk.today, place, day))
  last = min(runs.map(run => run.last).max() else 0, design.serials_a_day())
  var count = 0
  for serial in 1..=last {
    invariant count == @printed_up_to(desk, place, day, serial - 1)

    if runs.any(run => run.first <= serial <= run.last) { count += 1 }
  }

  prove every higher in max(last, 0)..=design.serials_a_day() {
    count == @printed_up_to(desk, place, day, higher)
  }

  count
}

// Whether to warn that a batch has serials that were printed before.
pub fn PrintLog.is_reprint(self, design: Design, batch: Batch) -> Bool {
  design.places.get(batch.place) is some(place)
    and 1 <= batch.first <= @last_serial(place, batch.day)
}

pub fn PrintLog.record(edit self, design: Design, batch: Batch, today: Int) {
  claim @last_serial(design.places[batch.place], batch.day) >= batch.first + batch.count - 1

  // Each tag goes in the log, and stays there until the day that it says to keep its item to.
  claim every serial in batch.first..batch.first + batch.count {
    @has(design, Tag { place: batch.place, day: batch.day, serial })
  }

  claim every printer: Design {
    every tag: Tag {
      if (old self).has(printer, tag) and today <= printer.keep_to(tag.day) { @has(printer, tag) }
    }
  }

  // A tag that counted toward an order goes on doing so.
  claim every shown: Place {
    every day: DayNumber {
      every serial: Int {
        if (old self).is_printed(design, today, shown, day, serial)
            and today <= design.keep_to(day) {
          @is_printed(design, today, shown, day, serial)
        }
      }
    }
  }

  // Printing gives up on nothing.
  claim every run in @runs {
    if run.is_given_up { (old @runs).has(run) }
  }

  place = design.places[batch.place]
  run = Run {
    layout: design.layout,
    name: place.name,
    mark: place.mark,
    day: batch.day,
    first: batch.first,
    last: batch.first + batch.count - 1,
    is_given_up: false,
    keep_days: design.keep_days,
    clear_out: design.clear_out,
  }

  @forget_old_runs(design, today)
  joined = run.joined_with(@runs)
  @runs.retain(other => not run.adjoins(other))
  @runs.push(joined)
  @design = design
}

// Stretches the run over each of the others that it adjoins.
fn Run.joined_with(self, others: [Run]) -> Run {
  claim result == Run { ..self, first: result.first, last: result.last }
  claim result.first <= @first and @last <= result.last
  claim every other in others {
    if @adjoins(other) { result.first <= other.first and other.last <= result.last }
  }

  var first = @first, last = @last
  for other in others {
    if @adjoins(other) {
      (first, last) = (min(first, other.first), max(last, other.last))
    }
  }

  Run { ..self, first, last }
}

// Whether the two differ only in their serials, and leave no gap between them.
fn Run.adjoins(self, other: Run) -> Bool {
  Run { ..other, first: @first, last: @last } == self
    and other.first - 1 <= @last
    and @first - 1 <= other.last
}

// This keeps the log small, however many years it's used for.
fn PrintLog.forget_old_runs(edit self, design: Design, today: Int) {
  gone = @runs.filter(run => not run.is_kept(design, today))
  day = gone.map(run => run.day).max() else return
  last = gone.map(run => run.last).max() else return
  @forget(Forgotten { day, last })
  @runs.retain(run => run.is_kept(design, today))
}

fn PrintLog.forget(edit self, gone: Forgotten) {
  earlier = @forgotten else gone
  @forgotten = Forgotten { day: max(earlier.day, gone.day), last: max(earlier.last, gone.last) }
}

// The "Keep to" date that its tags show.
fn Run.keep_to(self) -> Int {
  Period { days: @keep_days, clear_out: @clear_out }.keep_to(@day)
}

// An item may be on the shelf for as long as either its tag or the design says.
fn Run.kept_until(self, design: Design) -> Int { max(@keep_to(), design.keep_to(@day)) }

fn Run.is_kept(self, design: Design, today: Int) -> Bool { today <= @kept_until(design) }

// A longer period can leave no room for a date that was printed ahead, which then means an old one.
fn Run.numbers_read_as_printed(self, design: Design, today: Int) -> Bool {
  design.layout == @layout
    and design.keep_to(@day) >= @keep_to()
    and @day <= today + days_ahead(design, today)
}

fn Run.place_in(self, design: Design) -> Int? { design.places.find_where(place => @shows(place)) }

fn Run.reads_as_printed(self, design: Design, today: Int) -> Bool {
  @numbers_read_as_printed(design, today) and @place_in(design) is not none
}

fn Run.is_stranded(self, design: Design, today: Int) -> Bool {
  @is_kept(design, today) and not @reads_as_printed(design, today)
}

// Giving up on a run excuses the changes that had been made by then, and no later ones.
fn PrintLog.excuses(self, run: Run, design: Design) -> Bool {
  // `unwarned_tag_reads_back` leaves out the runs that are excused, so this keeps them few.
  claim if result { run.is_given_up }

  run.is_given_up
    and @kept_design is some(kept)
    and kept.layout == design.layout
    and kept.period() == design.period()
    and name_with_mark(kept, run.mark) == name_with_mark(design, run.mark)
}

fn name_with_mark(design: Design, mark: Str) -> NameKey? {
  NameKey((try design.places.first_where(place => place.mark == mark)).name)
}

// Whether there are tags on the shelf that this design may not read as they were printed.
pub fn PrintLog.has_stranded_tags(self, design: Design, today: Int) -> Bool {
  @runs.any(run => run.is_stranded(design, today) and not @excuses(run, design))
}

// The places that those tags show, and the last day that any of them is on the shelf.
pub data Stranded { places: List<Text>, last_day: Int }

pub fn PrintLog.stranded_tags(self, design: Design, today: Int) -> Stranded? {
  claim (result is not none) == @has_stranded_tags(design, today)

  runs = @runs.filter(run => run.is_stranded(design, today) and not @excuses(run, design))
  last_day = try runs.map(run => run.kept_until(design)).max()
  var titles = Map<NameKey, Text>()
  for name in Set.of(runs.map(run => run.name)) {
    _ = titles.get_or_insert(NameKey(name), place_title(name))
  }

  Stranded { places: titles.values(), last_day }
}

// The last day on the shelf for the tags that were printed with other parts, alphabet or check, and
// none if there are none. No promise about mistakes covers them, whatever changes were kept.
pub fn PrintLog.older_tags_last_day(self, design: Design, today: Int) -> Int? {
  claim if result is some(last) {
    today <= last and any run in @runs {
      run.layout != design.layout and run.kept_until(design) == last
    }
  }

  older = @runs.filter(run => run.layout != design.layout and run.is_kept(design, today))
  older.map(run => run.kept_until(design)).max()
}

// The marks on the tags that are on the shelf.
pub fn PrintLog.marks_in_use(self, design: Design, today: Int) -> List<Text> {
  var marks = List<Text>()
  for run in @runs {
    if run.is_kept(design, today) and not marks.has(run.mark) { marks.push(run.mark) }
  }

  marks
}

// The places that have tags on the shelf with their present name and mark.
pub fn PrintLog.tagged_places(self, design: Design, today: Int) -> List<Place> {
  design.places.filter(place => @runs.any(run => run.shows(place) and run.is_kept(design, today)))
}

// Stops warning of stranded tags, until the design changes for them again. Their serials still
// count as used.
pub fn PrintLog.give_up_stranded_tags(edit self, design: Design, today: Int) {
  claim not @has_stranded_tags(design, today)
  claim every printer: Design {
    every tag: Tag {
      if (old self).has(printer, tag) { @has(printer, tag) }
    }
  }

  for edit run in @runs { run.is_given_up = run.is_stranded(design, today) }

  @kept_design = design
}

// A tag on the shelf, by what it shows, which the desk refuses or takes for something else.
pub data MisreadTag { code: List<u8>, name: Text, day: DayNumber, serial: Int }

// Reads the code as the run's own layout would. Returns none if the run has no tag with it.
fn Run.serial_in(self, code: [u8]) -> Int? {
  numbers = @layout.parse(code) catch _ { return none }
  is_ours = numbers.place == mark_number(@layout, @mark)
    and numbers.stamp == @layout.dating.stamp(@layout.alphabet.size(), @day)
    and 1 <= numbers.serial <= @last
  if is_ours { numbers.serial } else { none }
}

fn Run.misread_tag(self, desk: Desk, code: [u8]) -> MisreadTag? {
  serial = try @serial_in(code)
  is_read_right = desk.read_bare(code) is :item(found)
    and is_same_name(@name, desk.scheme.design.places[found.place].name)
    and found.day == @day
    and found.serial == serial
  if is_read_right { none } else { MisreadTag { code, name: @name, day: @day, serial } }
}

// Finds a misread tag that has one of these bare codes. "Keep my changes" doesn't hide it, since
// the tag is still on its item.
pub fn PrintLog.misread_tag(self, desk: Desk, codes: [List<u8>]) -> MisreadTag? {
  claim (result is none) == every run in @runs {
    if run.is_stranded(desk.scheme.design, desk.today) {
      every code in codes { run.misread_tag(desk, code) is none }
    }
  }

  // So `unwarned_reading_is_right` needn't assume that comparing the names returns.
  claim if result is none {
    every run in @runs { run.is_stranded(desk.scheme.design, desk.today) returns _ }
  }

  for run in @runs {
    if not run.is_stranded(desk.scheme.design, desk.today) { continue }
    for code in codes {
      if run.misread_tag(desk, code) is some(tag) { return tag }
    }
  }

  none
}

// Whether the run printed a tag for this item. If its place has been renamed, the code tells.
fn Run.has_item(self, design: Design, item: Tag) -> Bool {
  place = design.places[item.place]
  @day == item.day
    and @first <= item.serial <= @last
    and ((@mark == place.mark and @layout == design.layout) or is_same_name(@name, place.name))
}

// The "Keep to" dates on this item's tags, apart from the design's own, with the soonest first.
pub fn PrintLog.other_keep_to_dates(self, design: Design, item: Tag) -> List<Int> {
  claim every run in @runs {
    if run.has_item(design, item) and run.keep_to() != design.keep_to(item.day) {
      result.has(run.keep_to())
    }
  }

  claim every date in result {
    date != design.keep_to(item.day)
      and any run in @runs { run.has_item(design, item) and run.keep_to() == date }
  }

  shown = @runs.filter(run => run.has_item(design, item)).map(run => run.keep_to())
  Set.of(shown.filter(date => date != design.keep_to(item.day))).keys().sorted()
}

// The runs on the shelf that could share a code with this batch's place and date.
fn PrintLog.runs_near(self, desk: Desk, batch: Batch) -> List<Run> {
  design = desk.scheme.design
  @runs.filter(run => {
    run.is_kept(design, desk.today)
      and if run.layout == design.layout {
        mark_number(run.layout, run.mark) == design.place_number(batch.place)
          and design.stamp(run.day) == design.stamp(batch.day)
      } else {
        run.layout.length() == design.layout.length()
      }
  })
}

// If the run printed this tag's code, that was for the same item.
spec fn Run.leaves_room_for(self, design: Design, tag: Tag) -> Bool {
  if design.code(tag) is some(code)
      and @serial_in(bare(code)) is some(serial)
      and serial >= @first {
    @day == tag.day and serial == tag.serial and is_same_name(@name, design.places[tag.place].name)
  } else {
    true
  }
}

// Finds another item's tag that has this new tag's code. A skipped serial counts as such a tag,
// unless the new one only replaces itself.
fn repeated_tag(runs: [Run], design: Design, tag: Tag) -> MisreadTag? {
  claim if result is none {
    every run in runs { run.leaves_room_for(design, tag) }
  }

  code = bare(design.shown_code(tag))
  var skipped: MisreadTag? = none, is_replacement = false
  for run in runs {
    serial = run.serial_in(code) else continue
    is_printed = serial >= run.first
    if run.day == tag.day
        and serial == tag.serial
        and is_same_name(run.name, design.places[tag.place].name) {
      is_replacement = is_replacement or is_printed
      continue
    }

    other = MisreadTag { code, name: run.name, day: run.day, serial }
    if is_printed { return other }
    if skipped is none { skipped = other }
  }

  if is_replacement { none } else { skipped }
}

// The only source of the tags on a sheet. It fails with an Obstacle, or with the first tag on the
// shelf whose code the sheet would repeat.
pub fn PrintLog.tags_to_print(
  self,
  desk: Desk,
  batch: Batch,
  most: Int = largest_batch,
) -> List<Tag> {
  claim if succeeds { batch.tags(desk, most: most) returns tags and result == tags }
  claim if succeeds {
    every tag in result { batch.has(tag) }
  }

  claim if succeeds {
    every tag in result {
      every run in @runs_near(desk, batch) { run.leaves_room_for(desk.scheme.design, tag) }
    }
  }

  tags = batch.tags(desk, most: most)
  runs = @runs_near(desk, batch)
  for tag in tags {
    if repeated_tag(runs, desk.scheme.design, tag) is some(other) { fail other }
  }

  tags
}

// The lowest serial above the batch's first from which as many tags would repeat no other item's.
pub fn PrintLog.next_clear_serial(self, desk: Desk, batch: Batch) -> Int? {
  claim if result is some(found) {
    batch.first < found <= desk.scheme.design.serials_a_day() - batch.count + 1
  }

  design = desk.scheme.design
  runs = @runs_near(desk, batch)

  // Under one layout, the answer for a serial changes only where some run starts or ends.
  is_one_layout = runs.all(run => run.layout == design.layout)
  edges = runs.flat_map(run => [run.first, run.last + 1])

  var first = batch.first + 1, serial = first
  while first <= design.serials_a_day() - batch.count + 1 {
    if serial == first + batch.count { return first }
    tag = Tag { place: batch.place, day: batch.day, serial }
    serial += 1
    if repeated_tag(runs, design, tag) is none { continue }
    if is_one_layout { serial = try edges.filter(edge => edge >= serial).min() }
    first = serial
  }

  none
}

// Whatever changes have been kept, a code that's printed is on no other item's tag on the shelf.
pub proof fn no_code_on_two_items(
  log: PrintLog,
  run: Run,
  printer: Design,
  tag: Tag,
  code: Text,
  desk: Desk,
  batch: Batch,
  most: Int,
  fresh: Tag,
) {
  spec design = desk.scheme.design

  require log.runs.has(run) and run.has(printer, tag) and printer.code(tag) == code
  require desk.today <= max(printer.keep_to(tag.day), design.keep_to(tag.day))
  require log.tags_to_print(desk, batch, most: most) returns tags and tags.has(fresh)
  require design.code(fresh) is some(fresh_code) and bare(fresh_code) == bare(code)

  claim tag.day == fresh.day and tag.serial == fresh.serial
  claim is_same_name(printer.places[tag.place].name, design.places[fresh.place].name)

  prove run.serial_in(bare(code)) == tag.serial
  prove log.runs_near(desk, batch).has(run)
}

// While there's no warning, and none was waved away, a printed tag reads as the place, date and
// serial that it shows. It goes on doing so until the day that it says to keep its item to.
pub proof fn unwarned_tag_reads_back(
  log: PrintLog,
  run: Run,
  printer: Design,
  tag: Tag,
  code: Text,
  today: Int,
  desk: Desk,
) {
  spec design = desk.scheme.design

  require log.runs.has(run) and run.has(printer, tag) and printer.code(tag) == code
  require not log.has_stranded_tags(design, today) and not log.excuses(run, design)
  require today <= desk.today <= printer.keep_to(tag.day)

  claim desk.read(code) is :item(found)
    and is_same_name(printer.places[tag.place].name, design.places[found.place].name)
    and design.places[found.place].mark == printer.places[tag.place].mark
    and found.day == tag.day
    and found.serial == tag.serial

  // The desk still has the tag's date in use, on any day up to its "Keep to" date.
  prove run.numbers_read_as_printed(design, today)
  prove desk.covers(tag.day)
  if run.place_in(design) is some(at) {
    numbers_read_back(desk, Tag { ..tag, place: at }, bare(code))
  }
}

// Whatever changes have been kept, a tag on the shelf is never read as something else with no
// warning.
pub proof fn unwarned_reading_is_right(
  log: PrintLog,
  run: Run,
  printer: Design,
  tag: Tag,
  code: Text,
  desk: Desk,
  codes: [List<u8>],
) {
  spec design = desk.scheme.design

  require log.runs.has(run) and run.has(printer, tag) and printer.code(tag) == code
  require desk.today <= max(printer.keep_to(tag.day), design.keep_to(tag.day))
  require codes.has(bare(code)) and log.misread_tag(desk, codes) is none

  claim desk.read(code) is :item(found)
    and is_same_name(printer.places[tag.place].name, design.places[found.place].name)
    and found.day == tag.day
    and found.serial == tag.serial

  if run.is_stranded(design, desk.today) {
    prove run.serial_in(bare(code)) == tag.serial
  } else if run.place_in(design) is some(at) {
    numbers_read_back(desk, Tag { ..tag, place: at }, bare(code))
  }
}

// If a tag is read as the item that it shows, its "Keep to" date is the design's or one of the
// others.
pub proof fn keep_to_date_is_given(
  log: PrintLog,
  run: Run,
  printer: Design,
  tag: Tag,
  design: Design,
  found: Tag,
) {
  require log.runs.has(run) and run.has(printer, tag) and 0 <= found.place < design.places.size
  require is_same_name(printer.places[tag.place].name, design.places[found.place].name)
  require found.day == tag.day and found.serial == tag.serial

  claim if log.other_keep_to_dates(design, found) returns others {
    printer.keep_to(tag.day) == design.keep_to(found.day) or others.has(printer.keep_to(tag.day))
  }
}

// A promise holds for every tag on the shelf, unless it's one of the older tags that the page says
// are left out, through a date that's no sooner than this one's.
pub proof fn promise_covers_the_shelf(
  log: PrintLog,
  run: Run,
  printer: Design,
  tag: Tag,
  code: Text,
  desk: Desk,
  mistake: Mistake,
  typed: Text,
) {
  spec design = desk.scheme.design
  spec last_day = max(printer.keep_to(tag.day), design.keep_to(tag.day))

  require log.runs.has(run) and run.has(printer, tag) and printer.code(tag) == code
  require desk.today <= last_day
  require mistake.is_always_caught(design.layout)
    and mistake.can_turn(spelling(code), spelling(typed))

  claim if printer.layout == design.layout {
    desk.read(typed) is :malformed(_)
  } else {
    log.older_tags_last_day(design, desk.today) is some(last) and last >= last_day
  }

  if printer.layout == design.layout { promise_is_kept(desk, code, mistake, typed) }
}

// Nor, with no warning, does a new tag ever have the code of one that's on the shelf.
pub proof fn unwarned_batch_is_new(
  log: PrintLog,
  run: Run,
  printer: Design,
  tag: Tag,
  code: Text,
  desk: Desk,
  batch: Batch,
  most: Int,
  at: Int,
) {
  spec design = desk.scheme.design

  require log.runs.has(run) and run.has(printer, tag) and printer.code(tag) == code
  require desk.today <= max(printer.keep_to(tag.day), design.keep_to(tag.day))
  require log.tags_to_print(desk, batch, most: most) returns tags
    and 0 <= at < tags.size
    and not log.is_reprint(design, batch)

  // It always does, short of running out of memory, but the prover can't see that.
  require is_same_name(run.name, design.places[batch.place].name) returns _

  claim design.code(batch.tags(desk, most: most)[at]) is some(fresh) and bare(fresh) != bare(code)

  prove run.day == tag.day and run.last >= tag.serial and run.name == printer.places[tag.place].name
  if log.tags_to_print(desk, batch, most: most) returns tags
      and design.code(tags[at]) is some(fresh)
      and bare(fresh) == bare(code) {
    prove tags[at] == Tag { place: batch.place, day: batch.day, serial: batch.first + at }
    no_code_on_two_items(log, run, printer, tag, code, desk, batch, most, tags[at])
    prove tag.day == batch.day
    prove tag.serial >= batch.first
  }
}
