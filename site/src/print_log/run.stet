// A run of printed tags, which is what the log keeps, and what can be asked of one.
part of print_log

// A design's period, or 0 in a run that was saved before runs had their own.
type PrintedDays = Int where 0 <= it <= 3650

// The serials from `first` to `last` were printed, at one place on one day, and those below count
// as used too. `keep_days` and `clear_out` are the period that their tags were printed with, and
// promise, whatever becomes of the design's.
pub data Run {
  layout: Layout,
  name: Text,
  mark: Text,
  day: DayNumber,
  last: Int,
  is_given_up: Bool,
  keep_days: PrintedDays = 0,
  first: Int = 1,
  clear_out: Weekday? = none,
}

Run is Json

// Whether the run stands for a tag that the design `printer` made.
pub spec fn Run.has(self, printer: Design, tag: Tag) -> Bool {
  printer.places.get(tag.place) is some(place)
    and @layout == printer.layout
    and @keep_days == printer.keep_days
    and @clear_out == printer.clear_out
    and @name == place.name
    and @mark == place.mark
    and @day == tag.day
    and @first <= tag.serial <= @last
}

// Stretches the run over each of the others that it adjoins.
fn Run.joined_with(self, others: [Run]) -> Run {
  claim result == Run { ..self, first: result.first, last: result.last }
  claim result.first <= @first and @last <= result.last
  claim every other in others {
    if @adjoins(other) { result.first <= other.first and other.last <= result.last }
  }

  var first = @first, last = @last
  for other in others {
    if @adjoins(other) {
      (first, last) = (min(first, other.first), max(last, other.last))
    }
  }

  Run { ..self, first, last }
}

// Whether the two differ only in their serials, and leave no gap between them.
fn Run.adjoins(self, other: Run) -> Bool {
  Run { ..other, first: @first, last: @last } == self
    and other.first - 1 <= @last
    and @first - 1 <= other.last
}

// The "Keep to" date that its tags show.
fn Run.keep_to(self) -> Int {
  Period { days: @keep_days, clear_out: @clear_out }.keep_to(@day)
}

// An item may be on the shelf for as long as either its tag or the design says.
fn Run.kept_until(self, design: Design) -> Int { max(@keep_to(), design.keep_to(@day)) }

fn Run.is_kept(self, design: Design, today: Int) -> Bool { today <= @kept_until(design) }

// A longer period can leave no room for a date that was printed ahead, which then means an old one.
fn Run.numbers_read_as_printed(self, design: Design, today: Int) -> Bool {
  design.layout == @layout
    and design.keep_to(@day) >= @keep_to()
    and @day <= today + days_ahead(design, today)
}

// A place is the same one after it's been renamed, or been given a new mark.
fn Run.is_for(self, place: Place, day: Int) -> Bool {
  @day == day and (@mark == place.mark or is_same_name(@name, place.name))
}

// Whether its tags have this place's mark and name, however that's spelled.
fn Run.shows(self, place: Place) -> Bool { @mark == place.mark and is_same_name(@name, place.name) }

// Whether the run's tags are for this place and day, and would bring no warning even if no change
// had been kept.
fn Run.counts_for(self, design: Design, today: Int, place: Place, day: Int) -> Bool {
  @day == day and @shows(place) and @numbers_read_as_printed(design, today)
}

// Whether the run printed a tag for this item. If its place has been renamed, the code tells.
fn Run.has_item(self, design: Design, item: Tag) -> Bool {
  place = design.places[item.place]
  @day == item.day
    and @first <= item.serial <= @last
    and ((@mark == place.mark and @layout == design.layout) or is_same_name(@name, place.name))
}

// Reads the code as the run's own layout would. Returns none if the run has no tag with it.
fn Run.serial_in(self, code: [u8]) -> Int? {
  numbers = @layout.parse(code) catch _ { return none }
  is_ours = numbers.place == mark_number(@layout, @mark)
    and numbers.stamp == @layout.dating.stamp(@layout.alphabet.size(), @day)
    and 1 <= numbers.serial <= @last
  if is_ours { numbers.serial } else { none }
}

// A tag on the shelf, by what it shows, which the desk refuses or takes for something else.
pub data MisreadTag { code: List<u8>, name: Text, day: DayNumber, serial: Int }
