// The log keeps tags in runs. This part has what its other parts need to ask of one.
part of print_log

// The first version saved no period with a run. What's saved can't change, so this stands for it.
const days_not_saved = 0

// The serials from `first` to `last` were printed, at one place on one day, and those below count
// as used too. `keep_days` and `clear_out` are its `period()`, and are two fields only because
// they're saved that way.
pub data Run {
  layout: Layout,
  name: Text,
  mark: Text,
  day: DayNumber,
  last: Int,
  is_given_up: Bool,
  keep_days: PeriodDays = days_not_saved,
  first: Int = 1,
  clear_out: Weekday? = none,
}

Run is Json

// Whether the run stands for a tag that the design `printed_with` made. It doesn't call
// `period()`, so that a slip there can't change both the code and the claims about it.
pub spec fn Run.has(self, printed_with: Design, tag: Tag) -> Bool {
  printed_with.places.get(tag.place) is some(place)
    and @layout == printed_with.layout
    and @keep_days == printed_with.keep_days
    and @clear_out == printed_with.clear_out
    and @name == place.name
    and @mark == place.mark
    and @day == tag.day
    and @first <= tag.serial <= @last
}

// When the proofs say that a tag is on the shelf, they mean through this day. It's the later of the
// date that the tag shows, and the one that the present design would give it.
pub spec fn leaves_shelf_after(tag: Tag, printed_with: Design, design: Design) -> Int {
  max(printed_with.keep_to(tag.day), design.keep_to(tag.day))
}

// Stretches the run over each of the others that it adjoins.
fn Run.joined_with(self, others: [Run]) -> Run {
  claim result == Run { ..self, first: result.first, last: result.last }
  claim result.first <= @first and @last <= result.last
  claim every other in others {
    if @adjoins(other) { result.first <= other.first and other.last <= result.last }
  }

  var first = @first, last = @last
  for other in others {
    if @adjoins(other) {
      (first, last) = (min(first, other.first), max(last, other.last))
    }
  }

  Run { ..self, first, last }
}

// Whether the two differ only in their serials, and leave no gap between them.
fn Run.adjoins(self, other: Run) -> Bool {
  Run { ..other, first: @first, last: @last } == self
    and other.first - 1 <= @last
    and @first - 1 <= other.last
}

// The period that its tags were printed with, and promise, whatever becomes of the design's.
fn Run.period(self) -> Period { Period { days: @keep_days, clear_out: @clear_out } }

// The "Keep to" date that its tags show.
fn Run.keep_to(self) -> Int { @period().keep_to(@day) }

// An item may be on the shelf for as long as either its tag or the design says.
fn Run.last_day_on_shelf(self, design: Design) -> Int { max(@keep_to(), design.keep_to(@day)) }

fn Run.is_on_shelf(self, design: Design, today: Int) -> Bool { today <= @last_day_on_shelf(design) }

// A longer period can leave no room for a date that was printed ahead, which then means an old one.
fn Run.numbers_read_as_printed(self, design: Design, today: Int) -> Bool {
  design.layout == @layout
    and design.keep_to(@day) >= @keep_to()
    and @day <= today + days_ahead(design, today)
}

// A place's name and mark can each change, so how a run is matched to a place depends on what a
// wrong match would cost. These are the four ways.

// To rely on the tags, both have to agree, though the name may be spelled another way.
fn Run.shows_place(self, place: Place) -> Bool {
  @mark == place.mark and is_same_name(@name, place.name)
}

// To leave tags out of an order, their dates and serials also have to read as they were printed.
// "Keep my changes" makes no difference.
fn Run.counts_toward_order(self, design: Design, today: Int, place: Place, day: Int) -> Bool {
  @day == day and @shows_place(place) and @numbers_read_as_printed(design, today)
}

// To hold back serials, either is enough, so that neither a new name nor a new mark frees them.
fn Run.uses_serials_of(self, place: Place, day: Int) -> Bool {
  @day == day and (@mark == place.mark or is_same_name(@name, place.name))
}

// To say what an item's tag shows, the name is enough, and so is the very code. That takes the same
// layout as well as the same mark.
fn Run.has_tag_for(self, design: Design, item: Tag) -> Bool {
  place = design.places[item.place]
  @day == item.day
    and @first <= item.serial <= @last
    and ((@mark == place.mark and @layout == design.layout) or is_same_name(@name, place.name))
}

// Reads the code as the run's own layout would. Returns none if the run has no tag with it.
fn Run.serial_in(self, code: [u8]) -> Int? {
  numbers = @layout.parse(code) catch _ { return none }
  is_ours = numbers.place == mark_number(@layout, @mark)
    and numbers.stamp == @layout.dating.stamp(@layout.alphabet.size(), @day)
    and 1 <= numbers.serial <= @last
  if is_ours { numbers.serial } else { none }
}

// One of a run's tags, by what it shows. `code` has no separators.
pub data RecordedTag { code: List<u8>, name: Text, day: DayNumber, serial: Int }
