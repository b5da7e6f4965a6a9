// All that the supervisor chooses. A design may be unsound, and scheme.stet decides that.
import json { Json }
import time { Date, DayNumber }
import ./digits { number_from }
import ./grouping { Grouping, Separator, bare }
import ./labels { Label }
import ./layout { Layout, Numbers }
import ./naming { NameKey }
import ./period { KeepDays, Period, Weekday }

pub type ItemCount = Int where 0 <= it <= 99_999, "Enter a whole number from 0 to 99,999."

// A figure for each Weekday, from Monday.
pub type Week = List<ItemCount> where it.size == 7

// `mark` stands for the place in a code. It's kept with the place, and isn't worked out from the
// place's position, so that removing one place doesn't change the others' codes. `id` is only there
// to be saved, so compare places by `identity()`.
pub data Place {
  name: Text,
  mark: Text,
  busiest_week: Week,
  is_mark_typed: Bool = false,
  id: Text? = none,
}

pub Place is Json

// An item is kept on the day that it's found, for `keep_days` more, and then through `clear_out`,
// which is none for "Every day". Those two are its `period()`, and are two fields only because
// they're saved that way.
pub data Design {
  resort: Text,
  keep_days: KeepDays,
  clear_out: Weekday? = none,
  places: List<Place>,
  layout: Layout,
  grouping: Grouping,
  separator: Separator,
  label: Label,
}

pub Design is Json

// What a code stands for. `place` is a position in the design's places, and each place's serials
// start from 1 every day.
pub data Tag { place: Int, day: DayNumber, serial: Int }

// For a sentence, use `naming.mention`.
pub fn Place.title(self) -> Text { naming.title(@name) }

// What tells a renamed place from a new one. A place that's added gets a random id. One from the
// example or an earlier version has none, so it goes by the first name that it had.
//
// Both are saved as the plain text of `Place.id`, which doesn't say which it holds. So both are
// keyed as a first name has to be. A random id is in small letters, and is its own key.
pub type Identity { key: NameKey }

pub fn Place.identity(self) -> Identity { Identity { key: NameKey(@id else @name) } }

// Setting `name` directly could give the place another identity.
pub fn Place.rename(edit self, name: Str) {
  if @id is none { @id = @name }
  @name = name
}

// Returns none unless the mark has the right length, and is written in the alphabet.
pub fn mark_number(layout: Layout, mark: Str) -> Int? {
  claim if result is some(number) { 0 <= number < layout.room_in(:place) }

  if mark.size != layout.place_width { return none }
  number_from(try layout.alphabet.values_of(mark), layout.alphabet.size())
}

pub fn Design.place_number(self, place: Int) -> Int? {
  mark_number(@layout, (try @places.get(place)).mark)
}

pub fn Design.period(self) -> Period { Period { days: @keep_days, clear_out: @clear_out } }

// The "Keep to" date of an item that's found on `day`.
pub fn Design.keep_to(self, day: DayNumber) -> Int { @period().keep_to(day) }

pub fn Design.serials_a_day(self) -> Int { @layout.room_in(:serial) - 1 }

pub fn Design.cycle(self) -> Int { @layout.dating.cycle(@layout.alphabet.size()) }

pub fn Design.stamp(self, day: DayNumber) -> Int {
  @layout.dating.stamp(@layout.alphabet.size(), day)
}

// The code as it's printed. Returns none if the place has no usable mark, or the serial won't fit.
pub fn Design.code(self, tag: Tag) -> Text? {
  claim never panics except ["deep recursion"]
  claim terminates
  claim (result is not none)
    == (@place_number(tag.place) is not none and 1 <= tag.serial <= @serials_a_day())
  claim if result is some(code) and @place_number(tag.place) is some(place) {
    @layout.parse(bare(code)) == Numbers { place, stamp: @stamp(tag.day), serial: tag.serial }
  }

  place = try @place_number(tag.place)
  if not (1 <= tag.serial <= @serials_a_day()) { return none }
  numbers = Numbers { place, stamp: @stamp(tag.day), serial: tag.serial }
  @grouped(@layout.write(numbers))
}

// What a tag shows. A tag with no code has a question mark for each character.
pub fn Design.shown_code(self, tag: Tag) -> Text {
  claim if @code(tag) is some(code) { result == code }

  @code(tag) else @grouped("?".repeat(@layout.length()))
}

pub fn Design.grouped(self, code: [u8]) -> Text { @grouping.apply(@layout, @separator, code) }

// A "Keep to" date is the day that the days are up, or the calendar's first clear-out day from
// then.
pub proof fn kept_until_the_clear_out(design: Design, day: DayNumber) {
  spec days_over = design.keep_to(day) - (day + design.keep_days)

  claim if design.clear_out is none { days_over == 0 } else { 0 <= days_over <= 6 }
  claim if design.clear_out is some(weekday) and DayNumber.of(design.keep_to(day)) is some(last) {
    Date.from_day_number(last).weekday() == Int(weekday) + 1
  }
}
