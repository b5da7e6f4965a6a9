// The lost property desk on one day: it says which item a code stands for.
import time { DayNumber }
import ./checksum { swapped }
import ./dating { stamps_differ }
import ./design { Design, Tag }
import ./grouping { bare, bytes_are_characters, spelling }
import ./layout { Fault, Layout, Numbers, code_is_unique, slip_is_caught, swap_is_caught }
import ./scheme { Scheme }

const most_days_ahead = 7

// From 1970 to beyond the year 9900, which leaves room for the dates on either side.
pub type Today = Int where 0 <= it <= 2_900_000

pub type Reading = item(Tag) | malformed(Fault) | unknown_place | not_held | no_serial

// `stamps` has the stamp of each day whose tags are in use, from the oldest item that's still kept
// to the last day that tags can be printed for. They all fall within one cycle of the date part.
pub type Desk { pub readonly scheme: Scheme, pub readonly today: Today, stamps: List<Int> }
  claim @scheme.design.period().oldest_age(@today) < @stamps.size <= @scheme.design.cycle()
  claim @stamps.size
    == @scheme.design.period().oldest_age(@today) + 1 + days_ahead(@scheme.design, @today)
  claim every at, stamp in @stamps {
    stamp == @scheme.design.stamp(@today - @scheme.design.period().oldest_age(@today) + at)
  }

pub fn Desk.new(scheme: Scheme, today: Today) -> Desk {
  claim result.scheme == scheme and result.today == today

  design = scheme.design
  age = design.period().oldest_age(today)
  day_count = age + 1 + days_ahead(design, today)
  stamps = List.filled_by(day_count, at => design.stamp(today - age + at))
  Desk { scheme, today, stamps }
}

pub fn Desk.first_day(self) -> DayNumber { @today - @scheme.design.period().oldest_age(@today) }

// Tags can be printed up to a week ahead, as long as that doesn't reuse the date of a kept item.
pub fn days_ahead(design: Design, today: Int) -> Int {
  claim 0 <= result <= most_days_ahead

  (design.cycle() - design.period().oldest_age(today) - 1).clamp(0, most_days_ahead)
}

pub fn Desk.last_day(self) -> DayNumber {
  claim result >= @today

  @first_day() + @stamps.size - 1
}

pub fn Desk.covers(self, day: Int) -> Bool {
  // Of the days that have come, it covers just those whose items haven't passed their "Keep to"
  // date.
  claim if day <= @today {
    result == (DayNumber.of(day) is some(found) and @today <= @scheme.design.keep_to(found))
  }

  @first_day() <= day <= @last_day()
}

// What the box for testing codes says of whatever is typed in it.
pub fn Desk.read(self, typed: Str) -> Reading {
  claim never panics except ["deep recursion"]
  claim terminates

  @read_bare(bare(typed))
}

pub fn Desk.read_bare(self, code: [u8]) -> Reading {
  // The desk never names an item that the scheme couldn't have a tag for today.
  claim if result is :item(tag) { @covers(tag.day) and @scheme.design.code(tag) is not none }

  numbers = @scheme.design.layout.parse(code) catch fault { return :malformed(fault) }
  place = @place_with(numbers.place) else return :unknown_place
  day = @day_with(numbers.stamp) else return :not_held
  if numbers.serial == 0 { return :no_serial }
  :item(Tag { place, day, serial: numbers.serial })
}

fn Desk.place_with(self, number: Int) -> Int? {
  claim if result is some(at) { 0 <= at < @scheme.design.places.size }
  claim every at in 0..@scheme.design.places.size {
    (result == at) == (@scheme.design.place_number(at) == number)
  }

  for at in 0..@scheme.design.places.size {
    if @scheme.design.place_number(at) == number { return at }
  }

  none
}

fn Desk.day_with(self, stamp: Int) -> DayNumber? {
  claim if result is some(day) { @covers(day) and @scheme.design.stamp(day) == stamp }

  @first_day() + (try @stamps.find(stamp))
}

// On any day that an item is kept, its code gives back exactly its place, date and serial.
pub proof fn code_reads_back(desk: Desk, tag: Tag) {
  require desk.covers(tag.day)
  claim if desk.scheme.design.code(tag) is some(code) { desk.read(code) == :item(tag) }

  if desk.scheme.design.code(tag) is some(code) { numbers_read_back(desk, tag, bare(code)) }
}

// The same goes for a code that another design made, if it holds the same numbers.
pub proof fn numbers_read_back(desk: Desk, tag: Tag, code: [u8]) {
  spec design = desk.scheme.design

  require desk.covers(tag.day) and tag.serial >= 1
  require design.place_number(tag.place) is some(place)
    and design.layout.parse(code)
      == Numbers { place, stamp: design.stamp(tag.day), serial: tag.serial }

  claim desk.read_bare(code) == :item(tag)

  prove desk.stamps[tag.day - desk.first_day()] == design.stamp(tag.day)
  if desk.day_with(design.stamp(tag.day)) is some(day) and day < tag.day {
    stamps_differ(design.layout.dating, design.layout.alphabet.size(), day, tag.day)
  }
}

// That holds however the code is typed, in either case and with any separators or none.
pub proof fn typed_code_reads_back(desk: Desk, tag: Tag, code: Text, typed: Text) {
  require desk.covers(tag.day) and desk.scheme.design.code(tag) == code
  require spelling(typed) == spelling(code)
  claim desk.read(typed) == :item(tag)

  utf8_back(bare(typed), bare(code))
  code_reads_back(desk, tag)
}

// Nobody is told that a code is an item's, unless what they typed is just what that item's tag
// says.
pub proof fn only_its_code_names_an_item(desk: Desk, typed: Text, tag: Tag) {
  require desk.read(typed) == :item(tag)
  claim desk.scheme.design.code(tag) is some(code) and spelling(code) == spelling(typed)

  if desk.scheme.design.code(tag) is some(code) {
    code_is_unique(desk.scheme.design.layout, bare(typed), bare(code))
  }
}

// When the page says that every slip is caught, then whatever is typed in place of whichever
// character of any tag's code, the desk refuses it. `wrong` is any character in Unicode.
pub proof fn slip_is_refused(desk: Desk, code: Text, typed: Text, at: Int, wrong: Int) {
  require desk.scheme.design.layout.catches_every_slip()
  require desk.scheme.design.layout.parse(bare(code)) returns _
  require 0 <= at < spelling(code).size and wrong != spelling(code)[at]
  require spelling(typed) == spelling(code).with_item_at(at, wrong)
  claim desk.read(typed) is :malformed(_)

  layout = desk.scheme.design.layout
  spelled_as_parsed(layout, code)
  if layout.parse(bare(typed)) returns _ {
    spelled_as_parsed(layout, typed)
    slip_is_caught(layout, bare(code), at, bare(typed)[at])
  }
}

pub proof fn swap_is_refused(desk: Desk, code: Text, typed: Text, at: Int) {
  require desk.scheme.design.layout.catches_every_swap()
  require desk.scheme.design.layout.parse(bare(code)) returns _
  require 0 <= at < spelling(code).size - 1 and spelling(code)[at] != spelling(code)[at + 1]
  require spelling(typed) == swapped(spelling(code), at)
  claim desk.read(typed) is :malformed(_)

  layout = desk.scheme.design.layout
  spelled_as_parsed(layout, code)
  if layout.parse(bare(typed)) returns _ {
    spelled_as_parsed(layout, typed)
    swap_is_caught(layout, bare(code), at)
  }
}

pub proof fn wrong_length_is_refused(desk: Desk, typed: Text) {
  require spelling(typed).size != desk.scheme.design.layout.length()
  claim desk.read(typed) is :malformed(_)

  layout = desk.scheme.design.layout
  if layout.parse(bare(typed)) returns _ { spelled_as_parsed(layout, typed) }
}

// Text that parses has only the alphabet's characters, so its spelling is just its bare bytes.
pub proof fn spelled_as_parsed(layout: Layout, text: Text) {
  require layout.parse(bare(text)) returns _
  claim spelling(text) == bare(text).map(byte => Int(byte))

  bytes_are_characters(bare(text))
}
