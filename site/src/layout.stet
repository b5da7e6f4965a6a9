// How three numbers become the characters of a code, and how they're read back.
import json { Json }
import ./alphabet { Alphabet, is_code_character }
import ./checksum { Checksum, Method, check_is_unique, slip_fails, swap_fails, swapped }
import ./dating { Dating }
import ./digits { Radix, Width, digits_are_unique, digits_of, number_from, room }

pub table Part | title: Str {
  place        | "Place"
  date         | "Date"
  serial       | "Serial"
}

pub Part is Json

pub type PartOrder = List<Part>
  where it.size == 3 and it[0] != it[1] and it[0] != it[2] and it[1] != it[2]

pub type PlaceWidth = Int where 1 <= it <= 2
pub type SerialWidth = Int where 1 <= it <= 4

pub data Layout {
  alphabet: Alphabet,
  part_order: PartOrder,
  place_width: PlaceWidth,
  dating: Dating,
  serial_width: SerialWidth,
  check: Method?,
}

// Elsewhere an order is for several days' tags, but this field has always been saved by that name.
pub Layout is Json { part_order as "order" }

// The number that each part holds.
pub data Numbers { place: Int, stamp: Int, serial: Int }

// Why some characters aren't a code at all.
pub type Fault = stray_character | wrong_length(Int) | failed_check | garbled_date

pub fn Layout.width(self, part: Part) -> Width {
  match part {
    :place => @place_width
    :date => @dating.width()
    :serial => @serial_width
  }
}

fn Layout.radix(self, part: Part) -> Radix {
  claim result <= @alphabet.size()

  if part == :date { @dating.radix(@alphabet.size()) } else { @alphabet.size() }
}

// How many different numbers a part can hold.
pub fn Layout.room_in(self, part: Part) -> Int { room(@radix(part), @width(part)) }

pub fn Layout.start(self, part: Part) -> Int {
  if part == @part_order[0] { return 0 }
  if part == @part_order[1] {
    @width(@part_order[0])
  } else {
    @width(@part_order[0]) + @width(@part_order[1])
  }
}

pub fn Layout.payload_length(self) -> Int { @place_width + @dating.width() + @serial_width }

pub fn Layout.length(self) -> Int {
  @payload_length() + (if @check is none { 0 } else { 1 })
}

// Returns none for the check character.
pub fn Layout.part_at(self, position: Int) -> Part? {
  @part_order.first_where(part => @start(part) <= position < @start(part) + @width(part))
}

pub fn Layout.checksum(self) -> Checksum? {
  Checksum { method: try @check, radix: @alphabet.size() }
}

fn Numbers.of_part(self, part: Part) -> Int {
  match part {
    :place => @place
    :date => @stamp
    :serial => @serial
  }
}

pub fn Layout.holds(self, numbers: Numbers) -> Bool {
  0 <= numbers.place < @room_in(:place)
    and 0 <= numbers.stamp < @room_in(:date)
    and 0 <= numbers.serial < @room_in(:serial)
}

fn Layout.digits(self, numbers: Numbers, part: Part) -> List<Int> {
  require @holds(numbers)

  digits_of(numbers.of_part(part), @radix(part), @width(part))
}

fn Layout.number_in(self, word: [Int], part: Part) -> Int? {
  require word.size >= @payload_length()
  claim never panics except ["deep recursion"]

  number_from(word[@start(part)..@start(part) + @width(part)], @radix(part))
}

// The value of each character of the code.
fn Layout.word(self, numbers: Numbers) -> List<Int> {
  require @holds(numbers)
  claim result.size == @length()
  claim every value in result { 0 <= value < @alphabet.size() }
  claim every part: Part { @number_in(result, part) == numbers.of_part(part) }
  claim if @checksum() is some(checksum) { checksum.passes(result) }

  payload = @digits(numbers, @part_order[0])
    + @digits(numbers, @part_order[1])
    + @digits(numbers, @part_order[2])
  checksum = @checksum() else return payload
  payload + [checksum.check_value(payload)]
}

pub fn Layout.write(self, numbers: Numbers) -> List<u8> {
  require @holds(numbers)
  claim result.size == @length()
  claim every character in result { is_code_character(character) }
  claim @parse(result) == numbers

  @alphabet.spell(@word(numbers))
}

pub fn Layout.parse(self, code: [u8]) -> Numbers {
  // So a character that's dropped or added never gets through.
  claim if succeeds { code.size == @length() }
  claim if succeeds {
    every character in code { is_code_character(character) }
  }

  word = @alphabet.values_of(code) else fail Fault.stray_character
  if word.size != @length() { fail Fault.wrong_length(word.size) }
  if @checksum() is some(checksum) and not checksum.passes(word) { fail Fault.failed_check }

  Numbers {
    place: @number_in(word, :place) else fail Fault.stray_character,
    stamp: @number_in(word, :date) else fail Fault.garbled_date,
    serial: @number_in(word, :serial) else fail Fault.stray_character,
  }
}

// There's only one way to write the same three numbers.
pub proof fn code_is_unique(layout: Layout, one: [u8], other: [u8]) {
  require layout.parse(one) returns numbers and layout.parse(other) == numbers
  claim one == other

  if layout.alphabet.values_of(one) is some(word)
      and layout.alphabet.values_of(other) is some(twin) {
    part_is_unique(layout, word, twin, :place)
    part_is_unique(layout, word, twin, :date)
    part_is_unique(layout, word, twin, :serial)
    if layout.checksum() is some(checksum) { check_is_unique(checksum, word, twin) }
  }
}

proof fn part_is_unique(layout: Layout, one: [Int], other: [Int], part: Part) {
  require one.size == other.size == layout.length()
  require layout.number_in(one, part) is some(number) and layout.number_in(other, part) == number
  claim every at in layout.start(part)..layout.start(part) + layout.width(part) {
    one[at] == other[at]
  }

  (start, end) = (layout.start(part), layout.start(part) + layout.width(part))
  digits_are_unique(one[start..end], other[start..end], layout.radix(part))
}

// The page says that every single-character mistake is caught only when this is true.
pub fn Layout.catches_every_slip(self) -> Bool {
  @checksum() is some(checksum) and checksum.catches_every_slip(@length())
}

pub fn Layout.catches_every_swap(self) -> Bool {
  @checksum() is some(checksum) and checksum.catches_every_swap(@length())
}

pub proof fn slip_is_caught(layout: Layout, code: [u8], at: Int, wrong: u8) {
  require layout.catches_every_slip() and layout.parse(code) returns _
  require 0 <= at < code.size and wrong != code[at]
  claim not (layout.parse(code.with_item_at(at, wrong)) returns _)

  if layout.checksum() is some(checksum)
      and layout.alphabet.values_of(code) is some(word)
      and layout.alphabet.values_of(code.with_item_at(at, wrong)) is some(misread) {
    slip_fails(checksum, word, at, misread[at])
  }
}

pub proof fn swap_is_caught(layout: Layout, code: [u8], at: Int) {
  require layout.catches_every_swap() and layout.parse(code) returns _
  require 0 <= at < code.size - 1 and code[at] != code[at + 1]
  claim not (layout.parse(swapped(code, at)) returns _)

  if layout.checksum() is some(checksum)
      and layout.alphabet.values_of(code) is some(word)
      and layout.alphabet.values_of(swapped(code, at)) is some(misread) {
    swap_fails(checksum, word, at)
  }
}
