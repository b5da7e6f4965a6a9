// Numbers written with a fixed count of digits, in any radix. Each part of a code is one of these.

pub type Radix = Int where 10 <= it <= 36
pub type Width = Int where 0 <= it <= 4

// How many different numbers fit in `width` digits.
pub fn room(radix: Radix, width: Width) -> Int {
  claim 1 <= result <= 36 * 36 * 36 * 36

  match width {
    0 => 1
    1 => radix
    2 => radix * radix
    3 => radix * radix * radix
    else => radix * radix * radix * radix
  }
}

// The most significant digit comes first, and zeros pad the front.
pub fn digits_of(number: Int, radix: Radix, width: Width) -> List<Int> {
  require 0 <= number < room(radix, width)
  decreases width
  claim result.size == width
  claim every digit in result { 0 <= digit < radix }
  claim number_from(result, radix) == number

  if width == 0 { return [] }
  digits_of(number / radix, radix, width - 1) + [number % radix]
}

// Returns none if a digit is too large for the radix.
pub fn number_from(digits: [Int], radix: Radix) -> Int? {
  require digits.size <= 4
  claim if result is some(number) { 0 <= number < room(radix, digits.size) }

  last = digits.last() else return 0
  if not (0 <= last < radix) { return none }
  (try number_from(digits[..digits.size - 1], radix)) * radix + last
}

pub proof fn digits_are_unique(one: [Int], other: [Int], radix: Radix) {
  require one.size == other.size <= 4
  require number_from(one, radix) is some(number) and number_from(other, radix) == number
  claim one == other

  if one.size > 0 {
    digits_are_unique(one[..one.size - 1], other[..one.size - 1], radix)
  }
}
