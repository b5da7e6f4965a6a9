// The date part of a code. A day is written as a number called its stamp, and every style of
// stamp comes round again sooner or later.
import json { Json }
import time { Date, DayNumber }
import ./digits { Radix, Width, room }

// A running count starts from 1 January 2000.
const first_counted_day = 10_957

pub type CountWidth = Int where 1 <= it <= 4
pub type Dating = count(CountWidth) | day_of_month | day_of_year | month_and_day
pub Dating is Json

pub const datings: List<Dating> = [
  :count(1), :count(2), :count(3), :count(4), :day_of_month, :day_of_year, :month_and_day,
]

pub fn Dating.title(self) -> Text {
  match self {
    :count(width) => "Day count, {width.with_noun("character", "characters")}"
    :day_of_month => "Day of the month, DD"
    :day_of_year => "Day of the year, DDD"
    :month_and_day => "Month and day, MMDD"
  }
}

// Calendar dates are in decimal, so that people can read them.
pub fn Dating.radix(self, alphabet_size: Radix) -> Radix {
  if self is :count(_) { alphabet_size } else { 10 }
}

pub fn Dating.width(self) -> Width {
  match self {
    :count(width) => width
    :day_of_month => 2
    :day_of_year => 3
    :month_and_day => 4
  }
}

pub fn Dating.stamp(self, alphabet_size: Radix, day: DayNumber) -> Int {
  claim 0 <= result < room(@radix(alphabet_size), @width())

  date = Date.from_day_number(day)
  match self {
    :count(width) => (day - first_counted_day).floor_mod(room(alphabet_size, width))
    :day_of_month => date.day
    :day_of_year => date.day_of_year()
    :month_and_day => Int(date.month) * 100 + date.day
  }
}

// The fewest days that there can be between two dates with the same stamp.
pub fn Dating.cycle(self, alphabet_size: Radix) -> Int {
  match self {
    :count(width) => room(alphabet_size, width)
    :day_of_month => 28
    :day_of_year | :month_and_day => 365
  }
}

pub proof fn stamps_differ(
  dating: Dating,
  alphabet_size: Radix,
  early: DayNumber,
  late: DayNumber,
) {
  require 0 < late - early < dating.cycle(alphabet_size)
  claim dating.stamp(alphabet_size, early) != dating.stamp(alphabet_size, late)
}

// The next date that has the same stamp as `day`, unless that's after the year 9999.
pub fn Dating.next_repeat(self, alphabet_size: Radix, day: DayNumber) -> DayNumber? {
  claim if result is some(repeat) {
    repeat > day and @stamp(alphabet_size, repeat) == @stamp(alphabet_size, day)
  }

  claim every other: DayNumber {
    if other > day and @stamp(alphabet_size, other) == @stamp(alphabet_size, day) {
      result is some(repeat) and repeat <= other
    }
  }

  prove every other: DayNumber {
    if day < other < day + @cycle(alphabet_size) {
      @stamp(alphabet_size, other) != @stamp(alphabet_size, day)
    }
  } by {
    stamps_differ(self, alphabet_size, day, other)
  }

  stamp = @stamp(alphabet_size, day)
  var later = try DayNumber.of(day + @cycle(alphabet_size))
  while @stamp(alphabet_size, later) != stamp { later = try DayNumber.of(later + 1) }

  later
}
