// How long items are kept: for a number of days, and then until the shelf is next cleared.
import json { Json }
import time { DayNumber }

pub table Weekday | title: Str {
  monday          | "Monday"
  tuesday         | "Tuesday"
  wednesday       | "Wednesday"
  thursday        | "Thursday"
  friday          | "Friday"
  saturday        | "Saturday"
  sunday          | "Sunday"
}

pub Weekday is Json

const most_days = 3650

// A design keeps items for at least a day. Only a run from an old save can have 0, as `Run` says.
pub type PeriodDays = Int where 0 <= it <= most_days
pub type KeepDays = PeriodDays where it >= 1, "Enter a whole number of days from 1 to 3,650."

// `clear_out` is none if the shelf is cleared every day. A design and a run each hold these two as
// fields of their own, since that's how they're saved, and each has `period()` to work with.
pub data Period { days: PeriodDays, clear_out: Weekday? }

// From 0 to 6. Day 0 was a Thursday.
fn Weekday.days_from(self, day: Int) -> Int {
  (Int(self) - Int(Weekday.thursday) - day.floor_mod(7)).floor_mod(7)
}

// The last day on the shelf for an item that's found on `day`.
pub fn Period.keep_to(self, day: DayNumber) -> Int {
  up = day + @days
  weekday = @clear_out else return up
  up + weekday.days_from(up)
}

// The most days that any item stays after the one on which it's found.
pub fn Period.longest(self) -> Int {
  claim every day: DayNumber { @keep_to(day) - day <= result }
  claim any day in 0..7 { @keep_to(day) - day == result }

  if @clear_out is none { @days } else { @days + 6 }
}

// How many days ago the oldest item that's still kept was found.
pub fn Period.oldest_age(self, today: Int) -> Int {
  claim every day: DayNumber { (today - day <= result) == (today <= @keep_to(day)) }

  weekday = @clear_out else return @days
  @longest() - weekday.days_from(today)
}
