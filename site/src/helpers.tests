// What several files of tests share.
import time { Date, DayNumber }

pub fn day(text: Str) -> DayNumber { (Date.parse(text) else panic("not a date")).day_number() }
