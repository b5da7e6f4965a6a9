// What several files of tests share.
import time { Date, DayNumber }
import ./alphabet { Preset }
import ./layout { Layout }

pub fn day(text: Str) -> DayNumber { (Date.parse(text) else panic("not a date")).day_number() }

// Its codes can be worked out at a glance.
pub const plain = Layout {
  alphabet: Preset.digits.alphabet(),
  order: [:place, :date, :serial],
  place_width: 1,
  dating: :month_and_day,
  serial_width: 2,
  check: none,
}
