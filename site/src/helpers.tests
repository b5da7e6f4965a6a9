// What several files of tests share.
import time { Date, DayNumber }
import ./alphabet { Preset }
import ./design { Design, Place }
import ./layout { Layout }

pub fn day(text: Str) -> DayNumber { (Date.parse(text) else panic("not a date")).day_number() }

// Its codes can be worked out at a glance.
pub const plain = Layout {
  alphabet: Preset.digits.alphabet(),
  order: [:place, :date, :serial],
  place_width: 1,
  dating: :month_and_day,
  serial_width: 2,
  check: none,
}

pub const lodge = Design {
  resort: "Lodge",
  keep_days: 30,
  places: [
    Place { name: "Pool", mark: "1", busiest_week: [1, 2, 3, 4, 5, 99, 7] },
    Place { name: "Spa", mark: "7", busiest_week: [0, 0, 0, 0, 9, 0, 0] },
  ],
  layout: plain,
  grouping: :by_part,
  separator: :dash,
}
