// The resort that a first visit shows.
import ./alphabet { Preset }
import ./design { Design, Place }
import ./layout { Layout }

pub const example = Design {
  resort: "Heron Bay Resort",
  keep_days: 90,
  places: [
    Place { name: "Pool", mark: "P", busiest_week: [14, 11, 16, 18, 24, 38, 33] },
    Place { name: "Front desk", mark: "F", busiest_week: [9, 7, 8, 10, 15, 19, 26] },
    Place { name: "Restaurant", mark: "R", busiest_week: [5, 6, 6, 8, 13, 17, 12] },
    Place { name: "Kids' club", mark: "K", busiest_week: [8, 9, 12, 10, 11, 14, 9] },
    Place { name: "Marina", mark: "M", busiest_week: [2, 3, 2, 4, 6, 11, 8] },
    Place { name: "Tennis courts", mark: "T", busiest_week: [1, 0, 2, 2, 3, 6, 4] },
  ],
  layout: Layout {
    alphabet: Preset.crockford.alphabet(),
    part_order: [:place, :date, :serial],
    place_width: 1,
    dating: :count(2),
    serial_width: 2,
    check: :luhn,
  },
  grouping: :by_part,
  separator: :dash,
  label: :standard,
}
