import ./dating { Dating }
import ./design { Place }
import ./helpers { day, lodge }
import ./period { KeepDays, Weekday }

test "a tag's code has its mark, its date and its serial" {
  expect lodge.code(Tag { place: 1, day: day("2027-01-08"), serial: 42 }) == "7-0108-42"
  expect lodge.code(Tag { place: 1, day: day("2027-01-08"), serial: 100 }) is none
  expect lodge.code(Tag { place: 2, day: day("2027-01-08"), serial: 1 }) is none
}

fn keeping(keep_days: KeepDays, dating: Dating, clear_out: Weekday? = none) -> List<Problem> {
  var design = Design { ..lodge, keep_days, clear_out }
  design.layout.dating = dating
  problems(design)
}

test "a code may come round the day after its item has gone, and no sooner" {
  for (dating, cycle) in [(Dating.count(2), 100), (:day_of_month, 28), (:month_and_day, 365)] {
    expect keeping(cycle - 1, dating).is_empty()
    expect keeping(cycle, dating) == [:repeats_too_soon]
  }
}

test "with a clear-out day, the date part has to last for six more days" {
  weekday = each(Weekday.all)
  for (dating, cycle) in [(Dating.count(2), 100), (:day_of_month, 28), (:month_and_day, 365)] {
    expect keeping(cycle - 7, dating, clear_out: weekday).is_empty()
    expect keeping(cycle - 6, dating, clear_out: weekday) == [:repeats_too_soon]
  }
}

test "one item too many on one day is refused" {
  var design = lodge
  expect Scheme.accept(design) is not none
  design.places[0].busiest_week[5] = 100
  expect problems(design) == [:runs_out(0)]
  expect Scheme.accept(design) is none
}

test "each place needs a mark of its own" {
  var design = lodge
  design.places[1].mark = each("", "77", "S", "é")
  expect problems(design) == [:bad_mark(1)]
  design.places[1].mark = "1"
  expect problems(design) == [:shared_mark(0, 1)]
  design.places.clear()
  expect problems(design) == [:no_places]
}

// The names in each row are the same as each other, and differ from those in every other row.
const names: List<List<Text>> = [
  ["Pool", "pool", " POOL  ", "Pool\u{a0}"],
  ["Pool bar"],
  ["Poolbar"],
  ["Café", "CAFÉ"],
  ["Cafe"],
  ["", " "],
]

test "a scheme is accepted just when its places' names all differ" (picks: [(u8, u8); 3]) {
  var design = Design { ..lodge, places: [] }
  for at, (row, spelling) in picks {
    same = names[Int(row) % names.size]
    name = same[Int(spelling) % same.size]
    design.places.push(Place { name, mark: "{at}", busiest_week: [0; 7] })
  }

  rows = Set.of(picks.map(pick => Int(pick.0) % names.size))
  expect (Scheme.accept(design) is not none) == (rows.size == 3)
}
