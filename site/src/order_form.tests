import ./example { example }
import ./helpers { desk_for, monday }

fn counts(form: OrderForm, design: Design = example) -> List<Int> {
  form.needs(desk_for(design, today: "2027-03-01")).map(need => need.count)
}

fn only(place: Int) -> OrderForm {
  OrderForm { ticked: Set.of([NameKey(example.places[place].name)]) }
}

fn between(from: Str, to: Str) -> Dates { Dates { from: Date.parse(from), to: Date.parse(to) } }

test "the table has each weekday's share of the busiest week, rounded up, and at least 1" {
  expect counts(OrderForm {}).sum() == 443
  expect counts(only(5)) == [1, 1, 2, 2, 3, 6, 4]
  expect counts(OrderForm { ..only(4), percent: 50 }) == [1, 2, 1, 2, 3, 6, 4]
  expect counts(OrderForm { ..only(0), dates: between("2027-02-27", "2027-03-06") })
    == [38, 33, 14, 11, 16, 18, 24, 38]
}

test "a typed number stays with its place and date, until there's a new percentage" {
  var form = only(4), design = example
  form.type_over(example.places[4], monday + 1, 0)
  form.set_percent(100)
  design.places.reverse()
  form.dates = between("2027-03-02", "2027-03-03")
  expect counts(form, design: design) == [0, 2]
  form.set_percent(300)
  expect counts(form) == [9, 6]
}

test "an order covers one to eight printable dates" {
  desk = desk_for(example, today: "2027-03-01")
  for (from, to, size) in [
    ("2027-03-01", "2027-03-01", 1), ("2027-03-01", "2027-03-08", 8),
    ("2026-12-01", "2026-12-02", 2), ("2027-02-28", "2027-03-08", 0),
    ("2027-03-02", "2027-03-09", 0), ("2026-11-30", "2026-12-02", 0),
    ("2027-03-02", "2027-03-01", 0), ("", "2027-03-01", 0), ("2027-03-01", "", 0),
  ] {
    expect (between(from, to).days(desk)?.size else 0) == size
  }
}

test "the dates start as a week, or stop at the last that can be printed" {
  var design = Design { ..example, keep_days: 24 }
  design.layout.dating = :day_of_month
  desk = desk_for(design, today: "2027-03-01")
  expect OrderForm {}.shown_dates(desk) == between("2027-03-01", "2027-03-04")
}

test "a form with a bad entry asks for nothing" {
  expect counts(OrderForm { percent: each(none, some(0), some(301)) }) fails FormFault.bad_percent
  var form = only(4)
  form.type_over(example.places[4], monday, each(none, some(-1)))
  expect counts(form) fails FormFault.bad_number(4, 20878)
  form.tick(example, example.places[4], false)
  expect counts(form) fails FormFault.none_ticked
}
