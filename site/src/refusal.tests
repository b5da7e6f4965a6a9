import ./helpers { Choices, lodge }
import ./period { KeepDays, Weekday }

test "the reasons name the place that's at fault" {
  var design = lodge
  design.places[1].mark = "1"
  design.places[0].busiest_week[2] = 101
  design.places[1].busiest_week[6] = 130
  expect refusals(design) == [
    Refusal {
      reason: "Spa would have no code for 31 items on Sunday.",
      remedy: :lengthen_serial(3),
    },
    Refusal { reason: "Pool and Spa have the same mark.", remedy: :choose_marks },
  ]
}

test "a load that no serial could carry has no remedy" {
  var design = lodge
  design.places[0].busiest_week[0] = 10_000
  expect refusals(design).map(refusal => refusal.remedy is none) == [true]
}

test "the date part that's offered lasts until the clear-out" {
  var design = Design { ..lodge, keep_days: 94, clear_out: :monday }
  design.layout.dating = :day_of_month
  expect refusals(design).map(refusal => refusal.remedy) == [some(Remedy.count_days(3))]
}

test "taking the remedies gets a design accepted" (
  choices: Choices,
  keep_days: KeepDays,
  clear_out: Weekday?,
  extra: u8,
) {
  var design = Design { ..lodge, layout: choices.layout(), keep_days, clear_out }
  for number in 0..extra % 40 { marks.add_place(edit design, "Villa {number}", "{number}") }
  for refusal in refusals(design) {
    (refusal.remedy else panic("no remedy")).apply(edit design, [], "new")
  }

  expect problems(design).is_empty()
}

test "each shared name is told once, and hides no other problem" {
  var design = lodge
  for at, name in ["POOL", "", "pool ", " ", "spa", "Gym"] {
    marks.add_place(edit design, name, "{at}")
  }

  design.places[7].busiest_week[0] = 10_000
  expect refusals(design).map(refusal => refusal.reason) == [
    "Gym would have no code for 9,901 items on Monday.",
    "More than one place is named “Pool”.",
    "More than one place has no name.",
    "More than one place is named “Spa”.",
  ]
}
