import ./alphabet { Preset }
import ./design { Design }
import ./grouping { bare }
import ./helpers { Choices, day, desk_for, lodge }
import ./marks { choose_marks }

fn listed(mistake: Mistake, code: Str) -> Text {
  mistake.misreadings(Preset.digits.alphabet(), code).map(it => it.utf8_lossy()).join(" ")
}

expect listed(:look_alike, "5W8") == "SW8 5W3 5WB"
expect listed(:sound_alike, "M5") == "N5 M9"
expect listed(:slip, "3") == "0 1 2 4 5 6 7 8 9"
expect listed(:swap, "1223") == "2123 1232"
expect listed(:leap, "1213") == "1312"
expect listed(:twins, "155") == "1SS 199"
expect listed(:length, "122") == "22 1122 12 1222"

test "a misreading is caught, names nothing or passes" {
  desk = desk_for(lodge)
  expect outcome(desk, "7O10842") == :caught
  expect outcome(desk, "7080842") == :names_nothing
  expect outcome(desk, "1010842") == :passes(Tag { place: 0, day: day("2027-01-08"), serial: 42 })
}

test "what's said to be always caught is caught" (choices: Choices, age: u8, serial: u16) {
  var design = Design { ..lodge, layout: choices.layout(), keep_days: 9 }
  design.places[0].busiest_week = [0; 7]
  choose_marks(edit design)
  desk = desk_for(design)
  tag = Tag {
    place: 1,
    day: desk.today - age % 10,
    serial: Int(serial) % design.serials_a_day() + 1,
  }

  code = bare(design.code(tag) else "")
  for mistake in Mistake.all {
    is_promised = mistake.is_always_caught(design.layout)
    for misreading in mistake.misreadings(design.layout.alphabet, code) {
      expect outcome(desk, misreading) != :passes(tag)
      if is_promised { expect outcome(desk, misreading) == :caught }
    }
  }
}
