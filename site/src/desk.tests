import ./design { Design }
import ./helpers { Choices, day, desk_for, lodge }
import ./period { Weekday, model_keep_to }

test "a code is read from its day until the last day that its item is kept" {
  tag = Tag { place: 1, day: day("2026-12-09"), serial: 42 }
  expect desk_for(lodge, "2026-12-09").read("7-1209-42") == :item(tag)
  expect desk_for(lodge, "2027-01-08").read("7 1209 42") == :item(tag)
  expect desk_for(lodge, "2027-01-09").read("7120942") == :not_held
}

test "with a clear-out day, a code is read through that day, and no longer" {
  design = Design { ..lodge, clear_out: :wednesday }
  tag = Tag { place: 1, day: day("2026-12-09"), serial: 42 }
  expect desk_for(design, "2027-01-13").read("7-1209-42") == :item(tag)
  expect desk_for(design, "2027-01-14").read("7-1209-42") == :not_held
}

test "a well-formed code may still name nothing" {
  desk = desk_for(lodge)
  expect desk.read("2-0108-42") == :unknown_place
  expect desk.read("7-0231-42") == :not_held
  expect desk.read("7-0108-00") == :no_serial
  expect desk.read("") == :malformed(:wrong_length(0))
}

test "tags can be printed ahead only as far as the date part has room" {
  expect desk_for(lodge).last_day() == day("2027-01-15")
  expect desk_for(Design { ..lodge, keep_days: 362 }).last_day() == day("2027-01-10")
  expect desk_for(Design { ..lodge, keep_days: 364 }).last_day() == day("2027-01-08")
}

test "the room to print ahead is least on the clear-out day, and grows once its items have gone" {
  design = Design { ..lodge, keep_days: 358, clear_out: :wednesday }
  expect desk_for(design, "2027-01-12").last_day() == day("2027-01-13")
  expect desk_for(design, "2027-01-13").last_day() == day("2027-01-13")
  expect desk_for(design, "2027-01-14").last_day() == day("2027-01-20")
}

test "the dates in use are those still kept, and those ahead that share a code with none" {
  var design = Design { ..lodge, keep_days: each(1..=3), clear_out: each(Weekday.all) }
  design.layout.dating = :count(1)
  start = day("2027-01-08")
  for today in start..start + 7 {
    desk = Desk(Scheme.accept(design) else panic("refused"), today)
    var stamps = Set<Int>()
    for found in today - 20..today + 20 {
      is_kept = today <= model_keep_to(design, found)
      is_new = is_kept and stamps.add(design.stamp(found))
      expect desk.covers(found) == (is_kept and (found <= today or (found <= today + 7 and is_new)))
    }
  }
}

// The proofs say nothing about a call that panics, so this runs the code on any layout.
test "any layout's codes read back" (choices: Choices, today: Today, age: u8, serial: u16) {
  layout = choices.layout()
  var design = Design { ..lodge, layout, keep_days: 9 }
  design.places.truncate(1)
  design.places[0].busiest_week = [0; 7]
  design.places[0].mark = layout.alphabet.characters[1..1 + layout.place_width]
  desk = Desk(Scheme.accept(design) else panic("refused"), today)
  tag = Tag { place: 0, day: today - age % 10, serial: Int(serial) % design.serials_a_day() + 1 }
  expect desk.read(design.code(tag) else "") == :item(tag)
}
