import ./design { Design, Place }
import ./helpers { day, desk_for, lodge }

// Its shelf holds just 1-0107-01, 1-0108-01 and 1-0108-02, since 8 January 2027 is a Friday.
const kiosk = Design {
  ..lodge,
  keep_days: 1,
  places: [Place { name: "Kiosk", mark: "1", busiest_week: [9, 9, 9, 0, 2, 9, 9] }],
}

test "a small shelf is tried whole, and a large one from end to end" {
  expect spread_of_tags(desk_for(kiosk), 250).map(tag => (tag.day - day("2027-01-08"), tag.serial))
    == [(-1, 1), (0, 1), (0, 2)]

  tags = spread_of_tags(desk_for(lodge), 250)
  expect Set.of(tags).size == 250
  expect tags[0].day == day("2026-12-09") and tags[249].day == day("2027-01-08")
}

test "with no check, slips are counted as they are by hand" {
  slips = run_survey(desk_for(kiosk)).trial_of(:slip)

  // In each code, 17 slips in the serial give another that isn't 00. The dates in use run from 0107
  // to 0115, so two slips in the date's last digit give another, and none in its other digits.
  expect slips.tally == Tally { caught: 0, names_nothing: 3 * (63 - 19), passed: 3 * 19 }
  expect slips.examples.size == 3 and not slips.is_always_caught
}

test "a plain sum stops every slip and no swap" {
  var design = kiosk
  design.layout.check = :sum
  trials = run_survey(desk_for(design)).trials
  expect trials[Int(Mistake.slip)].tally == Tally { caught: 3 * 72 }
  expect trials[Int(Mistake.swap)].tally.caught == 0
  expect trials.filter(it => it.is_always_caught).map(it => it.mistake)
    == [:look_alike, :sound_alike, :slip, :length]
}
