import time { Date }
import zone
import ./design { Design }
import ./helpers { day, lodge }

// The "Keep to" date, found a day at a time by the calendar. The other slow models use it too.
pub fn model_keep_to(design: Design, found: Int) -> Int {
  var last = found + design.keep_days
  weekday = design.clear_out else return last
  while zone.format("%A", Date.from_day_number(last).start_of_day()) != weekday.title { last += 1 }

  last
}

test "an item is kept through the first clear-out day on or after its days are up" {
  found = day("2027-03-01")
  expect Period { days: 90, clear_out: none }.keep_to(found) == day("2027-05-30")
  expect Weekday.all.map(weekday => Period { days: 90, clear_out: weekday }.keep_to(found))
    == ["05-31", "06-01", "06-02", "06-03", "06-04", "06-05", "05-30"].map(
      it => Int(day("2027-{it}"))
    )
}

test "a period agrees with the calendar, before 1970 too" (clear_out: Weekday?, days: u8) {
  design = Design { ..lodge, keep_days: Int(days) + 1, clear_out }
  period = design.period()
  start = day(each("1969-12-25", "2028-02-24", "9899-12-27"))
  var stays = List<Int>()
  for today in start..start + 14 {
    expect period.keep_to(today) == model_keep_to(design, today)
    oldest = today - period.oldest_age(today)
    expect model_keep_to(design, oldest - 1) < today
    expect today <= model_keep_to(design, oldest)
    stays.push(period.keep_to(today) - today)
  }

  expect stays.max() == period.longest()
}
