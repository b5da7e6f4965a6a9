import ./helpers { day, desk_for, lodge }

test "a batch may use the day's last serial, and no more" {
  desk = desk_for(lodge)
  batch = Batch { place: 1, day: desk.today, first: 97, count: 3 }
  expect batch.tags(desk).map(tag => lodge.code(tag) else "")
    == ["7-0108-97", "7-0108-98", "7-0108-99"]
  expect Batch { ..batch, count: 4 }.tags(desk) fails :too_few_serials(3)
  expect Batch { ..batch, first: 500 }.tags(desk) fails :too_few_serials(0)
  expect Batch { ..batch, first: 0 }.tags(desk) fails :bad_first
  expect Batch { ..batch, count: 0 }.tags(desk) fails :bad_count
  expect Batch { ..batch, day: day("2027-01-16") }.tags(desk) fails :day_out_of_use
}
