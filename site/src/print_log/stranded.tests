import ../helpers { desk_for, friday, lodge }

test "tags are stranded by a change to their codes, for as long as they're kept" {
  log = log_of([spa_batch])
  var design = Design { ..lodge, grouping: :twos, label: :small }
  design.places[0].mark = "2"
  expect not log.has_stranded_tags(design, friday)

  design.places[0].mark = "7"
  design.places[1].mark = "1"
  expect log.has_stranded_tags(design, friday + 30)
  expect not log.has_stranded_tags(design, friday + 31)
}

test "a shorter period strands tags until the day that they say, and a longer one doesn't" {
  log = log_of([spa_batch])
  expect log.has_stranded_tags(Design { ..lodge, keep_days: 29 }, friday)
  expect log.has_stranded_tags(Design { ..lodge, keep_days: 1 }, friday + 30)
  expect not log.has_stranded_tags(Design { ..lodge, keep_days: 1 }, friday + 31)
  expect not log.has_stranded_tags(Design { ..lodge, keep_days: 31 }, friday + 31)
}

test "giving up on tags excuses one design, and only for the tags that it had stranded" {
  var log = log_of([spa_batch]), renamed = lodge
  renamed.places[1].name = "Sauna"
  log.give_up_stranded_tags(renamed, friday)
  var later = Design { ..renamed, label: :small }
  later.places[0].name = "Lido"
  expect not log.has_stranded_tags(later, friday)
  later.places[1].mark = "8"
  expect log.has_stranded_tags(later, friday)

  log.record(lodge, Batch { ..spa_batch, first: 22 }, friday)
  expect log.has_stranded_tags(renamed, friday)
}

test "a longer period strands tags that were printed ahead, if their date is now an old item's" {
  log = log_of([Batch { ..spa_batch, day: friday + 7 }])
  expect not log.has_stranded_tags(Design { ..lodge, keep_days: 357 }, friday)
  expect log.has_stranded_tags(Design { ..lodge, keep_days: 358 }, friday)
  expect not log.has_stranded_tags(Design { ..lodge, keep_days: 358 }, friday + 1)
}

test "tags are stranded, and stop counting, just if their items would go sooner than they say" {
  log = weekly_log()
  periods: List<(Int, Weekday?, Bool)> = [
    (30, :thursday, false), (30, :saturday, false), (30, :sunday, true), (30, :tuesday, true),
    (27, :wednesday, false), (26, :wednesday, true), (33, none, false), (32, none, true),
  ]
  for (keep_days, clear_out, is_sooner) in periods {
    design = Design { ..lodge, keep_days, clear_out }
    expect log.has_stranded_tags(design, friday) == is_sooner
    expect log.printed_count(desk_for(design), design.places[1], friday)
      == (if is_sooner { 0 } else { 21 })
  }
}

test "giving up on tags doesn't excuse a later change of clear-out day" {
  var log = weekly_log()
  log.give_up_stranded_tags(lodge, friday)
  expect not log.has_stranded_tags(lodge, friday)
  expect log.has_stranded_tags(Design { ..lodge, clear_out: :monday }, friday)
}

test "a clear-out day strands tags that were printed ahead, if their date is now an old item's" {
  var log = PrintLog(), design = Design { ..lodge, keep_days: 357 }
  log.record(design, Batch { ..spa_batch, day: friday + 7 }, friday)
  design.clear_out = :saturday
  expect log.has_stranded_tags(design, friday + 1)
  expect not log.has_stranded_tags(design, friday + 2)
}
