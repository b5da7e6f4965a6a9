import ../helpers { desk_for, friday, lodge }

test "a serial that was printed counts once, and one that was skipped doesn't count" {
  var log = log_of([Batch { ..spa_batch, first: 11, count: 5 }, Batch { ..spa_batch, first: 79 }])
  log.record(Design { ..lodge, keep_days: 20 }, Batch { ..spa_batch, first: 14, count: 4 }, friday)
  desk = desk_for(lodge)
  expect log.runs.size == 3 and log.printed_count(desk, lodge.places[1], friday) == 7 + 21
  expect log.printed_count(desk, lodge.places[0], friday) == 0
    and log.printed_count(desk, lodge.places[1], friday + 1) == 0
}

test "tags count just if the scheme has no warning of them, whatever changes were kept" {
  var log = log_of([spa_batch]), design = lodge
  (change, count) = each(
    ("longer", 21),
    ("label", 21),
    ("spelling", 21),
    ("shorter", 0),
    ("check", 0),
    ("name", 0),
    ("mark", 0),
  )
  match change {
    "longer" => design.keep_days = 31
    "label" => design.label = :small
    "shorter" => design.keep_days = 29
    "check" => design.layout.check = :sum
    "spelling" => design.places[1].name = "SPA"
    "name" => design.places[1].name = "Sauna"
    else => design.places[1].mark = "8"
  }

  expect log.has_stranded_tags(design, friday) == (count == 0)
  expect log.printed_count(desk_for(design), design.places[1], friday) == count
  log.give_up_stranded_tags(design, friday)
  expect log.printed_count(desk_for(design), design.places[1], friday) == count
}
