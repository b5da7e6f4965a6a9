import ../changes { Change, cramped }
import ../helpers { friday, lodge }
import ../period { model_keep_to }
import ../scheme { Scheme }

test "a new tag can repeat one that was printed with its parts in another order" {
  var design = lodge, log = PrintLog()
  design.layout.dating = :day_of_month
  design.keep_days = 20
  log.record(design, spa_batch, friday)
  design.layout.part_order = [:place, :serial, :date]
  log.give_up_stranded_tags(design, friday)
  desk = Desk(Scheme.accept(design) else panic("refused"), friday)

  // The eighth item of 9 January is now 7-08-09, which was the ninth of 8 January.
  batch = Batch { ..spa_batch, day: friday + 1 }
  names_that_tag = log.tags_to_print(desk, batch).is_empty() catch RepeatedCode(repeat) {
    repeat.older == RecordedTag { code: bare("7-08-09"), name: "Spa", day: friday, serial: 9 }
  }

  expect names_that_tag
  expect log.tags_to_print(desk, Batch { ..batch, first: 9, count: 13 }).size == 13
  expect log.next_clear_serial(desk, batch) == 9
}

data Request { change: Change, is_spa: Bool, age: u8, first: u8, count: u8 }

// A tag as it was on paper, or as it would have been if its serial hadn't been skipped.
data Paper { code: Text, item: Text, day: Int, keep_to: Int, is_skipped: Bool }

fn paper(design: Design, tag: Tag, is_skipped: Bool = false) -> Paper {
  Paper {
    code: bare(design.shown_code(tag)).utf8_lossy(),
    item: "{design.places[tag.place].name.trim().lower_ascii()} {tag.day} {tag.serial}",
    day: tag.day,
    keep_to: model_keep_to(design, tag.day),
    is_skipped,
  }
}

// A skipped serial counts as used, but not against a tag that's replacing itself.
fn is_allowed(shelf: [Paper], design: Design, batch: Batch) -> Bool {
  List.filled_by(batch.count, at => batch.first + at).all(serial => {
    fresh = paper(design, Tag { place: batch.place, day: batch.day, serial })
    same_code = shelf.filter(it => it.code == fresh.code)
    printed = same_code.filter(it => not it.is_skipped)
    (if printed.is_empty() { same_code } else { printed }).all(it => it.item == fresh.item)
  })
}

// Some clashes take several changes that seldom come together, so each run tries many shelves.
test "a sheet is refused just when one of its codes is another item's" (
  shelves: [List<Request>; 8],
) {
  for requests in shelves { compare_sheets(requests) }
}

fn compare_sheets(requests: [Request]) {
  var log = PrintLog(), shelf = List<Paper>(), design = cramped(9), today: Int = friday
  for request in requests {
    request.change.apply(edit design, edit today)
    log.give_up_stranded_tags(design, today)
    desk = Desk(Scheme.accept(design) else panic("refused"), today)
    place = if request.is_spa { 1 } else { 0 }
    date = if request.age % 2 == 0 { desk.first_day() } else { desk.last_day() }
    batch = Batch {
      place,
      day: date,
      first: Int(request.first) % 7 + 1,
      count: Int(request.count) % 3 + 1,
    }

    kept = shelf.filter(it => today <= max(it.keep_to, model_keep_to(design, it.day)))
    tags = log.tags_to_print(desk, batch) catch _ { [] }
    expect tags.is_empty() != is_allowed(kept, design, batch)
    last_start = design.serials_a_day() - batch.count + 1
    higher = List.filled_by(last_start - batch.first, at => batch.first + 1 + at)
    expect log.next_clear_serial(desk, batch)
      == higher.first_where(first => is_allowed(kept, design, Batch { ..batch, first }))
    if tags.is_empty() { continue }

    log.record(design, batch, today)
    shelf = kept
    for serial in 1..batch.first + batch.count {
      shelf.push(paper(design, Tag { place, day: date, serial }, is_skipped: serial < batch.first))
    }
  }
}
