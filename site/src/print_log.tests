import ./changes { Change, cramped }
import ./helpers { day, desk_for, friday, lodge, print }
import ./period { model_keep_to }
import ./scheme { Scheme }

const spa_batch = Batch { place: 1, day: friday, first: 1, count: 21 }

fn log_of(batches: [Batch]) -> PrintLog {
  var log = PrintLog {}
  for batch in batches { log.record(lodge, batch, friday) }

  log
}

test "serials are remembered for each place and day, and a reprint doesn't wind them back" {
  log = log_of([spa_batch, Batch { ..spa_batch, first: 22 }, Batch { ..spa_batch, count: 2 }])
  expect log.last_serial(lodge.places[1], friday) == 42 and log.runs.size == 1
  expect log.last_serial(Place { ..lodge.places[1], name: "Sauna" }, friday) == 42
  expect log.last_serial(lodge.places[0], friday) == 0
  expect log.last_serial(lodge.places[1], friday + 1) == 0
}

test "a serial that was printed counts once, and one that was skipped doesn't count" {
  var log = log_of([Batch { ..spa_batch, first: 11, count: 5 }, Batch { ..spa_batch, first: 79 }])
  log.record(Design { ..lodge, keep_days: 20 }, Batch { ..spa_batch, first: 14, count: 4 }, friday)
  desk = desk_for(lodge)
  expect log.runs.size == 3 and log.printed_count(desk, lodge.places[1], friday) == 7 + 21
  expect log.printed_count(desk, lodge.places[0], friday) == 0
    and log.printed_count(desk, lodge.places[1], friday + 1) == 0
}

test "tags count just if the scheme has no warning of them, whatever changes were kept" {
  var log = log_of([spa_batch]), design = lodge
  (change, count) = each(
    ("longer", 21),
    ("label", 21),
    ("spelling", 21),
    ("shorter", 0),
    ("check", 0),
    ("name", 0),
    ("mark", 0),
  )
  match change {
    "longer" => design.keep_days = 31
    "label" => design.label = :small
    "shorter" => design.keep_days = 29
    "check" => design.layout.check = :sum
    "spelling" => design.places[1].name = "SPA"
    "name" => design.places[1].name = "Sauna"
    else => design.places[1].mark = "8"
  }

  expect log.has_stranded_tags(design, friday) == (count == 0)
  expect log.printed_count(desk_for(design), design.places[1], friday) == count
  log.give_up_stranded_tags(design, friday)
  expect log.printed_count(desk_for(design), design.places[1], friday) == count
}

test "tags are stranded by a change to their codes, for as long as they're kept" {
  log = log_of([spa_batch])
  var design = Design { ..lodge, grouping: :twos, label: :small }
  design.places[0].mark = "2"
  expect not log.has_stranded_tags(design, friday)

  design.places[0].mark = "7"
  design.places[1].mark = "1"
  expect log.has_stranded_tags(design, friday + 30)
  expect not log.has_stranded_tags(design, friday + 31)
}

test "a place is tagged while tags with its name and its mark are on the shelf" {
  log = log_of([spa_batch])
  var design = lodge
  design.places[0].mark = "7"
  design.places[1].name = "SPA"
  expect log.tagged_places(design, friday + 30) == [design.places[1]]
  expect log.tagged_places(design, friday + 31).is_empty()
  design.places[1].mark = "1"
  expect log.tagged_places(design, friday).is_empty()
}

test "runs whose items have gone are forgotten, but their serials don't come free" {
  var log = log_of([spa_batch])
  log.record(lodge, Batch { ..spa_batch, day: friday + 31 }, friday + 31)
  expect log.runs.map(run => run.day - friday) == [31]
  expect log.last_serial(lodge.places[1], friday) == 21
  expect log.last_serial(lodge.places[1], friday + 1) == 0
}

test "a shorter period strands tags until the day that they say, and a longer one doesn't" {
  log = log_of([spa_batch])
  expect log.has_stranded_tags(Design { ..lodge, keep_days: 29 }, friday)
  expect log.has_stranded_tags(Design { ..lodge, keep_days: 1 }, friday + 30)
  expect not log.has_stranded_tags(Design { ..lodge, keep_days: 1 }, friday + 31)
  expect not log.has_stranded_tags(Design { ..lodge, keep_days: 31 }, friday + 31)
}

test "runs that were printed with different periods each keep their own when they're saved" {
  var log = log_of([spa_batch])
  log.record(Design { ..lodge, keep_days: 5 }, spa_batch, friday)
  expect PrintLog.from_text(json.encode(log))?.runs.map(run => run.keep_days) == [30, 5]
}

test "giving up on tags excuses one design, and only for the tags that it had stranded" {
  var log = log_of([spa_batch]), renamed = lodge
  renamed.places[1].name = "Sauna"
  log.give_up_stranded_tags(renamed, friday)
  var later = Design { ..renamed, label: :small }
  later.places[0].name = "Lido"
  expect not log.has_stranded_tags(later, friday)
  later.places[1].mark = "8"
  expect log.has_stranded_tags(later, friday)

  log.record(lodge, Batch { ..spa_batch, first: 22 }, friday)
  expect log.has_stranded_tags(renamed, friday)
}

test "a longer period strands tags that were printed ahead, if their date is now an old item's" {
  log = log_of([Batch { ..spa_batch, day: friday + 7 }])
  expect not log.has_stranded_tags(Design { ..lodge, keep_days: 357 }, friday)
  expect log.has_stranded_tags(Design { ..lodge, keep_days: 358 }, friday)
  expect not log.has_stranded_tags(Design { ..lodge, keep_days: 358 }, friday + 1)
}

// Its tags for Friday 8 January say 10 February, and the lodge's own say Sunday 7 February.
const weekly = Design { ..lodge, clear_out: :wednesday }

fn weekly_log() -> PrintLog {
  var log = PrintLog()
  log.record(weekly, spa_batch, friday)
  log
}

test "tags are stranded, and stop counting, just if their items would go sooner than they say" {
  log = weekly_log()
  periods: List<(Int, Weekday?, Bool)> = [
    (30, :thursday, false), (30, :saturday, false), (30, :sunday, true), (30, :tuesday, true),
    (27, :wednesday, false), (26, :wednesday, true), (33, none, false), (32, none, true),
  ]
  for (keep_days, clear_out, is_sooner) in periods {
    design = Design { ..lodge, keep_days, clear_out }
    expect log.has_stranded_tags(design, friday) == is_sooner
    expect log.printed_count(desk_for(design), design.places[1], friday)
      == (if is_sooner { 0 } else { 21 })
  }
}

test "a tag stays on record through its clear-out day, whatever the design's becomes" {
  var log = PrintLog.from_text(json.encode(weekly_log())) else panic("unreadable")
  log.record(lodge, Batch { ..spa_batch, day: friday + 33 }, friday + 33)
  expect log.stranded_tags(lodge, friday + 33)
    == Stranded { places: ["Spa"], last_day: day("2027-02-10") }
  expect not log.has_stranded_tags(lodge, friday + 34)
  log.record(lodge, Batch { ..spa_batch, day: friday + 34 }, friday + 34)
  expect log.runs.map(run => run.day - friday) == [33, 34]
}

test "giving up on tags doesn't excuse a later change of clear-out day" {
  var log = weekly_log()
  log.give_up_stranded_tags(lodge, friday)
  expect not log.has_stranded_tags(lodge, friday)
  expect log.has_stranded_tags(Design { ..lodge, clear_out: :monday }, friday)
}

test "a clear-out day strands tags that were printed ahead, if their date is now an old item's" {
  var log = PrintLog(), design = Design { ..lodge, keep_days: 357 }
  log.record(design, Batch { ..spa_batch, day: friday + 7 }, friday)
  design.clear_out = :saturday
  expect log.has_stranded_tags(design, friday + 1)
  expect not log.has_stranded_tags(design, friday + 2)
}

// A change, and then perhaps the next two tags for a place and date.
data Step { change: Change, print: Print? }
data Print { is_spa: Bool, age: u8 }

data Printed { printer: Design, tag: Tag }

// The proofs leave out a log that panics, or that warns of everything.
test "the log agrees with a list of every tag that was ever printed" (steps: List<Step>) {
  var log = PrintLog(), history = List<Printed>(), design = cramped(3), today: Int = friday

  // Each print takes new serials, and nine would soon run out.
  design.layout.serial_width = 2
  for step in steps {
    // This follows a place by its position. To the log, one that has a new name and a new mark is
    // another place.
    if step.change is not :rename(_) { step.change.apply(edit design, edit today) }
    if step.print is some(print) {
      desk = Desk(Scheme.accept(design) else panic("refused"), today)
      place = if print.is_spa { 1 } else { 0 }
      date = desk.last_day() - Int(print.age) % (desk.last_day() - desk.first_day() + 1)
      first = log.last_serial(design.places[place], date) + 1
      batch = Batch { place, day: date, first, count: 2 }
      expect not log.is_reprint(design, batch)
      for tag in batch.tags(desk) catch :too_few_serials(_) { return } {
        history.push(Printed { printer: design, tag })
      }

      log.record(design, batch, today)
      expect log.is_reprint(design, batch)
    }

    for it in history {
      expect log.last_serial(design.places[it.tag.place], it.tag.day) >= it.tag.serial
    }

    if log.has_stranded_tags(design, today) {
      expect history.any(it => it.printer != design)
    } else {
      scheme = Scheme.accept(design) else panic("refused")
      for it in history {
        for later in today..=model_keep_to(it.printer, it.tag.day) {
          expect Desk(scheme, later).read(it.printer.code(it.tag) else "") == :item(it.tag)
        }
      }
    }
  }
}

test "a tag is misread only if it's on the shelf, and the desk gets it wrong" {
  log = log_of([spa_batch])
  short = Design { ..lodge, keep_days: 5 }
  last_tag = MisreadTag { code: bare("7-0108-21"), name: "Spa", day: friday, serial: 21 }
  for (today, is_misread) in [(5, false), (6, true), (30, true), (31, false)] {
    desk = Desk(Scheme.accept(short) else panic("refused"), friday + today)
    expect (log.misread_tag(desk, [last_tag.code]) == last_tag) == is_misread
    others = ["7-0108-22", "7-0108-00", "1-0108-21", "7-0109-21", "7-0108"].map(it => bare(it))
    expect log.misread_tag(desk, others) is none
  }
}

test "a new tag can repeat one that was printed with its parts in another order" {
  var design = lodge, log = PrintLog()
  design.layout.dating = :day_of_month
  design.keep_days = 20
  log.record(design, spa_batch, friday)
  design.layout.order = [:place, :serial, :date]
  log.give_up_stranded_tags(design, friday)
  desk = Desk(Scheme.accept(design) else panic("refused"), friday)

  // The eighth item of 9 January is now 7-08-09, which was the ninth of 8 January.
  batch = Batch { ..spa_batch, day: friday + 1 }
  names_that_tag = log.tags_to_print(desk, batch).is_empty() catch MisreadTag(found) {
    found == MisreadTag { code: bare("7-08-09"), name: "Spa", day: friday, serial: 9 }
  }

  expect names_that_tag
  expect log.tags_to_print(desk, Batch { ..batch, first: 9, count: 13 }).size == 13
  expect log.next_clear_serial(desk, batch) == 9
}

test "a lost log comes back whole from its copy, and an older copy undoes nothing" {
  var log = log_of([spa_batch]), lost = PrintLog()
  log.record(lodge, Batch { ..spa_batch, day: friday + 31 }, friday + 31)
  older = copy log
  log.give_up_stranded_tags(Design { ..lodge, keep_days: 5 }, friday + 31)
  expect log.forgotten is not none and log.runs[0].is_given_up
  lost.recover(log)
  expect lost == log
  lost.recover(older)
  expect lost == log
}

data Request { change: Change, is_spa: Bool, age: u8, first: u8, count: u8 }

// A tag as it was on paper, or as it would have been if its serial hadn't been skipped.
data Paper { code: Text, item: Text, day: Int, keep_to: Int, is_skipped: Bool }

fn paper(design: Design, tag: Tag, is_skipped: Bool = false) -> Paper {
  Paper {
    code: bare(design.shown_code(tag)).utf8_lossy(),
    item: "{design.places[tag.place].name.trim().lower_ascii()} {tag.day} {tag.serial}",
    day: tag.day,
    keep_to: model_keep_to(design, tag.day),
    is_skipped,
  }
}

// A skipped serial counts as used, but not against a tag that's replacing itself.
fn is_allowed(shelf: [Paper], design: Design, batch: Batch) -> Bool {
  List.filled_by(batch.count, at => batch.first + at).all(serial => {
    fresh = paper(design, Tag { place: batch.place, day: batch.day, serial })
    same_code = shelf.filter(it => it.code == fresh.code)
    printed = same_code.filter(it => not it.is_skipped)
    (if printed.is_empty() { same_code } else { printed }).all(it => it.item == fresh.item)
  })
}

// Some clashes take several changes that seldom come together, so each run tries many shelves.
test "a sheet is refused just when one of its codes is another item's" (
  shelves: [List<Request>; 8],
) {
  for requests in shelves { compare_sheets(requests) }
}

fn compare_sheets(requests: [Request]) {
  var log = PrintLog(), shelf = List<Paper>(), design = cramped(9), today: Int = friday
  for request in requests {
    request.change.apply(edit design, edit today)
    log.give_up_stranded_tags(design, today)
    desk = Desk(Scheme.accept(design) else panic("refused"), today)
    place = if request.is_spa { 1 } else { 0 }
    date = if request.age % 2 == 0 { desk.first_day() } else { desk.last_day() }
    batch = Batch {
      place,
      day: date,
      first: Int(request.first) % 7 + 1,
      count: Int(request.count) % 3 + 1,
    }

    kept = shelf.filter(it => today <= max(it.keep_to, model_keep_to(design, it.day)))
    tags = log.tags_to_print(desk, batch) catch _ { [] }
    expect tags.is_empty() != is_allowed(kept, design, batch)
    last_start = design.serials_a_day() - batch.count + 1
    higher = List.filled_by(last_start - batch.first, at => batch.first + 1 + at)
    expect log.next_clear_serial(desk, batch)
      == higher.first_where(first => is_allowed(kept, design, Batch { ..batch, first }))
    if tags.is_empty() { continue }

    log.record(design, batch, today)
    shelf = kept
    for serial in 1..batch.first + batch.count {
      shelf.push(paper(design, Tag { place, day: date, serial }, is_skipped: serial < batch.first))
    }
  }
}
