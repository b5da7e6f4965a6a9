import ./changes { Change, cramped }
import ./helpers { day, friday, lodge }
import ./period { model_keep_to }
import ./scheme { Scheme }

const spa_batch = Batch { place: 1, day: friday, first: 1, count: 21 }

fn log_of(batches: [Batch]) -> PrintLog {
  var log = PrintLog {}
  for batch in batches { log.record(lodge, batch, friday) }

  log
}

test "serials are remembered for each place and day, and a reprint doesn't wind them back" {
  log = log_of([spa_batch, Batch { ..spa_batch, first: 22 }, Batch { ..spa_batch, count: 2 }])
  expect log.last_serial(lodge.places[1], friday) == 42 and log.runs.size == 1
  expect log.last_serial(Place { ..lodge.places[1], name: "Sauna" }, friday) == 42
  expect log.last_serial(lodge.places[0], friday) == 0
  expect log.last_serial(lodge.places[1], friday + 1) == 0
}

test "a place is tagged while tags with its name and its mark are on the shelf" {
  log = log_of([spa_batch])
  var design = lodge
  design.places[0].mark = "7"
  design.places[1].name = "SPA"
  expect log.tagged_places(design, friday + 30) == [design.places[1]]
  expect log.tagged_places(design, friday + 31).is_empty()
  design.places[1].mark = "1"
  expect log.tagged_places(design, friday).is_empty()
}

test "runs whose items have gone are forgotten, but their serials don't come free" {
  var log = log_of([spa_batch])
  log.record(lodge, Batch { ..spa_batch, day: friday + 31 }, friday + 31)
  expect log.runs.map(run => run.day - friday) == [31]
  expect log.last_serial(lodge.places[1], friday) == 21
  expect log.last_serial(lodge.places[1], friday + 1) == 0
}

test "runs that were printed with different periods each keep their own when they're saved" {
  var log = log_of([spa_batch])
  log.record(Design { ..lodge, keep_days: 5 }, spa_batch, friday)
  expect PrintLog.from_text(json.encode(log))?.runs.map(run => run.keep_days) == [30, 5]
}

// Its tags for Friday 8 January say 10 February, and the lodge's own say Sunday 7 February.
const weekly = Design { ..lodge, clear_out: :wednesday }

fn weekly_log() -> PrintLog {
  var log = PrintLog()
  log.record(weekly, spa_batch, friday)
  log
}

test "a tag stays on record through its clear-out day, whatever the design's becomes" {
  var log = PrintLog.from_text(json.encode(weekly_log())) else panic("unreadable")
  log.record(lodge, Batch { ..spa_batch, day: friday + 33 }, friday + 33)
  expect log.stranded_tags(lodge, friday + 33)
    == Stranded { names: ["Spa"], last_day: day("2027-02-10") }
  expect not log.has_stranded_tags(lodge, friday + 34)
  log.record(lodge, Batch { ..spa_batch, day: friday + 34 }, friday + 34)
  expect log.runs.map(run => run.day - friday) == [33, 34]
}

// A change, and then perhaps the next two tags for a place and date.
data Step { change: Change, print: Print? }
data Print { is_spa: Bool, age: u8 }

data Printed { printed_with: Design, tag: Tag }

// The proofs leave out a log that panics, or that warns of everything.
test "the log agrees with a list of every tag that was ever printed" (steps: List<Step>) {
  var log = PrintLog(), history = List<Printed>(), design = cramped(3), today: Int = friday

  // Each print takes new serials, and nine would soon run out.
  design.layout.serial_width = 2
  for step in steps {
    // This follows a place by its position. To the log, one that has a new name and a new mark is
    // another place.
    if step.change is not :rename(_) { step.change.apply(edit design, edit today) }
    if step.print is some(print) {
      desk = Desk(Scheme.accept(design) else panic("refused"), today)
      place = if print.is_spa { 1 } else { 0 }
      date = desk.last_day() - Int(print.age) % (desk.last_day() - desk.first_day() + 1)
      first = log.last_serial(design.places[place], date) + 1
      batch = Batch { place, day: date, first, count: 2 }
      expect not log.is_reprint(design, batch)
      for tag in batch.tags(desk) catch :too_few_serials(_) { return } {
        history.push(Printed { printed_with: design, tag })
      }

      log.record(design, batch, today)
      expect log.is_reprint(design, batch)
    }

    for it in history {
      expect log.last_serial(design.places[it.tag.place], it.tag.day) >= it.tag.serial
    }

    if log.has_stranded_tags(design, today) {
      expect history.any(it => it.printed_with != design)
    } else {
      scheme = Scheme.accept(design) else panic("refused")
      for it in history {
        for later in today..=model_keep_to(it.printed_with, it.tag.day) {
          expect Desk(scheme, later).read(it.printed_with.code(it.tag) else "") == :item(it.tag)
        }
      }
    }
  }
}

test "a lost log comes back whole from its copy, and an older copy undoes nothing" {
  var log = log_of([spa_batch]), lost = PrintLog()
  log.record(lodge, Batch { ..spa_batch, day: friday + 31 }, friday + 31)
  older = copy log
  log.give_up_stranded_tags(Design { ..lodge, keep_days: 5 }, friday + 31)
  expect log.forgotten is not none and log.runs[0].is_given_up
  lost.recover(log)
  expect lost == log
  lost.recover(older)
  expect lost == log
}
