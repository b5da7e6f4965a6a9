// An order: the tags that several places are missing over several days, to print in one go.
import time { DayNumber }
import ./batch { Batch }
import ./design { Design, Place, Tag }
import ./desk { Desk }
import ./grouping { bare }
import ./naming { is_same_name }
import ./print_log { PrintLog, Run, leaves_shelf_after, no_code_on_two_items }

pub const largest_order = 2000

// A place should have `count` tags for a day.
pub data Need { place: Int, day: DayNumber, count: Int }

pub type OrderRefusal =
  | runs_out(need: Need, missing: Int, last_used: Int)
  | no_clear_serials(need: Need, missing: Int)
  | too_many(Int)

// Each is for one of the desk's places and dates. They go by place and then date, with none twice.
pub spec fn is_order(desk: Desk, needs: [Need]) -> Bool {
  every at, need in needs {
    0 <= need.place < desk.scheme.design.places.size
      and desk.covers(need.day)
      and need.count >= 0
      and every earlier in 0..at {
        (needs[earlier].place, needs[earlier].day) < (need.place, need.day)
      }
  }
}

// A batch for each need, which has no tags if none are missing.
pub fn plan_order(log: PrintLog, desk: Desk, needs: [Need]) -> List<Batch> {
  proved require is_order(desk, needs)
  claim if succeeds {
    result.size == needs.size and result.sum(batch => batch.count) <= largest_order
  }

  claim if succeeds {
    every at, batch in result { supplies(log, desk, batch, needs[at]) }
  }

  // An order that's complete is never refused, even at a place that has used its last serial.
  claim if (every need in needs { shortfall(log, desk, need) == 0 }) { succeeds }

  design = desk.scheme.design
  var batches = List<Batch>(), total = 0
  for done, need in needs {
    invariant batches.size == done and total == batches.sum(batch => batch.count)
    invariant if total <= largest_order {
      every at, batch in batches { supplies(log, desk, batch, needs[at]) }
    }

    place = design.places[need.place]
    missing = max(need.count - log.printed_count(desk, place, need.day), 0)
    last_used = log.last_serial(place, need.day)
    if missing > max(design.serials_a_day() - last_used, 0) {
      fail OrderRefusal.runs_out(need, missing, last_used)
    }

    total += missing
    var batch = Batch { place: need.place, day: need.day, first: last_used, count: missing }

    // An order that's too large isn't searched, since it could have millions of codes.
    if missing > 0 and total <= largest_order {
      batch.first =
        log.next_clear_serial(desk, batch) else fail OrderRefusal.no_clear_serials(need, missing)
    }

    batches.push(batch)
  }

  if total > largest_order { fail OrderRefusal.too_many(total) }
  batches
}

// How many more tags the place should have for the day.
pub spec fn shortfall(log: PrintLog, desk: Desk, need: Need) -> Int {
  design = desk.scheme.design
  printed = log.printed_up_to(desk, design.places[need.place], need.day, design.serials_a_day())
  max(need.count - printed, 0)
}

// The batch has just as many tags as are missing, and none of their serials has been used.
pub spec fn supplies(log: PrintLog, desk: Desk, batch: Batch, need: Need) -> Bool {
  design = desk.scheme.design
  batch.place == need.place
    and batch.day == need.day
    and batch.count == shortfall(log, desk, need)
    and (batch.count == 0
      or (log.last_serial(design.places[need.place], need.day) returns _
        and batch.first > log.last_serial(design.places[need.place], need.day)
        and batch.first + batch.count - 1 <= design.serials_a_day()))
}

spec fn is_before(one: Tag, other: Tag) -> Bool {
  (one.place, one.day, one.serial) < (other.place, other.day, other.serial)
}

spec fn is_by_place_and_date(batches: [Batch]) -> Bool {
  every at, batch in batches {
    every earlier in 0..at {
      (batches[earlier].place, batches[earlier].day) < (batch.place, batch.day)
    }
  }
}

// The only source of the tags on an order's sheets, whether they're new or being printed again. It
// fails as a single sheet does.
pub fn order_tags(log: PrintLog, desk: Desk, batches: [Batch]) -> List<Tag> {
  // They're the batches' tags and no others, by place, then date, then serial.
  claim if succeeds { result.size == batches.sum(batch => max(batch.count, 0)) }
  claim if succeeds {
    every tag in result {
      any batch in batches {
        batch.has(tag)
          and log.tags_to_print(desk, batch, most: largest_order) returns tags
          and tags.has(tag)
      }
    }
  }

  claim if succeeds and is_by_place_and_date(batches) {
    every at, tag in result {
      every earlier in 0..at { is_before(result[earlier], tag) }
    }
  }

  // Each decodes to itself.
  claim if succeeds {
    every tag in result {
      if desk.scheme.design.code(tag) returns found {
        found is some(code) and desk.read(code) == :item(tag)
      }
    }
  }

  var tags = List<Tag>()
  for done, batch in batches {
    invariant every tag in tags {
      any earlier in 0..done { batches[earlier].has(tag) }
    }

    if batch.count > 0 {
      tags.extend(log.tags_to_print(desk, batch, most: largest_order))
    }
  }

  tags
}

// The log, once an order has been printed.
pub fn with_order(log: PrintLog, design: Design, batches: [Batch], today: Int) -> PrintLog {
  // Each tag goes in the log, as a single sheet's would, and no good tag is lost from it.
  claim every tag: Tag {
    if today <= design.keep_to(tag.day) and (any batch in batches { batch.has(tag) }) {
      result.has(design, tag)
    }
  }

  claim every place: Place {
    every day: DayNumber {
      every serial: Int {
        if log.is_printed(design, today, place, day, serial) and today <= design.keep_to(day) {
          result.is_printed(design, today, place, day, serial)
        }
      }
    }
  }

  var after = copy log
  for batch in batches {
    if batch.count > 0 { after.record(design, batch, today) }
  }

  after
}

// No two labels of an order have the same code.
pub proof fn order_repeats_no_code(
  log: PrintLog,
  desk: Desk,
  needs: [Need],
  batches: List<Batch>,
  tags: List<Tag>,
  one: Int,
  other: Int,
) {
  spec design = desk.scheme.design

  require is_order(desk, needs) and plan_order(log, desk, needs) == batches
  require order_tags(log, desk, batches) == tags and 0 <= one < other < tags.size

  claim design.code(tags[one]) is some(first)
    and design.code(tags[other]) is some(second)
    and bare(first) != bare(second)
}

// Nor has any of them the code of a tag on the shelf, whatever changes have been kept.
pub proof fn order_is_new(
  log: PrintLog,
  run: Run,
  printed_with: Design,
  tag: Tag,
  code: Text,
  desk: Desk,
  needs: [Need],
  batches: List<Batch>,
  fresh: Tag,
) {
  spec design = desk.scheme.design

  require log.runs.has(run) and run.has(printed_with, tag) and printed_with.code(tag) == code
  require desk.today <= leaves_shelf_after(tag, printed_with, design)
  require is_order(desk, needs) and plan_order(log, desk, needs) == batches
  require order_tags(log, desk, batches) returns tags and tags.has(fresh)

  // It always does, short of running out of memory, but the prover can't see that.
  require is_same_name(run.name, design.places[fresh.place].name) returns _

  claim design.code(fresh) is some(fresh_code) and bare(fresh_code) != bare(code)

  if batches.first_where(batch => batch.has(fresh)) is some(batch)
      and design.code(fresh) is some(fresh_code)
      and bare(fresh_code) == bare(code) {
    no_code_on_two_items(log, run, printed_with, tag, code, desk, batch, largest_order, fresh)
    prove log.last_serial(design.places[batch.place], batch.day) returns _
      and batch.first > log.last_serial(design.places[batch.place], batch.day)
    prove run.day == batch.day
      and run.last >= fresh.serial
      and run.name == printed_with.places[tag.place].name
  }
}

// Straight after it's been recorded, the same order has nothing to print.
pub proof fn nothing_is_left(
  log: PrintLog,
  desk: Desk,
  needs: [Need],
  batches: List<Batch>,
  after: PrintLog,
  at: Int,
) {
  require is_order(desk, needs) and plan_order(log, desk, needs) == batches
  require with_order(log, desk.scheme.design, batches, desk.today) == after and 0 <= at < needs.size

  claim shortfall(after, desk, needs[at]) == 0

  design = desk.scheme.design
  (batch, place) = (batches[at], design.places[needs[at].place])
  prove every serial in batch.first..batch.first + batch.count {
    after.is_printed(design, desk.today, place, batch.day, serial)
  } by {
    prove after.has(design, Tag { place: batch.place, day: batch.day, serial })
  }

  count_grows(log, after, desk, place, batch, design.serials_a_day())
}

// New serials add to the count of printed tags, by induction on the last serial that's counted.
proof fn count_grows(
  log: PrintLog,
  after: PrintLog,
  desk: Desk,
  place: Place,
  batch: Batch,
  last: Int,
) {
  spec design = desk.scheme.design

  require last >= 0 and (batch.count == 0 or (batch.count > 0 and batch.first >= 1))
  require every serial: Int {
    if batch.first <= serial < batch.first + batch.count {
      after.is_printed(design, desk.today, place, batch.day, serial)
        and not log.is_printed(design, desk.today, place, batch.day, serial)
    } else if log.is_printed(design, desk.today, place, batch.day, serial) {
      after.is_printed(design, desk.today, place, batch.day, serial)
    }
  }

  claim after.printed_up_to(desk, place, batch.day, last)
    >= log.printed_up_to(desk, place, batch.day, last)
      + min(max(last - batch.first + 1, 0), batch.count)

  if last > 0 { count_grows(log, after, desk, place, batch, last - 1) }
}
