// An order: the tags that several places are missing over several days, to print in one go.
import time { DayNumber }
import ./batch { Batch }
import ./design { Design, Tag }
import ./desk { Desk }
import ./grouping { bare }
import ./print_log { PrintLog, Run }

pub const largest_order = 2000

// A place should have `count` tags for a day.
pub data Need { place: Int, day: DayNumber, count: Int }

pub type OrderRefusal =
  | runs_out(need: Need, missing: Int, last_used: Int)
  | no_clear_serials(need: Need, missing: Int)
  | too_many(Int)

// Each is for one of the desk's places and dates. They go by place and then date, with none twice.
pub spec fn is_order(desk: Desk, needs: [Need]) -> Bool {
  every at, need in needs {
    0 <= need.place < desk.scheme.design.places.size
      and desk.covers(need.day)
      and need.count >= 0
      and every earlier in 0..at {
        (needs[earlier].place, needs[earlier].day) < (need.place, need.day)
      }
  }
}

// A batch for each need, which has no tags if none are missing.
pub fn plan_order(log: PrintLog, desk: Desk, needs: [Need]) -> List<Batch> {
  proved require is_order(desk, needs)
  claim if succeeds {
    result.size == needs.size and result.sum(batch => batch.count) <= largest_order
  }

  claim if succeeds {
    every at, batch in result { supplies(log, desk, batch, needs[at]) }
  }

  design = desk.scheme.design
  var batches = List<Batch>(), total = 0
  for need in needs {
    missing = max(need.count - log.printed_count(desk, need.place, need.day), 0)
    last_used = log.last_serial(design.places[need.place], need.day)
    if missing > max(design.serials_a_day() - last_used, 0) {
      fail OrderRefusal.runs_out(need, missing, last_used)
    }

    total += missing
    var batch = Batch { place: need.place, day: need.day, first: last_used, count: missing }

    // An order that's too large isn't searched, since it could have millions of codes.
    if missing > 0 and total <= largest_order {
      batch.first =
        log.next_clear_serial(desk, batch) else fail OrderRefusal.no_clear_serials(need, missing)
    }

    batches.push(batch)
  }

  if total > largest_order { fail OrderRefusal.too_many(total) }
  batches
}

// The batch has just as many tags as the need is missing, and none of their serials has been used.
pub spec fn supplies(log: PrintLog, desk: Desk, batch: Batch, need: Need) -> Bool {
  design = desk.scheme.design
  printed = log.printed_up_to(desk, need.place, need.day, design.serials_a_day())
  batch.place == need.place
    and batch.day == need.day
    and batch.count == max(need.count - printed, 0)
    and if batch.count > 0 {
      batch.first > log.last_serial(design.places[need.place], need.day)
        and batch.first + batch.count - 1 <= design.serials_a_day()
    } else {
      true
    }
}

// The only source of the tags on an order's sheets, whether they're new or being printed again. It
// fails as a single sheet does.
pub fn order_tags(log: PrintLog, desk: Desk, batches: [Batch]) -> List<Tag> {
  var tags = List<Tag>()
  for batch in batches {
    if batch.count > 0 {
      tags.extend(log.tags_to_print(desk, batch, most: largest_order))
    }
  }

  tags
}

pub fn record_order(edit log: PrintLog, design: Design, batches: [Batch], today: Int) {
  for batch in batches {
    if batch.count > 0 { log.record(design, batch, today) }
  }
}
