import ./changes { Change, cramped }
import ./example { example }
import ./helpers { desk_for, monday }
import ./period { model_keep_to }
import ./scheme { Scheme }

fn pool(count: Int, date: DayNumber = monday) -> Need { Need { place: 0, day: date, count } }

fn codes(log: PrintLog, desk: Desk, needs: [Need]) -> List<Text> {
  order_tags(log, desk, plan_order(log, desk, needs)).map(tag => desk.scheme.design.shown_code(tag))
}

test "an order goes on from the highest serial used, with only what's missing" {
  var log = PrintLog()
  log.record(example, Batch { place: 0, day: monday, first: 101, count: 5 }, monday)
  desk = desk_for(example, today: "2027-03-01")
  printed = codes(log, desk, [pool(14)])
  expect printed.size == 9 and printed[0] == "P-P1-3A-4" and printed[8] == "P-P1-3J-K"
  expect codes(log, desk, [pool(each(0, 4, 5))]).is_empty()
}

test "an order can have 2,000 tags, and use a day's last serial, but no more" {
  (log, desk) = (PrintLog(), desk_for(example, today: "2027-03-01"))
  expect codes(log, desk, [pool(1023), pool(977, date: monday + 1)]).size == 2000
  expect plan_order(log, desk, [
    pool(1023),
    pool(978, date: monday + 1),
  ]) fails OrderRefusal.too_many(2001)
  for count in [1024, Int.max_value()] {
    needs = [pool(count, date: monday + 1), pool(count, date: monday + 2)]
    expect plan_order(log, desk, needs) fails OrderRefusal.runs_out(Need { day: 20879, .. }, _, 0)
  }
}

// A change to the scheme, then a single tag or none, and then an order for both places on the first
// and last printable dates.
data Round { change: Change, is_kept: Bool, single: (u8, u8)?, counts: (u8, u8, u8, u8) }

// A tag as it was on paper, or as it would have been if its serial hadn't been skipped.
data Paper { printed_with: Design, tag: Tag, is_skipped: Bool }

fn Paper.code(self) -> List<u8> { bare(@printed_with.shown_code(@tag)) }

fn add_papers(edit papers: List<Paper>, printed_with: Design, batch: Batch) {
  for serial in 1..batch.first + batch.count {
    tag = Tag { place: batch.place, day: batch.day, serial }
    papers.push(Paper { printed_with, tag, is_skipped: serial < batch.first })
  }
}

// README.md's rules for an order, one tag at a time. Returns none if the place runs out.
fn slow_tags(shelf: [Paper], design: Design, need: Need, last_used: Int) -> List<Tag>? {
  place = design.places[need.place]
  good = shelf.filter(it => {
    shown = it.printed_with.places[it.tag.place]
    not it.is_skipped
      and (it.tag.day, shown.mark) == (need.day, place.mark)
      and shown.name.trim().lower_ascii() == place.name.trim().lower_ascii()
      and it.printed_with.layout == design.layout
      and model_keep_to(it.printed_with, need.day) <= model_keep_to(design, need.day)
  })

  missing = need.count - Set.of(good.map(it => it.tag.serial)).size
  if missing <= 0 { return [] }
  taken = Set.of(shelf.map(it => it.code()))
  for first in last_used + 1..=design.serials_a_day() - missing + 1 {
    tags =
      List.filled_by(missing, at => Tag { place: need.place, day: need.day, serial: first + at })
    if tags.all(tag => not taken.has(bare(design.shown_code(tag)))) { return tags }
  }

  none
}

test "an order agrees with a list of every tag printed, after any changes" (rounds: List<Round>) {
  set_time_limit(120s)
  var log = PrintLog(), shelf = List<Paper>(), design = cramped(7), today: Int = monday
  for round in rounds {
    round.change.apply(edit design, edit today)
    if round.is_kept { log.give_up_stranded_tags(design, today) }
    desk = Desk(Scheme.accept(design) else panic("refused"), today)
    (early, late) = (desk.first_day(), desk.last_day())
    needs = [
      Need { place: 0, day: early, count: round.counts.0 % 4 },
      Need { place: 0, day: late, count: round.counts.1 % 4 },
      Need { place: 1, day: early, count: round.counts.2 % 4 },
      Need { place: 1, day: late, count: round.counts.3 % 4 },
    ]

    var kept = shelf.filter(it => {
      today <= max(model_keep_to(it.printed_with, it.tag.day), model_keep_to(design, it.tag.day))
    })

    if round.single is some((at, serial)) {
      batch = Batch {
        place: needs[at % 4].place,
        day: needs[at % 4].day,
        first: serial % 5 + 1,
        count: 1,
      }

      if (log.tags_to_print(desk, batch) catch _ { [] }).size > 0 {
        log.record(design, batch, today)
        add_papers(edit kept, design, batch)
        shelf = kept
      }
    }

    expected = needs.map(need => {
      slow_tags(kept, design, need, log.last_serial(design.places[need.place], need.day))
    })

    batches = plan_order(log, desk, needs) catch why {
      short = needs[expected.find(none) else panic("refused needlessly")]
      expect why is :runs_out(named, _, _) | :no_clear_serials(named, _) and named == short
      continue
    }

    tags = order_tags(log, desk, batches)
    expect tags == expected.flat_map(it => it else panic("a place ran out"))
    if tags.is_empty() { continue }

    log = with_order(log, design, batches, today)
    for batch in batches.filter(it => it.count > 0) { add_papers(edit kept, design, batch) }
    shelf = kept
    expect codes(log, desk, needs).is_empty() and order_tags(log, desk, batches) == tags
  }
}
