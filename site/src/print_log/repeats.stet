// Refusing a sheet that would put one code on two items, and warning of one that's printed again.
part of print_log

// A sheet would repeat the code of this tag, which is another item's and is still on the shelf.
pub data RepeatedCode { older: RecordedTag }

// Whether to warn that a batch has serials that were printed before.
pub fn PrintLog.is_reprint(self, design: Design, batch: Batch) -> Bool {
  design.places.get(batch.place) is some(place)
    and 1 <= batch.first <= @last_serial(place, batch.day)
}

// The runs on the shelf that could share a code with this batch's place and date.
fn PrintLog.runs_near(self, desk: Desk, batch: Batch) -> List<Run> {
  design = desk.scheme.design
  @runs.filter(run => {
    run.is_on_shelf(design, desk.today)
      and if run.layout == design.layout {
        mark_number(run.layout, run.mark) == design.place_number(batch.place)
          and design.stamp(run.day) == design.stamp(batch.day)
      } else {
        run.layout.length() == design.layout.length()
      }
  })
}

// If the run printed this tag's code, that was for the same item.
spec fn Run.leaves_room_for(self, design: Design, tag: Tag) -> Bool {
  if design.code(tag) is some(code)
      and @serial_in(bare(code)) is some(serial)
      and serial >= @first {
    @day == tag.day and serial == tag.serial and is_same_name(@name, design.places[tag.place].name)
  } else {
    true
  }
}

// Finds another item's tag that has this new tag's code. A skipped serial counts as such a tag,
// unless the new one only replaces itself.
fn repeated_tag(runs: [Run], design: Design, tag: Tag) -> RecordedTag? {
  claim if result is none {
    every run in runs { run.leaves_room_for(design, tag) }
  }

  code = bare(design.shown_code(tag))
  var skipped: RecordedTag? = none, is_replacement = false
  for run in runs {
    serial = run.serial_in(code) else continue
    is_printed = serial >= run.first
    if run.day == tag.day
        and serial == tag.serial
        and is_same_name(run.name, design.places[tag.place].name) {
      is_replacement = is_replacement or is_printed
      continue
    }

    other = RecordedTag { code, name: run.name, day: run.day, serial }
    if is_printed { return other }
    if skipped is none { skipped = other }
  }

  if is_replacement { none } else { skipped }
}

// The only source of the tags on a sheet. It fails with an Obstacle, or with the first
// RepeatedCode.
pub fn PrintLog.tags_to_print(
  self,
  desk: Desk,
  batch: Batch,
  most: Int = largest_batch,
) -> List<Tag> {
  claim if succeeds { batch.tags(desk, most: most) returns tags and result == tags }
  claim if succeeds {
    every tag in result { batch.has(tag) }
  }

  claim if succeeds {
    every tag in result {
      every run in @runs_near(desk, batch) { run.leaves_room_for(desk.scheme.design, tag) }
    }
  }

  tags = batch.tags(desk, most: most)
  runs = @runs_near(desk, batch)
  for tag in tags {
    if repeated_tag(runs, desk.scheme.design, tag) is some(older) { fail RepeatedCode { older } }
  }

  tags
}

// The lowest serial above the batch's first from which as many tags would repeat no other item's.
pub fn PrintLog.next_clear_serial(self, desk: Desk, batch: Batch) -> Int? {
  claim if result is some(found) {
    batch.first < found <= desk.scheme.design.serials_a_day() - batch.count + 1
  }

  design = desk.scheme.design
  runs = @runs_near(desk, batch)

  // Under one layout, the answer for a serial changes only where some run starts or ends.
  is_one_layout = runs.all(run => run.layout == design.layout)
  edges = runs.flat_map(run => [run.first, run.last + 1])

  var first = batch.first + 1, serial = first
  while first <= design.serials_a_day() - batch.count + 1 {
    if serial == first + batch.count { return first }
    tag = Tag { place: batch.place, day: batch.day, serial }
    serial += 1
    if repeated_tag(runs, design, tag) is none { continue }
    if is_one_layout { serial = try edges.filter(edge => edge >= serial).min() }
    first = serial
  }

  none
}

// Whatever changes have been kept, a code that's printed is on no other item's tag on the shelf.
pub proof fn no_code_on_two_items(
  log: PrintLog,
  run: Run,
  printed_with: Design,
  tag: Tag,
  code: Text,
  desk: Desk,
  batch: Batch,
  most: Int,
  fresh: Tag,
) {
  spec design = desk.scheme.design

  require log.runs.has(run) and run.has(printed_with, tag) and printed_with.code(tag) == code
  require desk.today <= leaves_shelf_after(tag, printed_with, design)
  require log.tags_to_print(desk, batch, most: most) returns tags and tags.has(fresh)
  require design.code(fresh) is some(fresh_code) and bare(fresh_code) == bare(code)

  claim tag.day == fresh.day and tag.serial == fresh.serial
  claim is_same_name(printed_with.places[tag.place].name, design.places[fresh.place].name)

  prove run.serial_in(bare(code)) == tag.serial
  prove log.runs_near(desk, batch).has(run)
}

// Nor, with no warning, does a new tag ever have the code of one that's on the shelf.
pub proof fn unwarned_batch_is_new(
  log: PrintLog,
  run: Run,
  printed_with: Design,
  tag: Tag,
  code: Text,
  desk: Desk,
  batch: Batch,
  most: Int,
  at: Int,
) {
  spec design = desk.scheme.design

  require log.runs.has(run) and run.has(printed_with, tag) and printed_with.code(tag) == code
  require desk.today <= leaves_shelf_after(tag, printed_with, design)
  require log.tags_to_print(desk, batch, most: most) returns tags
    and 0 <= at < tags.size
    and not log.is_reprint(design, batch)

  // It always does, short of running out of memory, but the prover can't see that.
  require is_same_name(run.name, design.places[batch.place].name) returns _

  claim design.code(batch.tags(desk, most: most)[at]) is some(fresh) and bare(fresh) != bare(code)

  prove run.day == tag.day
    and run.last >= tag.serial
    and run.name == printed_with.places[tag.place].name
  if log.tags_to_print(desk, batch, most: most) returns tags
      and design.code(tags[at]) is some(fresh)
      and bare(fresh) == bare(code) {
    prove tags[at] == Tag { place: batch.place, day: batch.day, serial: batch.first + at }
    no_code_on_two_items(log, run, printed_with, tag, code, desk, batch, most, tags[at])
    prove tag.day == batch.day
    prove tag.serial >= batch.first
  }
}
