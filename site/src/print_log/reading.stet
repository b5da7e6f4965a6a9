// What the log adds to the desk's answer in Test a code.
part of print_log

fn Run.misread_tag(self, desk: Desk, code: [u8]) -> RecordedTag? {
  serial = try @serial_in(code)
  is_read_right = desk.read_bare(code) is :item(found)
    and is_same_name(@name, desk.scheme.design.places[found.place].name)
    and found.day == @day
    and found.serial == serial
  if is_read_right { none } else { RecordedTag { code, name: @name, day: @day, serial } }
}

// Finds a tag on the shelf with one of these bare codes, which the desk refuses or takes for
// something else. "Keep my changes" doesn't hide it, since the tag is still on its item.
pub fn PrintLog.misread_tag(self, desk: Desk, codes: [List<u8>]) -> RecordedTag? {
  claim (result is none) == every run in @runs {
    if run.is_stranded(desk.scheme.design, desk.today) {
      every code in codes { run.misread_tag(desk, code) is none }
    }
  }

  // So `unwarned_reading_is_right` needn't assume that comparing the names returns.
  claim if result is none {
    every run in @runs { run.is_stranded(desk.scheme.design, desk.today) returns _ }
  }

  for run in @runs {
    if not run.is_stranded(desk.scheme.design, desk.today) { continue }
    for code in codes {
      if run.misread_tag(desk, code) is some(tag) { return tag }
    }
  }

  none
}

// The "Keep to" dates on this item's tags, apart from the design's own, with the soonest first.
pub fn PrintLog.other_keep_to_dates(self, design: Design, item: Tag) -> List<Int> {
  claim every run in @runs {
    if run.has_tag_for(design, item) and run.keep_to() != design.keep_to(item.day) {
      result.has(run.keep_to())
    }
  }

  claim every date in result {
    date != design.keep_to(item.day)
      and any run in @runs { run.has_tag_for(design, item) and run.keep_to() == date }
  }

  shown = @runs.filter(run => run.has_tag_for(design, item)).map(run => run.keep_to())
  Set.of(shown.filter(date => date != design.keep_to(item.day))).keys().sorted()
}

// Whatever changes have been kept, a tag on the shelf is never read as something else with no
// warning.
pub proof fn unwarned_reading_is_right(
  log: PrintLog,
  run: Run,
  printed_with: Design,
  tag: Tag,
  code: Text,
  desk: Desk,
  codes: [List<u8>],
) {
  spec design = desk.scheme.design

  require log.runs.has(run) and run.has(printed_with, tag) and printed_with.code(tag) == code
  require desk.today <= leaves_shelf_after(tag, printed_with, design)
  require codes.has(bare(code)) and log.misread_tag(desk, codes) is none

  claim desk.read(code) is :item(found)
    and is_same_name(printed_with.places[tag.place].name, design.places[found.place].name)
    and found.day == tag.day
    and found.serial == tag.serial

  if run.is_stranded(design, desk.today) {
    prove run.serial_in(bare(code)) == tag.serial
  } else if run.place_in(design) is some(at) {
    numbers_read_back(desk, Tag { ..tag, place: at }, bare(code))
  }
}

// If a tag is read as the item that it shows, its "Keep to" date is the design's or one of the
// others.
pub proof fn keep_to_date_is_given(
  log: PrintLog,
  run: Run,
  printed_with: Design,
  tag: Tag,
  design: Design,
  found: Tag,
) {
  require log.runs.has(run) and run.has(printed_with, tag) and 0 <= found.place < design.places.size
  require is_same_name(printed_with.places[tag.place].name, design.places[found.place].name)
  require found.day == tag.day and found.serial == tag.serial

  claim if log.other_keep_to_dates(design, found) returns others {
    printed_with.keep_to(tag.day) == design.keep_to(found.day)
      or others.has(printed_with.keep_to(tag.day))
  }
}
