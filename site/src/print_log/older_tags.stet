// The tags on the shelf that the page's promises about mistakes leave out.
part of print_log

// The last day on the shelf for the tags that were printed with other parts, alphabet or check, and
// none if there are none. No promise about mistakes covers them, whatever changes were kept.
pub fn PrintLog.older_tags_last_day(self, design: Design, today: Int) -> Int? {
  claim if result is some(last) {
    today <= last and any run in @runs {
      run.layout != design.layout and run.last_day_on_shelf(design) == last
    }
  }

  older = @runs.filter(run => run.layout != design.layout and run.is_on_shelf(design, today))
  older.map(run => run.last_day_on_shelf(design)).max()
}

// A promise holds for every tag on the shelf, unless it's one of the older tags that the page says
// are left out, through a date that's no sooner than this one's.
pub proof fn promise_covers_the_shelf(
  log: PrintLog,
  run: Run,
  printed_with: Design,
  tag: Tag,
  code: Text,
  desk: Desk,
  mistake: Mistake,
  typed: Text,
) {
  spec design = desk.scheme.design
  spec last_day = leaves_shelf_after(tag, printed_with, design)

  require log.runs.has(run) and run.has(printed_with, tag) and printed_with.code(tag) == code
  require desk.today <= last_day
  require mistake.is_always_caught(design.layout)
    and mistake.can_turn(spelling(code), spelling(typed))

  claim if printed_with.layout == design.layout {
    desk.read(typed) is :malformed(_)
  } else {
    log.older_tags_last_day(design, desk.today) is some(last) and last >= last_day
  }

  if printed_with.layout == design.layout { promise_is_kept(desk, code, mistake, typed) }
}
