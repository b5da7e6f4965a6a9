// Stranded tags are on the shelf, but the design may no longer read them as they were printed.
part of print_log

fn Run.place_in(self, design: Design) -> Int? {
  design.places.find_where(place => @shows_place(place))
}

fn Run.reads_as_printed(self, design: Design, today: Int) -> Bool {
  @numbers_read_as_printed(design, today) and @place_in(design) is not none
}

fn Run.is_stranded(self, design: Design, today: Int) -> Bool {
  @is_on_shelf(design, today) and not @reads_as_printed(design, today)
}

// Giving up on a run excuses the changes that had been made by then, and no later ones.
fn PrintLog.excuses(self, run: Run, design: Design) -> Bool {
  // `unwarned_tag_reads_back` leaves out the runs that are excused, so this keeps them few.
  claim if result { run.is_given_up }

  run.is_given_up
    and @kept_design is some(kept)
    and kept.layout == design.layout
    and kept.period() == design.period()
    and name_with_mark(kept, run.mark) == name_with_mark(design, run.mark)
}

fn name_with_mark(design: Design, mark: Str) -> NameKey? {
  NameKey((try design.places.first_where(place => place.mark == mark)).name)
}

// Whether there are tags on the shelf that this design may not read as they were printed.
pub fn PrintLog.has_stranded_tags(self, design: Design, today: Int) -> Bool {
  @runs.any(run => run.is_stranded(design, today) and not @excuses(run, design))
}

// The names of the places as those tags show them, and the last day that any of them is on the
// shelf.
pub data Stranded { names: List<Text>, last_day: Int }

pub fn PrintLog.stranded_tags(self, design: Design, today: Int) -> Stranded? {
  claim (result is not none) == @has_stranded_tags(design, today)

  runs = @runs.filter(run => run.is_stranded(design, today) and not @excuses(run, design))
  last_day = try runs.map(run => run.last_day_on_shelf(design)).max()
  var spellings = Map<NameKey, Text>()
  for name in Set.of(runs.map(run => run.name)) { _ = spellings.get_or_insert(NameKey(name), name) }

  Stranded { names: spellings.values(), last_day }
}

// Stops warning of stranded tags, until the design changes for them again. Their serials still
// count as used.
pub fn PrintLog.give_up_stranded_tags(edit self, design: Design, today: Int) {
  claim not @has_stranded_tags(design, today)
  claim every printed_with: Design {
    every tag: Tag {
      if (old self).has(printed_with, tag) { @has(printed_with, tag) }
    }
  }

  for edit run in @runs { run.is_given_up = run.is_stranded(design, today) }

  @kept_design = design
}

// While there's no warning, and none was waved away, a printed tag reads as the place, date and
// serial that it shows. It goes on doing so until the day that it says to keep its item to.
pub proof fn unwarned_tag_reads_back(
  log: PrintLog,
  run: Run,
  printed_with: Design,
  tag: Tag,
  code: Text,
  today: Int,
  desk: Desk,
) {
  spec design = desk.scheme.design

  require log.runs.has(run) and run.has(printed_with, tag) and printed_with.code(tag) == code
  require not log.has_stranded_tags(design, today) and not log.excuses(run, design)
  require today <= desk.today <= printed_with.keep_to(tag.day)

  claim desk.read(code) is :item(found)
    and is_same_name(printed_with.places[tag.place].name, design.places[found.place].name)
    and design.places[found.place].mark == printed_with.places[tag.place].mark
    and found.day == tag.day
    and found.serial == tag.serial

  // The desk still has the tag's date in use, on any day up to its "Keep to" date.
  prove run.numbers_read_as_printed(design, today)
  prove desk.covers(tag.day)
  if run.place_in(design) is some(at) {
    numbers_read_back(desk, Tag { ..tag, place: at }, bare(code))
  }
}
