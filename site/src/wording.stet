// Phrases that several parts of the page share.
import time { Date, DayNumber }
import zone
import ./design { Design, Tag }
import ./desk { Desk }
import ./layout { Fault, Layout }
import ./naming { mention }
import ./print_log { RepeatedCode }
import ./survey { Trial }

// The month is spelled out, since 8/1 means different days to different guests.
pub fn date_text(day: DayNumber) -> Text {
  zone.format("%-d %b %Y", Date.from_day_number(day).start_of_day())
}

pub fn weekday_text(day: DayNumber) -> Text {
  zone.format("%a %-d %b", Date.from_day_number(day).start_of_day())
}

// As in "Pool, Marina and Spa".
pub fn list_text(names: [Text]) -> Text {
  if names.size < 2 { return names.join("") }
  "{names[..names.size - 1].join(", ")} and {names[names.size - 1]}"
}

pub fn item_text(place_name: Str, day: DayNumber, serial: Int) -> Text {
  "{mention(place_name)}, {date_text(day)}, item {serial.with_commas()}"
}

pub fn tag_text(design: Design, tag: Tag) -> Text {
  item_text(design.places[tag.place].name, tag.day, tag.serial)
}

// Why a sheet or an order is refused, to follow "since".
pub fn repeat_text(design: Design, repeat: RepeatedCode) -> Text {
  older = repeat.older
  item = item_text(older.name, older.day, older.serial)
  "{design.grouped(older.code)} may be on the tag for {item}"
}

// A survey that finds nothing isn't a promise, so only a proved result says "always".
pub fn trial_text(trial: Trial) -> Text {
  claim (result == "always caught") == trial.is_always_caught

  (passed, tried) = (trial.tally.passed, trial.tally.total())
  if trial.is_always_caught { return "always caught" }
  if tried == 0 { return "none to try" }
  if passed == 0 { return "none of {tried.with_commas()} passed" }
  "{passed.with_commas()} of {tried.with_commas()} passed"
}

pub fn older_tags_text(last_day: Int) -> Text {
  "These promises leave out older tags, which were printed with other parts, alphabet or check."
    + last_on_shelf_text(last_day)
}

// A sentence to follow one about some tags, unless the date is beyond the calendar.
pub fn last_on_shelf_text(last_day: Int) -> Text {
  last = DayNumber.of(last_day) else return ""
  " The last of them is on the shelf through {date_text(last)}."
}

// What the desk makes of a code, which has no separators.
pub fn reading_text(desk: Desk, code: [u8]) -> Text {
  design = desk.scheme.design
  match desk.read_bare(code) {
    :item(tag) => "It reads as {tag_text(design, tag)}."
    :malformed(fault) => fault_text(design.layout, code, fault)
    :unknown_place => "No place has that mark."
    :not_held => "Its date isn't one in use, which run from {date_text(desk.first_day())} to {date_text(desk.last_day())}."
    :no_serial => "Its serial is zero, and serials start from 1."
  }
}

fn fault_text(layout: Layout, code: [u8], fault: Fault) -> Text {
  match fault {
    :stray_character => "“{first_stray(layout, code)}” isn't used in these codes."
    :wrong_length(length) =>
      "It has {length.with_noun("character", "characters")}, and a code has {layout.length()}."
    :failed_check => "The check character doesn't match the rest."
    :garbled_date => "Its date has a character that no date has."
  }
}

fn first_stray(layout: Layout, code: [u8]) -> Text {
  for character in code.utf8_lossy().chars {
    if not layout.alphabet.characters.contains("{character}") { return "{character}" }
  }

  panic("the code has no stray character")
}
