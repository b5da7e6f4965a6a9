// Phrases that several parts of the page share.
import time { Date, DayNumber }
import zone
import ./design { Design, Tag }
import ./survey { Trial }

// The month is spelled out, since 8/1 means different days to different guests.
pub fn date_text(day: DayNumber) -> Text {
  zone.format("%-d %b %Y", Date.from_day_number(day).start_of_day())
}

pub fn tag_text(design: Design, tag: Tag) -> Text {
  "{design.places[tag.place].title()}, {date_text(tag.day)}, item {tag.serial.with_commas()}"
}

// A survey that finds nothing isn't a promise, so only a proved result says "always".
pub fn trial_text(trial: Trial) -> Text {
  (passed, tried) = (trial.tally.passed, trial.tally.total())
  if trial.is_always_caught { return "always caught" }
  if tried == 0 { return "none to try" }
  if passed == 0 { return "none of {tried.with_commas()} passed" }
  "{passed.with_commas()} of {tried.with_commas()} passed"
}
