// Phrases that several parts of the page share.
import time { Date, DayNumber }
import zone
import ./design { Design, Tag }

// The month is spelled out, since 8/1 means different days to different guests.
pub fn date_text(day: DayNumber) -> Text {
  zone.format("%-d %b %Y", Date.from_day_number(day).start_of_day())
}

pub fn tag_text(design: Design, tag: Tag) -> Text {
  "{design.places[tag.place].title()}, {date_text(tag.day)}, item {tag.serial.with_commas()}"
}
