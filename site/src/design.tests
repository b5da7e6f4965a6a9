// A second way to make a code, written from the scheme's description. It shares no code with the
// first, so a change that would alter the codes on tags already printed fails here.
import time { Date }
import ./checksum { Method }
import ./desk { Today }
import ./helpers { Choices, day, lodge }
import ./layout { Part }

fn written(number: Int, digits: Str, width: Int) -> Text {
  if width == 0 { return "" }
  "{written(number / digits.size, digits, width - 1)}{Char(digits[number % digits.size])}"
}

pub fn model_part(design: Design, tag: Tag, part: Part) -> Text {
  alphabet = design.layout.alphabet.characters
  date = Date.from_day_number(tag.day)
  match (part, design.layout.dating) {
    (:place, _) => design.places[tag.place].mark
    (:serial, _) => written(tag.serial, alphabet, design.layout.serial_width)
    (:date, :count(width)) =>
      written((tag.day - day("2000-01-01")).floor_mod(alphabet.size.pow(width)), alphabet, width)
    (:date, :day_of_month) => written(date.day, alphabet[..10], 2)
    (:date, :day_of_year) => written(tag.day - day("{date.year}-01-01") + 1, alphabet[..10], 3)
    (:date, :month_and_day) =>
      written(date.month, alphabet[..10], 2) + written(date.day, alphabet[..10], 2)
  }
}

fn model_check(method: Method, alphabet: Str, payload: Str) -> Text {
  var total = 0
  for at, character in payload.bytes.reversed() {
    value = alphabet.bytes.find(character) else panic("not in the alphabet")
    total += match method {
      :barcode if at % 2 == 0 => 3 * value
      :luhn if at % 2 == 0 => 2 * value / alphabet.size + 2 * value % alphabet.size
      :weighted => (at + 2) * value
      else => value
    }
  }

  written((-total).floor_mod(alphabet.size), alphabet, 1)
}

pub fn model_code(design: Design, tag: Tag) -> Text {
  var parts = design.layout.part_order.map(part => model_part(design, tag, part))
  if design.layout.check is some(method) {
    parts.push(model_check(method, design.layout.alphabet.characters, parts.join("")))
  }

  groups = match design.grouping {
    :by_part => parts
    :twos => cut_into(parts.join(""), 2)
    :threes => cut_into(parts.join(""), 3)
    :fours => cut_into(parts.join(""), 4)
    :solid => cut_into(parts.join(""), 99)
  }

  groups.join(match design.separator {
    :dash => "-"
    :space => " "
    :dot => "."
  })
}

fn cut_into(code: Str, size: Int) -> List<Text> {
  code.bytes.chunks(size).list().map(group => group.utf8_lossy())
}

test "any design's codes are the ones that its description gives" (
  choices: Choices,
  grouping: Grouping,
  separator: Separator,
  found: Today,
  serial: u32,
) {
  design = choices.design(grouping, separator)
  tag = Tag { place: 1, day: found, serial: Int(serial) % design.serials_a_day() + 1 }
  expect design.code(tag) == model_code(design, tag)
}

test "a tag with no code shows the code's shape" {
  expect lodge.shown_code(Tag { place: 2, day: day("2027-01-08"), serial: 1 }) == "?-????-??"
}

test "a place keeps its identity through any renaming, and a new one has its own" {
  added = Place { ..lodge.places[0], id: "0b9f6c1e-5d52-4c0e-9a37-2f1d8e7b6a40" }
  expect added.identity() != lodge.places[0].identity()
  for first in [lodge.places[0], added] {
    var place = copy first
    for name in ["POOL", "Spa", ""] {
      place.rename(name)
      expect place.identity() == first.identity() and place.identity() != lodge.places[1].identity()
    }
  }
}
