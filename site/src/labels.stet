// The labels that tags are printed on. All lengths are in millimeters.
import json { Json }

pub table Paper | title: Str | width: F64 | height: F64 {
  a4            | "A4"       | 210.0      | 297.0
  letter        | "Letter"   | 215.9      | 279.4
}

// These are common sheets of labels. Each is centered on its paper, with `gap` between columns and
// none between rows.
pub table Label | title: Str | width: F64 | height: F64 | columns: Int | rows: Int | gap: F64
    | paper: Paper {
  luggage  | "Luggage"  | 99.1  | 57.0 | 2 | 5  | 2.5 | :a4
  standard | "Standard" | 63.5  | 38.1 | 3 | 7  | 2.5 | :a4
  small    | "Small"    | 45.7  | 25.4 | 4 | 10 | 2.6 | :a4
  key_fob  | "Key fob"  | 38.1  | 21.2 | 5 | 13 | 2.5 | :a4
  shipping | "Shipping" | 101.6 | 50.8 | 2 | 5  | 4.8 | :letter
  address  | "Address"  | 66.7  | 25.4 | 3 | 10 | 3.2 | :letter
}

pub Label is Json

// In the usual monospaced fonts, as a share of the font's size.
const character_width = 0.62
const capital_height = 0.7

// Below this, a code is hard to read at arm's length.
const smallest_clear_height = 3.0

pub fn Label.per_sheet(self) -> Int { @columns * @rows }

// The labels to leave blank, or none if that many can't have been used. A sheet that's put in the
// printer has at least one left.
pub fn Label.blanks(self, used: Int?) -> Int? {
  if used is some(count) and 0 <= count < @per_sheet() { count } else { none }
}

pub fn Label.margin(self) -> F64 { @height * 0.1 }

// The text starts to the right of the punched hole.
pub fn Label.text_left(self) -> F64 { @margin() + @width * 0.1 }

pub fn Label.text_width(self) -> F64 { @width - @text_left() - @margin() }

// The code is as large as will fit. `length` counts its separators too.
pub fn Label.font_size(self, length: Int) -> F64 {
  min(@text_width() / (F64(max(length, 1)) * character_width), @height * 0.34)
}

pub fn Label.letter_height(self, length: Int) -> F64 { @font_size(length) * capital_height }

pub fn Label.is_legible(self, length: Int) -> Bool {
  @letter_height(length) >= smallest_clear_height
}

// The longest line of small print is a pair of dates.
pub fn Label.small_font_size(self) -> F64 { min(@text_width() / 17.5, @height * 0.1) }

pub fn Label.size_text(self) -> Text { "{@width.to_fixed(1)} × {@height.to_fixed(1)} mm" }
