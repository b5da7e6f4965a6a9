// A code is printed in groups, to help the eye and the ear. Reading ignores the groups, and
// ignores case too.
import json { Json }
import ./alphabet { is_code_character }
import ./layout { Layout }

pub table Grouping | title: Str {
  by_part          | "By part"
  twos             | "Twos"
  threes           | "Threes"
  fours            | "Fours"
  solid            | "None"
}

pub table Separator | title: Str | character: u8 {
  dash              | "Dash"     | '-'
  space             | "Space"    | ' '
  dot               | "Dot"      | '.'
}

pub Grouping is Json
pub Separator is Json

// Whether a separator comes before the character at this position.
pub fn Grouping.breaks_before(self, layout: Layout, position: Int) -> Bool {
  position > 0 and match self {
    :by_part => layout.part_at(position) != layout.part_at(position - 1)
    :twos => position % 2 == 0
    :threes => position % 3 == 0
    :fours => position % 4 == 0
    :solid => false
  }
}

pub fn Grouping.apply(self, layout: Layout, separator: Separator, code: [u8]) -> Text {
  require every character in code { is_code_character(character) }
  claim bare(result) == code

  var text = ""
  for position, character in code {
    if @breaks_before(layout, position) { text.push(separator.character) }
    text.push(character)
  }

  text
}

// The characters that count in what was printed or typed.
pub fn bare(text: Str) -> List<u8> {
  text.bytes.filter(byte => byte is not '-' | ' ' | '.' | '/' | '\t').map(upper_case)
}

fn upper_case(byte: u8) -> u8 {
  if byte is 'a'..='z' { byte - ('a' - 'A') } else { byte }
}
