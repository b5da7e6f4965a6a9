// A code is printed in groups, to help the eye and the ear. Reading ignores the groups, and
// ignores case too.
import json { Json }
import ./alphabet { is_code_character }
import ./layout { Layout }

pub table Grouping | title: Str {
  by_part          | "By part"
  twos             | "Twos"
  threes           | "Threes"
  fours            | "Fours"
  solid            | "None"
}

pub table Separator | title: Str | character: u8 {
  dash              | "Dash"     | '-'
  space             | "Space"    | ' '
  dot               | "Dot"      | '.'
}

pub Grouping is Json
pub Separator is Json

// Whether a separator comes before the character at this position.
pub fn Grouping.breaks_before(self, layout: Layout, position: Int) -> Bool {
  position > 0 and match self {
    :by_part => layout.part_at(position) != layout.part_at(position - 1)
    :twos => position % 2 == 0
    :threes => position % 3 == 0
    :fours => position % 4 == 0
    :solid => false
  }
}

pub fn Grouping.apply(self, layout: Layout, separator: Separator, code: [u8]) -> Text {
  require every character in code { is_code_character(character) or character == '?' }
  claim bare(result) == code

  var text = ""
  for position, character in code {
    invariant spelling(text) == code[..position].map(byte => Int(byte))

    if @breaks_before(layout, position) {
      proof utf8_push(text, separator.character)
      text.push(separator.character)
    }

    proof utf8_push(text, character)
    text.push(character)
  }

  proof bytes_are_characters(code)
  proof utf8_back(bare(text), code)
  text
}

// The characters that count in what was printed or typed: all but its separators, in capitals.
pub spec fn spelling(text: [u8]) -> [Int] {
  utf8_chars(text)
    .filter(point => {
      point is not '-' | ' ' | '.' | '/' | '\t' | 0xa0 | 0x2010 | 0x2011 | 0x2013 | 0x2014
    })
    .map(point => if 'a' <= point <= 'z' { point - 'a' + 'A' } else { point })
}

// The only way in which text becomes a code, whether it's from a tag or from the keyboard.
pub fn bare(text: Str) -> List<u8> {
  claim is_utf8(result) and utf8_chars(result) == spelling(text)
  claim never panics
  claim terminates

  var code = ""
  for character in text.chars {
    // The code is no longer than the text, so proofs know that there's room for it.
    invariant code.size + _rest.size <= text.size

    if not is_separator(character) { code.push_char(character.upper_ascii()) }
  }

  code.into_bytes()
}

// A code that's pasted from an email may have been given long dashes, or spaces that don't break.
fn is_separator(character: Char) -> Bool {
  character is '-' | ' ' | '.' | '/' | '\t'
    or character is '\u{a0}' | '\u{2010}' | '\u{2011}' | '\u{2013}' | '\u{2014}'
}

// Each of a code's characters is one byte.
pub proof fn bytes_are_characters(code: [u8]) {
  require every byte in code { byte < 128 }
  claim is_utf8(code) and utf8_chars(code) == code.map(byte => Int(byte))
}
