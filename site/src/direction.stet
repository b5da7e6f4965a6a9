// Putting a name in a sentence. Left to itself, one that reads from right to left draws the digits
// and punctuation around it into its own order.

const start_isolate = "\u{2068}"
const end_isolate = "\u{2069}"

// The name, in a form that moves nothing around it. This uses unseen characters and not markup, so
// that it holds in text that's copied or downloaded too. Most names need none, and get none.
pub fn isolated(name: Str) -> Text {
  plain = without_controls(name)
  for character in plain.chars {
    if is_right_to_left(character) { return "{start_isolate}{plain}{end_isolate}" }
  }

  plain
}

// A pasted name can have characters that set a direction for what follows, or end an isolate early.
pub fn without_controls(name: Str) -> Text {
  var plain = ""
  for character in name.chars {
    match character {
      '\u{202a}'..='\u{202e}' | '\u{2066}'..='\u{2069}' => {}
      '\n' | '\r' | '\u{1c}'..='\u{1e}' | '\u{85}' | '\u{2029}' => plain.push(' ')
      else => plain.push_char(character)
    }
  }

  plain
}

// The blocks that Unicode sets aside for such scripts, and its unseen right-to-left mark.
fn is_right_to_left(character: Char) -> Bool {
  character is '\u{590}'..='\u{8ff}' | '\u{200f}' | '\u{fb1d}'..='\u{fdff}'
      | '\u{fe70}'..='\u{fefe}'
    or character is '\u{10800}'..='\u{10fff}' | '\u{1e800}'..='\u{1efff}'
}
