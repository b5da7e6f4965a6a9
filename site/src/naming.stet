// The names that people type: when two are the same, and how one is shown. A name goes in a
// sentence through `mention`, since one that reads from right to left would otherwise draw the
// digits and punctuation around it into its own order.
import unicode

const start_isolate = "\u{2068}"
const end_isolate = "\u{2069}"

// What all spellings of a name have in common. Case makes no difference, and nor do spaces at
// either end or how an accent was typed. Whatever is kept by a place's name is kept by this.
pub type NameKey { text: Text }

pub fn NameKey.new(name: Str) -> NameKey { NameKey { text: unicode.name_key(name) } }

// Comparing the text first changes no answer. It saves making two keys for each match, and the log
// has thousands of names to compare.
pub fn is_same_name(one: Str, other: Str) -> Bool { one == other or NameKey(one) == NameKey(other) }

// The name where nothing follows it, as on a label or in a list of choices.
pub fn title(name: Str) -> Text {
  if name.is_blank() { "Unnamed place" } else { name.trim() }
}

// The name in a sentence, where it moves nothing around it. This uses unseen characters and not
// markup, so that it holds in text that's copied or downloaded too. Most names need none, and get
// none.
pub fn mention(name: Str) -> Text {
  plain = without_controls(title(name))
  for character in plain.chars {
    if is_right_to_left(character) { return "{start_isolate}{plain}{end_isolate}" }
  }

  plain
}

// The label of the field for a place's number on a day. It's for screen readers, and for the notice
// of a bad entry, so it has no unseen characters.
pub fn field_label(name: Str, day: Str) -> Text { "{without_controls(title(name))} on {day}" }

// A pasted name can have characters that set a direction for what follows, or end an isolate early.
fn without_controls(name: Str) -> Text {
  var plain = ""
  for character in name.chars {
    match character {
      '\u{202a}'..='\u{202e}' | '\u{2066}'..='\u{2069}' => {}
      '\n' | '\r' | '\u{1c}'..='\u{1e}' | '\u{85}' | '\u{2029}' => plain.push(' ')
      else => plain.push_char(character)
    }
  }

  plain
}

// The blocks that Unicode sets aside for such scripts, and its unseen right-to-left mark.
fn is_right_to_left(character: Char) -> Bool {
  character is '\u{590}'..='\u{8ff}' | '\u{200f}' | '\u{fb1d}'..='\u{fdff}'
      | '\u{fe70}'..='\u{fefe}'
    or character is '\u{10800}'..='\u{10fff}' | '\u{1e800}'..='\u{1efff}'
}
