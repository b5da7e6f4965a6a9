import ../design { Design }
import ../layout { Layout }

// What the character at a position is for. It names the class that colors it.
pub fn role_at(layout: Layout, position: Int) -> Literal {
  match layout.part_at(position) {
    some(:place) => "place"
    some(:date) => "date"
    some(:serial) => "serial"
    none => "check"
  }
}

// Draws a code's text just as it's given, with each part in its own color. It may be a misreading,
// and then the positions where it differs from the bare code `original` are marked.
pub view Code(design: Design, text: Str, original: [u8] = [], ...span) {
  live separator = design.separator.character

  <span class="code" translate="no" ...>
    for at, character in text.bytes key at {
      is_separator = character == @separator
      position = text.bytes[..at].count(earlier => earlier != @separator)
      <span
        class={if is_separator { "separator" } else { role_at(design.layout, position) }}
        class.changed={
          not is_separator and original.get(position) is some(was) and was != character
        }
      >
        "{Char(character)}"
      </span>
    }
  </span>
}
