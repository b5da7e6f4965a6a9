import ../design { Design }
import ../layout { Layout }

// What the character at a position is for. It names the class that colors it.
pub fn role_at(layout: Layout, position: Int) -> Literal {
  match layout.part_at(position) {
    some(:place) => "place"
    some(:date) => "date"
    some(:serial) => "serial"
    none => "check"
  }
}

// Draws a code in its groups, with each part in its own color. `code` has no separators, and may be
// a misreading. The positions where it differs from `original` are marked.
pub view Code(design: Design, code: [u8], original: [u8] = [], ...span) {
  <span class="code" translate="no" ...>
    for at, character in code key at {
      if design.grouping.breaks_before(design.layout, at) {
        <span class="separator">"{Char(design.separator.character)}"</span>
      }

      <span
        class={role_at(design.layout, at)}
        class.changed={original.get(at) is some(was) and was != character}
      >
        "{Char(character)}"
      </span>
    }
  </span>
}
