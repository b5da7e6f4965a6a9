import widgets/toasts
import ../alphabet { Preset, all_characters, fewest_characters }
import ../workshop
import ./segmented { Segmented }

// The alphabet, to choose whole or a character at a time.
pub view Keypad() {
  live alphabet = workshop.design.layout.alphabet

  <Segmented
    label="Ready-made alphabets"
    options={Preset.all}
    chosen={Preset.all.first_where(preset => preset.alphabet() == @alphabet)}
    title={preset => preset.title}
    on.choose={workshop.change_layout(it => it.alphabet = value.alphabet())}
  />
  <div class="keypad" role="group" aria-label="Characters in the alphabet">
    for character in all_characters.bytes {
      <button
        class="plain"
        aria-label="Use {Char(character)}"
        aria-pressed={@alphabet.has(character)}
        on.click={toggle(character)}
      >
        "{Char(character)}"
      </button>
    }
  </div>
}

fn toggle(character: u8) {
  if workshop.design.layout.alphabet.toggled(character) is some(alphabet) {
    workshop.change_layout(it => it.alphabet = alphabet)
  } else {
    toasts.show("An alphabet needs at least {fewest_characters} characters. Add another first.")
  }
}
