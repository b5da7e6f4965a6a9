import widgets/toasts
import ../alphabet { Preset, all_characters, fewest_characters }
import ../mistakes { look_alikes_in, sound_alikes_in }
import ../workshop
import ./segmented { Segmented }

// The alphabet, to choose whole or a character at a time.
pub view Keypad() {
  live alphabet = workshop.design.layout.alphabet

  <Segmented
    label="Ready-made alphabets"
    options={Preset.all}
    chosen={Preset.all.first_where(preset => preset.alphabet() == @alphabet)}
    title={preset => preset.title}
    on.choose={workshop.change_layout(it => it.alphabet = value.alphabet())}
  />
  <div class="keypad" role="group" aria-label="Characters in the alphabet">
    for character in all_characters.bytes {
      <button
        class="plain"
        aria-label="Use {Char(character)}"
        aria-pressed={@alphabet.has(character)}
        on.click={toggle(character)}
      >
        "{Char(character)}"
      </button>
    }
  </div>
  <dl>
    <Confusable title="Look alike" groups={look_alikes_in(@alphabet)}/>
    <Confusable title="Sound alike" groups={sound_alikes_in(@alphabet)}/>
  </dl>
}

view Confusable(title: Str, groups: [Text]) {
  <dt>{title}</dt>
  <dd>
    {if groups.is_empty() { "none" } else { groups.join(" ") }}
  </dd>
}

fn toggle(character: u8) {
  if workshop.design.layout.alphabet.toggled(character) is some(alphabet) {
    workshop.change_layout(it => it.alphabet = alphabet)
  } else {
    toasts.show("An alphabet needs at least {fewest_characters} characters. Add another first.")
  }
}
