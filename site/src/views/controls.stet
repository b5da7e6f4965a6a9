import icons { Icon }
import ../grouping { Grouping, Separator }
import ../labels { Label }
import ../period { Weekday }
import ../workshop
import ./checks { Checks }
import ./code { Code }
import ./keypad { Keypad }
import ./older_tags { OlderTags }
import ./parts { Parts }
import ./segmented { Segmented }

pub view Controls() {
  live design = workshop.design

  <aside class="controls" aria-label="The scheme's settings">
    <Reminder/>
    <section>
      <label class="keep">
        "Days that items are kept"
        <input
          inputmode="numeric"
          value={@design.keep_days}
          on.change={workshop.change(it => it.keep_days = value)}
        />
      </label>
      <label class="keep">
        "Clear-out day"
        <select value={@design.clear_out} on.change={workshop.change(it => it.clear_out = value)}>
          <option value="">"Every day"</option>
          for weekday in Weekday.all { <option value={weekday.name}>{weekday.title}</option> }
        </select>
      </label>
    </section>
    <section>
      <header><h2>"Parts"</h2><small>"Drag into order, and set each one's length"</small></header>
      <Parts/>
    </section>
    <section>
      <header>
        <h2>"Alphabet"</h2><small>"{@design.layout.alphabet.size()} characters"</small>
      </header>
      <Keypad/>
    </section>
    <section>
      <header><h2>"Check character"</h2></header>
      <Checks/>
      <small>
        "A slip is one wrong character, and a swap is two neighbors changing places. "
        "A tick means that every one is caught, in every code. For both ticks, try an alphabet "
        "of 23, 29 or 31 characters."
      </small>
      <OlderTags/>
    </section>
    <button class="more" on.click={Window.scroll_into_view("label-settings")}>
      <Icon name={icons.chevrons_down}/>
      "Grouping and Label"
    </button>
    <section>
      <header><h2>"Grouping"</h2></header>
      <Groups/>
    </section>
    <section id="label-settings">
      <header><h2>"Label"</h2></header>
      <LabelSize/>
    </section>
  </aside>
}

// On a phone the tag scrolls out of sight, so its code and the verdict stay above the settings.
view Reminder() {
  <div class="reminder" aria-hidden="true">
    <Code design={workshop.design} text={workshop.design.code(workshop.sample) else ""}/>
    if workshop.desk is none {
      <span class="badge danger">"Refused"</span>
    } else {
      <span class="badge success">"Accepted"</span>
    }
  </div>
}

view Groups() {
  <Segmented
    label="Grouping"
    options={Grouping.all}
    chosen={workshop.design.grouping}
    title={grouping => grouping.title}
    on.choose={workshop.change(it => it.grouping = value)}
  />
  if workshop.design.grouping != :solid {
    <Segmented
      label="Separator"
      options={Separator.all}
      chosen={workshop.design.separator}
      title={separator => separator.title}
      on.choose={workshop.change(it => it.separator = value)}
    />
  }
}

view LabelSize() {
  live label = workshop.design.label

  <select
    aria-label="Label size"
    value={@label}
    on.change={workshop.change(it => it.label = value)}
  >
    for choice in Label.all {
      <option value={choice.name}>
        "{choice.title}, {choice.size_text()}, {choice.paper.title}"
      </option>
    }
  </select>
  if workshop.design.code(workshop.sample) is some(code) {
    <small class="letter-height" class.danger={not @label.is_legible(code.size)}>
      "The code prints about {@label.letter_height(code.size).to_fixed(1)} mm tall."
      if not @label.is_legible(code.size) {
        " That's hard to read, so try a larger label or fewer groups."
      }
    </small>
  }
}
