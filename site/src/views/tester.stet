import icons { Icon }
import ../design { Tag }
import ../desk { Desk }
import ../grouping { bare }
import ../load { is_unusual }
import ../mistakes { Mistake }
import ../phone { guesses, say_aloud }
import ../printing
import ../wording { date_text, item_text, reading_text, tag_text }
import ../workshop
import ./code { Code }

// This outlasts the tab, so that a code can be tried again under another design.
var typed = ""

// The box for testing codes.
pub view Tester(desk: Desk) {
  live code = bare(@typed)

  <section class="tool">
    <header>
      <hgroup>
        <h2>"Test a code"</h2>
        <p>"Type it as you'd hear it. Capitals, spaces and dashes make no difference."</p>
      </hgroup>
    </header>
    <input
      class="entry"
      aria-label="Code to test"
      autocomplete="off"
      autocapitalize="characters"
      spellcheck="false"
      placeholder={desk.scheme.design.code(workshop.sample)}
      value={edit @typed}
    />
    <div class="row">
      <span class="muted">"Try the sample tag"</span>
      <button class="small" on.click={enter(desk, bare_sample(desk))}>"As printed"</button>
      <button class="small" on.click={misread(desk, :slip)}>"With a slip"</button>
      <button class="small" on.click={misread(desk, :swap)}>"With a swap"</button>
    </div>
    <div class="answer" role="status">
      if @code.is_empty() {
        <p class="muted">"The answer appears here as you type."</p>
      } else if desk.read(@typed) is :item(tag) {
        <Found desk={desk} code={@code} tag={tag}/>
      } else {
        <Rejected desk={desk} code={@code}/>
      }
      if printing.log.misread_tag(desk, [@code]) is some(printed) {
        <p class="warning">
          "Before the scheme was changed, this code may have been printed for "
          "{item_text(printed.name, printed.day, printed.serial)}."
        </p>
      }
    </div>
  </section>
}

view Found(desk: Desk, code: [u8], tag: Tag) {
  live design = desk.scheme.design
  live other_dates = printing.log.other_keep_to_dates(@design, tag)

  <h3 class="success"><Icon name={icons.circle_check}/>"This is a valid code"</h3>
  <dl>
    <div>
      <dt>"Place"</dt><dd class="place">{@design.places.get(tag.place)?.title() else ""}</dd>
    </div>
    <div><dt>"Date"</dt><dd class="date">{date_text(tag.day)}</dd></div>
    <div><dt>"Serial"</dt><dd class="serial">{tag.serial.with_commas()}</dd></div>
    <div><dt>"Kept until"</dt><dd>{date_text(@design.keep_to(tag.day))}</dd></div>
  </dl>
  <p>"Read it back: " <q>{say_aloud(@design, code)}</q></p>
  if not @other_dates.is_empty() {
    <p class="warning">
      "This item has a tag that says "
      "{@other_dates.map(date => "“Keep to {date_text(date)}”").join(", and one that says ")}."
    </p>
  }
  if printing.log.may_have_dropped(tag) {
    <p class="warning">
      "This code may be on a tag that's no longer on record, which may show an earlier date or "
      "another place."
    </p>
  }
  if tag.day > desk.today {
    <p class="warning">"That date hasn't come yet, so ask again."</p>
  }
  if is_unusual(@design, tag) {
    <p class="warning">"That's more items than this place had on its busiest day, so ask again."</p>
  }
}

view Rejected(desk: Desk, code: [u8]) {
  live found = guesses(desk, code)

  <h3 class="danger"><Icon name={icons.circle_x}/>"This isn't the code of any item"</h3>
  <p class="why">{reading_text(desk, code)}</p>
  if not @found.is_empty() {
    <p class="muted">"Ask whether the tag says:"</p>
    <div class="guesses">
      for guess in @found key guess.tag {
        <button on.click={enter(desk, guess.code)}>
          <Code
            design={desk.scheme.design}
            text={desk.scheme.design.grouped(guess.code)}
            original={code}
          />
          " "
          <small>{tag_text(desk.scheme.design, guess.tag)}</small>
        </button>
      }
    </div>
  }
}

fn bare_sample(desk: Desk) -> List<u8> { bare(desk.scheme.design.code(workshop.sample) else "") }

fn enter(desk: Desk, code: [u8]) { @typed = desk.scheme.design.grouped(code) }

fn misread(desk: Desk, mistake: Mistake) {
  choices = mistake.misreadings(desk.scheme.design.layout.alphabet, bare_sample(desk))
  if not choices.is_empty() { enter(desk, choices[Random.below(choices.size)]) }
}
