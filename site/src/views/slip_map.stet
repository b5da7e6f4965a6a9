import ../desk { Desk }
import ../grouping { bare }
import ../mistakes { Outcome, confusions, outcome, replaced }
import ../survey { Tally }
import ../wording { reading_text }
import ../workshop
import ./code { Code, role_at }

// One character of the sample's code, and what it's taken for.
data Slip { at: Int, character: u8 }

// Every single-character misreading of the sample tag, with a row for each of its characters.
pub view SlipMap(desk: Desk) {
  live design = desk.scheme.design
  live code = bare(@design.code(workshop.sample) else "")
  live outcomes = outcomes_of(desk, @code)
  live tally = tally_of(@outcomes)

  <section class="tool" id="slip-map">
    <header>
      <hgroup>
        <h2>"Every slip on the sample tag"</h2>
        <p>
          "Each row is one character of the code, and each square is what it might be read as. "
          "A ring marks one that looks or sounds like it."
        </p>
      </hgroup>
    </header>
    <Squares key={@code} desk={desk} code={@code} outcomes={@outcomes} summary={summary(@tally)}/>
  </section>
}

view Squares(desk: Desk, code: [u8], outcomes: Map<Slip, Outcome>, summary: Str) {
  var pointed: Slip? = none
  live design = desk.scheme.design

  <div class="map" role="img" aria-label={summary}>
    for at, original in code key at {
      likely = confusions(original)
      <b class={role_at(@design.layout, at)}>"{Char(original)}"</b>
      <div class="squares">
        for character in @design.layout.alphabet.characters.bytes {
          slip = Slip { at, character }
          <span
            class={shade(outcomes.get(slip))}
            class.likely={likely.has(character)}
            class.pointed={@pointed == slip}
            on.pointerenter={@pointed = slip}
          >
            "{Char(character)}"
          </span>
        }
      </div>
    }
  </div>
  <p class="caption">
    if @pointed is some(slip) and outcomes.has(slip) {
      misreading = replaced(code, slip.at, slip.character)
      <Code design={@design} text={@design.grouped(misreading)} original={code}/>
      <span>{reading_text(desk, misreading)}</span>
    } else {
      <span>"Point at a square to see what the desk would say."</span>
    }
    <small>{summary}</small>
  </p>
}

fn outcomes_of(desk: Desk, code: [u8]) -> Map<Slip, Outcome> {
  var outcomes = Map<Slip, Outcome>()
  for at, original in code {
    for character in desk.scheme.design.layout.alphabet.characters.bytes {
      if character == original { continue }
      outcomes[Slip { at, character }] = outcome(desk, replaced(code, at, character))
    }
  }

  outcomes
}

fn tally_of(outcomes: Map<Slip, Outcome>) -> Tally {
  var tally = Tally {}
  for _, found in outcomes { tally.add(found) }

  tally
}

fn summary(tally: Tally) -> Text {
  "Of {tally.total()}: {tally.caught} caught, {tally.names_nothing} naming no item, {tally.passed} passing"
}

table shade(found: Outcome?) -> Literal {
  none                 => "original"
  some(:caught)        => "caught"
  some(:names_nothing) => "names_nothing"
  some(:passes(_))     => "passes"
}
