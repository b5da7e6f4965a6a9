import fields
import icons { Icon }
import extra/data_table
import ../design { Design }
import ../desk { Desk }
import ../load { is_unusual }
import ../survey { MixUp, Survey, Trial, most_examples }
import ../wording { tag_text, trial_text }
import ../workshop
import ./code { Code }
import ./older_tags { OlderTags }
import ./slip_map { SlipMap }

pub view Misreadings(desk: Desk) {
  survey = workshop.survey else return

  <Tallies survey={survey}/>
  <SlipMap desk={desk}/>
  <Examples design={desk.scheme.design} survey={survey}/>
}

view Tallies(survey: Survey) {
  <section class="tool">
    <header>
      <hgroup>
        <h2>"Which mistakes get through"</h2>
        <p>
          "Each was tried on {survey.tag_count.with_noun("tag", "tags")} from a full shelf. "
          "“Always” goes further, and holds for every code."
        </p>
      </hgroup>
      <ul class="legend">
        <li><i class="caught"></i>"Caught"</li>
        <li><i class="names_nothing"></i>"Names no item"</li>
        <li><i class="passes"></i>"Passes as another"</li>
      </ul>
    </header>
    <ul class="trials">
      for trial in survey.trials key trial.mistake { <TrialBar trial={trial}/> }
    </ul>
    <OlderTags/>
  </section>
}

view TrialBar(trial: Trial) {
  live tally = trial.tally

  <li id="trial-{trial.mistake.name}">
    <span>{trial.mistake.title} " " <small>{trial.mistake.example}</small></span>
    <span
      class="bar"
      role="img"
      aria-label="{@tally.caught} caught, {@tally.names_nothing} name no item, {@tally.passed} pass"
    >
      if @tally.caught > 0 { <i class="caught" style.flex-grow={@tally.caught}></i> }
      if @tally.names_nothing > 0 {
        <i class="names_nothing" style.flex-grow={@tally.names_nothing}></i>
      }
      if @tally.passed > 0 { <i class="passes" style.flex-grow={@tally.passed}></i> }
    </span>
    <span class="result" class.success={trial.is_always_caught} class.danger={@tally.passed > 0}>
      if trial.is_always_caught { <Icon name={icons.shield_check}/> }
      {trial_text(trial)}
    </span>
  </li>
}

// The search looks in these fields, so each code is here both as it's shown and with no separators.
data Row {
  id: Text,
  mistake: Text,
  code: Text,
  misreading: Text,
  bare_code: Text,
  bare_misreading: Text,
  taken_for: Text,
}

Row is fields.Fields

fn row(design: Design, trial: Trial, mix_up: MixUp) -> Row {
  bare_code = mix_up.code.utf8_lossy()
  note = if is_unusual(design, mix_up.taken_for) { " (unusually high)" } else { "" }
  Row {
    id: "{trial.mistake.name} {bare_code}",
    mistake: trial.mistake.title,
    code: design.grouped(mix_up.code),
    misreading: design.grouped(mix_up.misreading),
    bare_code,
    bare_misreading: mix_up.misreading.utf8_lossy(),
    taken_for: tag_text(design, mix_up.taken_for) + note,
  }
}

view Examples(design: Design, survey: Survey) {
  live rows = survey.trials.flat_map(trial => trial.examples.map(it => row(design, trial, it)))
  live columns = [
    data_table.column("mistake", "Mistake", filter: true),
    data_table.column("code", "On the tag", also_shows: ["bare_code"]),
    data_table.column("misreading", "Read as", also_shows: ["bare_misreading"]),
    data_table.column("taken_for", "Passes as", sortable: false),
  ]
  var query = data_table.Query { page_size: 10 }
  live table = data_table.table(@rows, it => it.id, @columns, @query, on.query: @query = value)

  <section class="tool" id="examples">
    <header>
      <hgroup>
        <h2>"Misreadings that pass as another item"</h2>
        <p>
          "The desk would take each of these for a valid code. Up to {most_examples} of a kind are shown."
        </p>
      </hgroup>
    </header>
    <data_table.DataTable
      class="in-pane"
      table={@table}
      label="Misreadings that pass"
      empty="None of those tried would pass."
    >
      view cell(it, field) {
        match field {
          "code" => <Code design={design} text={it.code}/>
          "misreading" => <Code design={design} text={it.misreading} original={it.bare_code}/>
          else => "{@table.cell_text(it, field)}"
        }
      }
    </data_table.DataTable>
  </section>
}
