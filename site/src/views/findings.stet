import icons { Icon }
import ../load { peak }
import ../naming { mention }
import ../printing
import ../refusal { Refusal, Remedy, refusals }
import ../survey { Survey }
import ../wording { date_text, trial_text }
import ../workshop
import ./older_tags { OlderTags }

// Whether the design is accepted, and the answers to the supervisor's questions about it.
pub view Findings() {
  <div class="findings">
    <Verdict/>
    <BusiestWeek/>
    <ComingRound/>
    if workshop.survey is some(survey) { <MixUps survey={survey}/> }
  </div>
}

view Verdict() {
  <div class="verdict" class.is-refused={workshop.desk is none} role="status" tabindex="-1">
    if workshop.desk is none {
      <h2><Icon name={icons.octagon_x}/>"Scheme refused"</h2>
      for refusal in refusals(workshop.design) key refusal.reason { <Reason refusal={refusal}/> }
    } else {
      <h2><Icon name={icons.badge_check}/>"Scheme accepted"</h2>
      <p>"No code repeats while its item is kept."</p>
    }
  </div>
}

view Reason(refusal: Refusal) {
  <p class="reason">
    <span>{refusal.reason}</span>
    if refusal.remedy is some(remedy) {
      <button class="small" on.click={take_remedy(remedy)}>{remedy.title()}</button>
    } else {
      <b>{refusal.advice}</b>
    }
  </p>
}

fn take_remedy(remedy: Remedy) {
  tagged = printing.log.tagged_places(workshop.design, workshop.today)
  new_id = workshop.new_place_id()
  workshop.change(it => remedy.apply(edit it, tagged, new_id))
}

view BusiestWeek() {
  live design = workshop.design
  live serials = @design.serials_a_day()

  if peak(@design) is some(worst) {
    fits = worst.count <= @serials
    <Finding
      id="busiest-week"
      question="The busiest week"
      answer={if fits { "Fits" } else { "Runs out" }}
      tone={if fits { :good } else { :bad }}
    >
      <Meter used={worst.count} available={@serials}/>
      <p>
        "{mention(@design.places[worst.place].name)} takes in {worst.count.with_noun("item", "items")} on "
        "{worst.weekday.title}, and has {@serials.with_commas()} codes a day."
      </p>
    </Finding>
  }
}

view ComingRound() {
  live design = workshop.design
  live repeat = @design.layout.dating.next_repeat(@design.layout.alphabet.size(), workshop.today)
  live longest = @design.period().longest()

  <Finding
    id="coming-round"
    question="Codes come round"
    answer="After {@design.cycle().with_commas()} days{if @design.layout.dating is :count(_) { "" } else { " or more" }}"
    tone={if @longest < @design.cycle() { :good } else { :bad }}
  >
    <Meter used={@longest} available={@design.cycle()}/>
    <p>
      "Items are kept for {@design.keep_days.with_noun("day", "days")}"
      if @design.clear_out is some(weekday) {
        ", or up to {@longest.with_commas()} until {weekday.title}'s clear-out"
      }
      "."
      if @repeat is some(day) {
        " Today's codes return on " <span class="day">"{date_text(day)}."</span>
      }
    </p>
  </Finding>
}

view MixUps(survey: Survey) {
  slips = survey.trial_of(:slip)
  swaps = survey.trial_of(:swap)
  (answer, tone) = headline(slips.is_always_caught, swaps.is_always_caught)

  <Finding id="mix-ups" question="Misreadings" answer={answer} tone={tone}>
    <p>"One wrong character: " <b>{trial_text(slips)}</b></p>
    <p>"Neighbors swapped: " <b>{trial_text(swaps)}</b></p>
    <OlderTags/>
  </Finding>
}

table headline(catches_slips: Bool, catches_swaps: Bool) -> (Str, Tone) {
  true  | true  => ("Every slip and swap is caught", :good)
  true  | false => ("Every slip is caught", :good)
  false | _     => ("Slips can go unnoticed", :fair)
}

type Tone = good | fair | bad

view Finding(id: HtmlName, question: Str, answer: Str, tone: Tone, children: view()) {
  <section id={id} class="finding {tone.name}">
    <header><h3>{question}</h3><strong>{answer}</strong></header>
    children()
  </section>
}

view Meter(used: Int, available: Int) {
  <div class="meter" aria-hidden="true">
    <div style.width="{(100.0 * F64(min(used, available)) / F64(available)).round_to(1)}%"></div>
  </div>
}
