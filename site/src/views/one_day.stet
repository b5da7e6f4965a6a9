import time { Date }
import ../batch { Batch, Obstacle, largest_batch }
import ../design { Design }
import ../desk { Desk }
import ../naming { is_same_name }
import ../plan { Hitch, Plan }
import ../print_log { RepeatedCode }
import ../printing
import ../wording { date_text, repeat_text }
import ./printout { Preview, PrintButton }

pub view OneDay(desk: Desk, edit used: Int?) {
  // Undo or another tab can move the places about, so a position wouldn't do.
  var chosen = desk.scheme.design.places[0].name
  var date: Date? = Date.from_day_number(desk.today)
  var first: Int? = next_serial(desk, 0, Date.from_day_number(desk.today))
  var count: Int? = one_sheet(desk.scheme.design, @first, @used)
  var is_count_typed = false

  live design = desk.scheme.design
  live place = @design.places.find_where(it => is_same_name(it.name, @chosen))
  live batch = batch_of(@place, @date, @first, @count)
  live plan = plan_for(desk, @place, @batch)
  live printout = @plan.lay_out(@design.label, @used, false)
  live next = next_serial(desk, @place, @date)
  live is_reprint = @batch is some(wanted) and printing.log.is_reprint(@design, wanted)
  live is_forgotten = @batch is some(wanted) and printing.log.forgotten_serial(wanted.day) > 0

  fn start_from_next() { @first = next_serial(desk, @place, @date) }

  fn choose(at: Int?) {
    @chosen = @design.places[at else return].name
    start_from_next()
  }

  // The sheets stay as they are afterward, in case the printer jams or the dialog is canceled.
  fn record() {
    if @batch is some(printed) { printing.record(printed) }
  }

  task follow_the_label {
    restart on @design.label

    @is_count_typed = false
  }

  task fill_the_first_sheet {
    run while not @is_count_typed
    restart on @design, @first, @used

    @count = one_sheet(@design, @first, @used)
  }

  <div class="field-row screen-only">
    <label>
      "Place"
      <select value={@place} on.change={choose(value)}>
        for at, choice in @design.places key at { <option value="{at}">{choice.title()}</option> }
      </select>
    </label>
    <label>"Date" <input type="date" value={edit @date} on.input={start_from_next()}/></label>
    <label>"First serial" <input inputmode="numeric" value={edit @first}/></label>
    <label>
      "How many"
      <input inputmode="numeric" value={edit @count} on.input={@is_count_typed = true}/>
    </label>
    <label class="labels-used">
      "Labels already used" <input inputmode="numeric" value={edit @used}/>
    </label>
    <PrintButton
      can_print={() => @printout.can_print()}
      is_reprint={@is_reprint and @plan is not :stopped(:repeats_code(_, _))}
      on.record={record()}
    />
  </div>
  if @is_reprint and @printout.can_print() {
    <p class="alert warning screen-only" role="status">
      <span>
        "Serials up to {(@next - 1).with_commas()} {if @is_forgotten { "may have" } else { "have" }} "
        "been sent to the printer for this place and date. "
        "Print them again only to replace spoiled tags."
      </span>
      <button class="small" on.click={start_from_next()}>"Go on from {@next.with_commas()}"</button>
    </p>
  }
  <Preview design={@design} printout={@printout} on.go_on={@first = value}/>
}

// Fills what's left of the first sheet, unless the day's last serials are fewer.
fn one_sheet(design: Design, first: Int?, used: Int?) -> Int {
  labels_left = design.label.per_sheet() - (design.label.blanks(used) else 0)
  serials_left = design.serials_a_day() - max(first else 1, 1) + 1
  if serials_left > 0 { min(labels_left, serials_left) } else { labels_left }
}

fn next_serial(desk: Desk, place: Int?, date: Date?) -> Int {
  at = place else return 1
  day = date else return 1
  printing.log.last_serial(desk.scheme.design.places[at], day.day_number()) + 1
}

fn batch_of(place: Int?, date: Date?, first: Int?, count: Int?) -> Batch? {
  Batch { place: try place, day: (try date).day_number(), first: try first, count: try count }
}

fn plan_for(desk: Desk, place: Int?, wanted: Batch?) -> Plan {
  if place is none { return :stopped(:blocked(explain(desk, :no_such_place))) }
  batch =
    wanted else return :stopped(:blocked("Fill in the date, the first serial and how many tags."))

  tags = printing.log.tags_to_print(desk, batch) catch why {
    return :stopped(match why {
      Obstacle(obstacle) => :blocked(explain(desk, obstacle))
      RepeatedCode(repeat) => repeat_hitch(desk, batch, repeat)
    })
  }

  :ready([batch], tags)
}

fn repeat_hitch(desk: Desk, batch: Batch, repeat: RepeatedCode) -> Hitch {
  next_clear = printing.log.next_clear_serial(desk, batch)
  var why = "This sheet is refused, since {repeat_text(desk.scheme.design, repeat)}."
  if next_clear is none { why += " No higher serial leaves room for this many tags." }
  :repeats_code(why, next_clear)
}

fn explain(desk: Desk, obstacle: Obstacle) -> Text {
  match obstacle {
    :no_such_place => "Choose a place."
    :day_out_of_use =>
      "Choose a date from {date_text(desk.first_day())} to {date_text(desk.last_day())}."
    :bad_first => "Serials start from 1."
    :bad_count => "Print from 1 to {largest_batch} tags at a time."
    :too_few_serials(left) => {
      last = desk.scheme.design.serials_a_day().with_commas()
      "A day's serials end at {last}, which leaves room for {left.with_noun("tag", "tags")}."
    }
  }
}
