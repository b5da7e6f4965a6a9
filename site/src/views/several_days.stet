import ../batch { Obstacle }
import ../desk { Desk }
import ../naming { mention }
import ../order_form { Dates, FormFault, highest_percent, most_dates }
import ../ordering
import ../plan { Plan }
import ../print_log { RepeatedCode }
import ../print_order { OrderRefusal, largest_order, order_tags, plan_order }
import ../printing
import ../wording { date_text, repeat_text }
import ./entries { DateField, NumberField }
import ./order_table { OrderTable }
import ./printout { Preview, PrintButton }

pub view SeveralDays(desk: Desk, edit used: Int?) {
  live design = desk.scheme.design
  live dates = ordering.form.shown_dates(desk)
  live plan = plan_for(desk)
  live batches = if @plan is :ready(planned, _) { planned } else { [] }
  live printout = @plan.lay_out(@design.label, @used, ordering.is_by_place)
  live is_reprint = ordering.printed_batches is not none
  live passed_over = @batches.filter(batch => {
    batch.count > 0
      and batch.first - 1 > printing.log.last_serial(@design.places[batch.place], batch.day)
  })

  fn set_dates(chosen: Dates) { ordering.change(it => it.dates = copy chosen) }

  <div class="tool screen-only">
    <fieldset class="ticks">
      <legend>"Places"</legend>
      for place in @design.places key place.name {
        <label>
          <input
            type="checkbox"
            checked={ordering.form.is_ticked(place)}
            on.change={ordering.change(it => it.tick(desk.scheme.design, place, checked))}
          />
          {place.title()}
        </label>
      }
    </fieldset>
    <div class="field-row">
      <label>
        "From"
        <DateField date={@dates.from} on.enter={set_dates(Dates { ..@dates, from: value })}/>
      </label>
      <label>
        "To"
        <DateField date={@dates.to} on.enter={set_dates(Dates { ..@dates, to: value })}/>
      </label>
      <label>
        "Percent of the busiest week"
        <NumberField
          number={ordering.form.percent}
          on.enter={ordering.change(it => it.set_percent(value))}
        />
      </label>
    </div>
    if @dates.days(desk) is some(days) and @design.places.any(it => ordering.form.is_ticked(it)) {
      <OrderTable desk={desk} days={days} batches={@batches}/>
    }
    <div class="field-row">
      <label>"Labels already used" <input inputmode="numeric" value={edit @used}/></label>
      <label class="by-place">
        <input
          type="checkbox"
          checked={ordering.is_by_place}
          on.change={ordering.set_by_place(checked)}
        />
        "Start each place on a new sheet"
      </label>
      <div class="send">
        <strong class="totals" role="status">
          if @printout is :sheets(sheets) {
            "{sheets.sum(sheet => sheet.tags.size).with_noun("tag", "tags")} on "
            "{sheets.size.with_noun("sheet", "sheets")}"
          }
        </strong>
        <PrintButton
          can_print={() => @printout.can_print()}
          is_reprint={@is_reprint}
          on.record={ordering.record(desk, @batches)}
        />
      </div>
    </div>
    if @is_reprint {
      <p class="alert warning" role="status">
        <span>"This order has been printed. Print it again only to replace spoiled tags."</span>
        <button class="small" on.click={ordering.start_afresh()}>"Work it out afresh"</button>
      </p>
    }
    if @passed_over.first() is some(batch) {
      <p class="alert" role="status">
        "This order passed over codes that may be on other tags, so "
        "{mention(@design.places[batch.place].name)} starts at {batch.first.with_commas()} on "
        "{date_text(batch.day)}."
        if @passed_over.size > 1 {
          " It did the same for {(@passed_over.size - 1).with_commas()} more in the table."
        }
      </p>
    }
  </div>
  <Preview design={@design} printout={@printout}/>
}

fn plan_for(desk: Desk) -> Plan {
  try_plan(desk) catch why {
    :stopped(match why {
      FormFault(fault) => :blocked(fault_text(desk, fault))
      OrderRefusal(refusal) => :blocked(refused_since(refusal_text(desk, refusal)))
      RepeatedCode(repeat) =>
        :repeats_code(refused_since(repeat_text(desk.scheme.design, repeat)), none)
      Obstacle(_) => panic("an order has a batch that doesn't fit its design")
    })
  }
}

// An order that's been printed is checked again too, since the day or the log may have changed.
fn try_plan(desk: Desk) -> Plan {
  needs = ordering.form.needs(desk)
  batches = ordering.printed_batches else plan_order(printing.log, desk, needs)
  tags = order_tags(printing.log, desk, batches)
  if tags.is_empty() { :stopped(:nothing_missing) } else { :ready(batches, tags) }
}

fn fault_text(desk: Desk, fault: FormFault) -> Text {
  match fault {
    :none_ticked => "Tick at least one place."
    :bad_dates => "Choose 1 to {most_dates} dates in a row, from {date_text(desk.first_day())} to {date_text(desk.last_day())}."
    :bad_percent => "Enter a whole percentage from 1 to {highest_percent}."
    :bad_number(place, day) => "Enter a whole number for {mention(desk.scheme.design.places[place].name)} on {date_text(day)}, or 0 for none."
  }
}

fn refused_since(reason: Str) -> Text { "This order is refused, since {reason}." }

fn refusal_text(desk: Desk, refusal: OrderRefusal) -> Text {
  design = desk.scheme.design
  match refusal {
    :too_many(total) =>
      "it has {total.with_commas()} tags, and an order can have {largest_order.with_commas()}"
    :runs_out(need, missing, _) | :no_clear_serials(need, missing) => {
      wanted = missing.with_noun("serial", "serials")
      shortage = match refusal {
        :runs_out(_, _, 0) => " of {design.serials_a_day().with_commas()}"
        :runs_out(_, _, last_used) =>
          " after {last_used.with_commas()}, and they end at {design.serials_a_day().with_commas()}"
        else => " in a row, and too many of their codes may be on other tags"
      }

      "{mention(design.places[need.place].name)} runs out on {date_text(need.day)}: it needs {wanted}{shortage}"
    }
  }
}
