import ../batch { Batch }
import ../desk { Desk }
import ../order_form { Dates, FormFault, OrderForm, highest_percent, most_dates }
import ../ordering
import ../print_order { OrderRefusal, largest_order, plan_order }
import ../printing
import ../wording { date_text }
import ./number_field { NumberField }
import ./order_table { OrderTable }

type Plan = ready(List<Batch>) | nothing_missing | refused(Text)

pub view SeveralDays(desk: Desk) {
  live design = desk.scheme.design
  live dates = ordering.form.shown_dates(desk)
  live plan = plan_for(desk)
  live batches = if @plan is :ready(planned) { planned } else { [] }
  live passed_over = @batches.filter(batch => {
    batch.count > 0
      and batch.first - 1 > printing.log.last_serial(@design.places[batch.place], batch.day)
  })

  fn set_dates(chosen: Dates) { ordering.change(it => it.dates = copy chosen) }

  <div class="tool screen-only">
    <fieldset class="ticks">
      <legend>"Places"</legend>
      for place in @design.places key place.name {
        <label>
          <input
            type="checkbox"
            checked={ordering.form.is_ticked(place)}
            on.change={ordering.change(it => it.tick(desk.scheme.design, place, checked))}
          />
          {place.title()}
        </label>
      }
    </fieldset>
    <div class="order">
      <label>
        "From"
        <input
          type="date"
          value={@dates.from}
          on.input={set_dates(Dates { ..@dates, from: value })}
        />
      </label>
      <label>
        "To"
        <input type="date" value={@dates.to} on.input={set_dates(Dates { ..@dates, to: value })}/>
      </label>
      <label>
        "Percent of the busiest week"
        <NumberField
          number={ordering.form.percent}
          on.enter={ordering.change(it => it.set_percent(value))}
        />
      </label>
    </div>
    if @dates.days(desk) is some(days) and @design.places.any(it => ordering.form.is_ticked(it)) {
      <OrderTable desk={desk} days={days} batches={@batches}/>
    }
    if @passed_over.first() is some(batch) {
      <p class="alert" role="status">
        "This order passed over codes that may be on other tags, so "
        "{@design.places[batch.place].title()} starts at {batch.first.with_commas()} on "
        "{date_text(batch.day)}."
        if @passed_over.size > 1 {
          " It did the same for {(@passed_over.size - 1).with_commas()} more in the table."
        }
      </p>
    }
  </div>
  match @plan {
    :refused(why) => <p class="alert danger" role="alert">{why}</p>
    :nothing_missing => <p class="alert success" role="status">
      "No tags are missing, so there's nothing to print."
    </p>
    :ready(_) => {}
  }
}

fn plan_for(desk: Desk) -> Plan {
  batches = plan_order(printing.log, desk, ordering.form.needs(desk)) catch why {
    return :refused(match why {
      FormFault(fault) => fault_text(desk, fault)
      OrderRefusal(refusal) => "This order is refused, since {refusal_text(desk, refusal)}."
    })
  }

  if batches.all(batch => batch.count == 0) { :nothing_missing } else { :ready(batches) }
}

fn fault_text(desk: Desk, fault: FormFault) -> Text {
  match fault {
    :none_ticked => "Tick at least one place."
    :bad_dates => "Choose 1 to {most_dates} dates in a row, from {date_text(desk.first_day())} to {date_text(desk.last_day())}."
    :bad_percent => "Enter a whole percentage from 1 to {highest_percent}."
    :bad_number(place, day) => "Enter a whole number for {desk.scheme.design.places[place].title()} on {date_text(day)}, or 0 for none."
  }
}

fn refusal_text(desk: Desk, refusal: OrderRefusal) -> Text {
  design = desk.scheme.design
  match refusal {
    :too_many(total) =>
      "it has {total.with_commas()} tags, and an order can have {largest_order.with_commas()}"
    :runs_out(need, missing, _) | :no_clear_serials(need, missing) => {
      wanted = missing.with_noun("serial", "serials")
      shortage = match refusal {
        :runs_out(_, _, 0) => " of {design.serials_a_day().with_commas()}"
        :runs_out(_, _, last_used) =>
          " after {last_used.with_commas()}, and they end at {design.serials_a_day().with_commas()}"
        else => " in a row, and too many of their codes may be on other tags"
      }

      "{design.places[need.place].title()} runs out on {date_text(need.day)}: it needs {wanted}{shortage}"
    }
  }
}
