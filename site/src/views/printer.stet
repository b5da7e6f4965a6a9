import icons { Icon }
import time { Date }
import ../batch { Batch, Obstacle, largest_batch }
import ../design { Tag }
import ../desk { Desk }
import ../wording { date_text }
import ./sheets { Sheets }

type Plan = ready(List<Tag>) | blocked(Text)

pub view Printer(desk: Desk) {
  var place = 0
  var date: Date? = Date.from_day_number(desk.today)
  var first: Int? = 1
  var count: Int? = min(desk.scheme.design.label.per_sheet(), desk.scheme.design.serials_a_day())

  live design = desk.scheme.design
  live plan = plan_for(desk, batch_of(@place, @date, @first, @count))

  <section class="tool">
    <header class="screen-only">
      <hgroup>
        <h2>"Print tags"</h2>
        <p>
          "{@design.label.per_sheet()} labels of {@design.label.size_text()} fit on each "
          "{@design.label.paper.title} sheet. Print at 100%, with no margins."
        </p>
      </hgroup>
    </header>
    <div class="order screen-only">
      <label>
        "Place"
        <select value={edit @place}>
          for at, choice in @design.places key at { <option value="{at}">{choice.title()}</option> }
        </select>
      </label>
      <label>"Date" <input type="date" value={edit @date}/></label>
      <label>"First serial" <input inputmode="numeric" value={edit @first}/></label>
      <label>"How many" <input inputmode="numeric" value={edit @count}/></label>
      <button class="primary" disabled={@plan is :blocked(_)} on.click={Window.print()}>
        <Icon name={icons.printer}/>
        "Print"
      </button>
    </div>
    match @plan {
      :blocked(why) => <p class="alert danger" role="alert">{why}</p>
      :ready(tags) => <Sheets design={@design} tags={tags}/>
    }
  </section>
}

fn batch_of(place: Int, date: Date?, first: Int?, count: Int?) -> Batch? {
  Batch { place, day: (try date).day_number(), first: try first, count: try count }
}

fn plan_for(desk: Desk, wanted: Batch?) -> Plan {
  batch = wanted else return :blocked("Fill in the date, the first serial and how many tags.")
  :ready(batch.tags(desk) catch obstacle { return :blocked(explain(desk, obstacle)) })
}

fn explain(desk: Desk, obstacle: Obstacle) -> Text {
  match obstacle {
    :no_such_place => "Choose a place."
    :day_out_of_use =>
      "Choose a date from {date_text(desk.first_day())} to {date_text(desk.last_day())}."
    :bad_first => "Serials start from 1."
    :bad_count => "Print from 1 to {largest_batch} tags at a time."
    :too_few_serials(left) => {
      last = desk.scheme.design.serials_a_day().with_commas()
      "A day's serials end at {last}, which leaves room for {left.with_noun("tag", "tags")}."
    }
  }
}
