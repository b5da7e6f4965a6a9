import fields
import icons { Icon }
import extra/data_table
import ../design { ItemCount }
import ../load { peak, week_total }
import ../marks
import ../naming { field_label }
import ../period { Weekday }
import ../scheme { mark_problem }
import ../workshop

data Row { at: Int }
Row is fields.Fields

// The resort's places, with the items that each took in on each day of the busiest week.
pub view Places() {
  live design = workshop.design
  live rows = List.filled_by(@design.places.size, at => Row { at })
  live columns = [column("name", "Place", none), column("mark", "Mark", 64)]
    + Weekday.all.map(weekday => column(weekday.name, weekday.title[..3], 64))
    + [data_table.actions_column("Remove")]
  live table = data_table.table(@rows, row => "{row.at}", @columns)

  <div class="tool">
    <header>
      <hgroup>
        <h2>"Places and their busiest week"</h2>
        <p>
          "Enter the items that each place took in, {week_total(@design).with_commas()} in all. "
          "Each place has {@design.serials_a_day().with_commas()} codes a day, and a day that "
          "needs more turns red."
        </p>
      </hgroup>
      <label>
        "Resort"
        <input
          value={@design.resort}
          on.input={workshop.change(it => it.resort = copy value, field: "resort")}
        />
      </label>
    </header>
    <data_table.Table
      class="week"
      table={@table}
      label="Places"
      empty="Add a place to begin."
      cards={false}
    >
      view cell(row, field) { <Cell at={row.at} field={field}/> }
    </data_table.Table>
    if @table.page_count > 1 { <data_table.Footer table={@table}/> }
    <NewPlace/>
  </div>
}

fn column(field: Str, label: Str, width: data_table.Width?) -> data_table.Column {
  data_table.column(field, label, width: width, has_data: false)
}

view Cell(at: Int, field: Str) {
  place = workshop.design.places.get(at) else return

  if Weekday.from_name(field) is some(weekday) {
    <DayCount at={at} weekday={weekday} name={place.name} count={place.busiest_week[Int(weekday)]}/>
  } else if field == "name" {
    <input
      class="name"
      aria-label="Name of place {at + 1}"
      value={place.name}
      on.input={workshop.change(it => it.places[at].rename(value), field: "name {at}")}
    />
  } else if field == "mark" {
    <input
      class="mark place"
      aria-label="Mark for {place.title()}"
      aria-invalid={mark_problem(workshop.design, at) is not none}
      autocapitalize="characters"
      value={place.mark}
      on.input={set_mark(at, value)}
    />
  } else {
    // The next place moves up under this button, where a double click's second half would land.
    <button
      class="ghost icon small"
      aria-label="Remove {place.title()}"
      on.click={
        if event.click_count <= 1 {
          workshop.change(it => { _ = it.places.remove(at) })
        }
      }
    >
      <Icon name={icons.trash_2}/>
    </button>
  }
}

// The field fills from the bottom, by how busy the day is beside the worst one. Its label is shown
// in the notice of a bad entry.
view DayCount(at: Int, weekday: Weekday, name: Str, count: ItemCount) {
  live worst = max(peak(workshop.design)?.count else 0, 1)

  <input
    class="count"
    inputmode="numeric"
    aria-label={field_label(name, weekday.title)}
    aria-invalid={count > workshop.design.serials_a_day()}
    style.background-size="100% {100 * count / @worst}%"
    value={count}
    on.change={workshop.change(it => it.places[at].busiest_week[Int(weekday)] = value)}
  />
}

view NewPlace() {
  var name = ""

  fn add() {
    (trimmed, id) = (@name.trim(), workshop.new_place_id())
    workshop.change(it => marks.add_place(edit it, trimmed, id))
    @name = ""
  }

  <form class="row" on.submit={add()}>
    <input aria-label="New place" placeholder="Another place, such as Spa" value={edit @name}/>
    <button disabled={@name.is_blank()}><Icon name={icons.plus}/>"Add place"</button>
  </form>
}

fn set_mark(at: Int, typed: Str) {
  workshop.change(it => {
    it.places[at].mark = typed.trim().upper_ascii()
    it.places[at].is_mark_typed = true
  }, field: "mark {at}")
}
