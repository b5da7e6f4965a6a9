import fields
import time { DayNumber }
import extra/data_table
import ../batch { Batch }
import ../desk { Desk }
import ../naming { field_label }
import ../ordering
import ../printing
import ../wording { date_text, weekday_text }
import ./entries { NumberField }

data Row { at: Int }
Row is fields.Fields

// The tags that each ticked place should have for each date, those it has, and those to come.
pub view OrderTable(desk: Desk, days: List<DayNumber>, batches: List<Batch>) {
  live places = desk.scheme.design.places
  live rows = List
    .filled_by(@places.size, at => Row { at })
    .filter(row => ordering.form.is_ticked(@places[row.at]))
  live columns = [data_table.column("place", "Place", has_data: false)]
    + days.map(day => data_table.column("{day}", weekday_text(day), has_data: false))
  live table = data_table.table(@rows, row => "{row.at}", @columns)

  <data_table.Table
    class="numbers pin-first"
    table={@table}
    label="Tags for each place and date"
    cards={false}
  >
    view cell(row, field) {
      place = @places.get(row.at) else return
      if days.first_where(day => "{day}" == field) is some(day) {
        batch = batches.first_where(it => it.place == row.at and it.day == day and it.count > 0)
        <Cell key={place.name} desk={desk} at={row.at} day={day} batch={batch}/>
      } else {
        <div class="name">{place.title()}</div>
      }
    }
  </data_table.Table>
  if @table.page_count > 1 { <data_table.Footer table={@table}/> }
}

view Cell(desk: Desk, at: Int, day: DayNumber, batch: Batch?) {
  place = desk.scheme.design.places.get(at) else return

  <div class="need">
    <NumberField
      aria-label={field_label(place.name, date_text(day))}
      number={ordering.form.count(place, day)}
      on.enter={ordering.change(it => it.type_over(place, day, value))}
    />
    <small class="muted">
      "{printing.log.printed_count(desk, place, day).with_commas()} printed"
    </small>
    <small>
      if batch is some(fresh) { {serials_text(fresh)} }
    </small>
  </div>
}

fn serials_text(batch: Batch) -> Text {
  last = batch.first + batch.count - 1
  if batch.count == 1 { "Print {last}" } else { "Print {batch.first}–{last}" }
}
