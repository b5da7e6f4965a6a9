// The design that's being worked on, which is saved in the browser, and all that follows from it.
import locale
import storage
import uuid
import extra/undo { History }
import ./design { Design, Tag }
import ./desk { Desk, Today }
import ./example { example }
import ./layout { Layout }
import ./marks
import ./scheme { Scheme }
import ./survey { Survey, run_survey }

live saved = storage.slot("design", example, on.outside_change: forget_history())

var history = History<Design>.new(max_steps: 200)

// The field that made the latest change, if it was typed.
var last_field: Text? = none

pub var today = local_day()

// The sample is kept as a wish, and fitted to the design each time that changes.
data SampleWish { place: Int, age: Int, serial: Int }

var wish = SampleWish { place: 0, age: 0, serial: 19 }

pub live design = @saved.value
pub live is_unreadable = @saved.is_unreadable
pub live can_undo = @history.can_undo()
pub live can_redo = @history.can_redo()

// This is none while the design is refused.
pub live desk: Desk? = Scheme.accept(@design).map(accepted => Desk(accepted, @today))

pub live survey: Survey? = @desk.map(open => run_survey(open))

pub live sample = Tag {
  place: @wish.place % max(@design.places.size, 1),
  day: @today - min(@wish.age, @design.keep_days),
  serial: min(@wish.serial, @design.serials_a_day()),
}

fn local_day() -> Today {
  date = locale.local_date(Clock.now()) else panic("the clock is out of range")
  Today.of(date.day_number()) else panic("the clock is out of range")
}

// A desk may leave the page open for days.
task follow_the_calendar {
  loop {
    await sleep(1m)
    @today = local_day()
  }
}

// Keys that are typed one after another in the same `field` are undone together.
pub fn change(make_change: pure fn(edit Design), field: Str? = none) {
  before = copy @design
  @saved.change(it => make_change(edit it))
  if @design == before { return }
  if field is none or field != @last_field { @history.record(before) }
  @last_field = field
}

pub fn undo() {
  var earlier = copy @design
  if @history.undo(edit earlier) { @saved.set(earlier) }
  @last_field = none
}

pub fn redo() {
  var later = copy @design
  if @history.redo(edit later) { @saved.set(later) }
  @last_field = none
}

// Undoing after another tab's change would erase that change.
fn forget_history() {
  @history.clear()
  @last_field = none
}

pub fn change_layout(make_change: pure fn(edit Layout)) {
  change(it => {
    var layout = copy it.layout
    make_change(edit layout)
    marks.change_layout(edit it, layout)
  })
}

// A counter wouldn't do, since Undo would wind it back past a place that has since been printed.
pub fn new_place_id() -> Text { "{uuid.v4(Random.bytes(16))}" }

// Picks a tag that a busy day at some other place might bring.
pub fn shuffle_sample() {
  place = @sample.place + 1
  busiest = @design.places.get(place % max(@design.places.size, 1))?.busiest_week.max() else 1
  age = Random.below(@design.keep_days + 1)
  @wish = SampleWish { place, age, serial: 1 + Random.below(max(busiest, 1)) }
}
