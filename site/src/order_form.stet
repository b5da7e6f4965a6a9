// What the supervisor enters for an order, and how many tags that asks for.
import time { Date, DayNumber }
import ./design { Design, Place }
import ./desk { Desk }
import ./naming { NameKey, is_same_name }
import ./print_order { Need, is_order }

pub const most_dates = 8
pub const highest_percent = 300

pub data Dates { from: Date?, to: Date? }

// Places go by name, since Undo or another tab can move them about. `ticked` and `dates` are none
// until they're changed, and any other none is a field that has no number or date in it.
pub data OrderForm {
  ticked: Set<NameKey>? = none,
  dates: Dates? = none,
  percent: Int? = 100,
  typed: Map<(NameKey, DayNumber), Int?> = Map(),
}

pub type FormFault = none_ticked | bad_dates | bad_percent | bad_number(place: Int, day: DayNumber)

pub fn OrderForm.is_ticked(self, place: Place) -> Bool {
  @ticked?.has(NameKey(place.name)) else true
}

pub fn OrderForm.tick(edit self, design: Design, place: Place, is_ticked: Bool) {
  ticked = design.places.filter(it => if is_same_name(it.name, place.name) {
    is_ticked
  } else {
    @is_ticked(it)
  })

  @ticked = Set.of(ticked.map(it => NameKey(it.name)))
}

pub fn OrderForm.type_over(edit self, place: Place, day: DayNumber, count: Int?) {
  @typed[(NameKey(place.name), day)] = count
}

pub fn OrderForm.set_percent(edit self, percent: Int?) {
  if percent == @percent { return }
  @percent = percent
  @typed.clear()
}

pub fn OrderForm.shown_dates(self, desk: Desk) -> Dates {
  @dates else Dates {
    from: Date.from_day_number(desk.today),
    to: Date.from_day_number(min(desk.today + 6, desk.last_day())),
  }
}

// Returns none unless there are one to eight, and tags can be printed for them all.
pub fn Dates.days(self, desk: Desk) -> List<DayNumber>? {
  claim (result is not none)
    == (@from is some(from)
      and @to is some(to)
      and desk.covers(from.day_number())
      and desk.covers(to.day_number())
      and 1 <= to.day_number() - from.day_number() + 1 <= 8)
  claim if result is some(days) and @from is some(from) and @to is some(to) {
    days.size == to.day_number() - from.day_number() + 1
      and every at, day in days { day == from.day_number() + at }
  }

  (first, last) = ((try @from).day_number(), (try @to).day_number())
  if not (desk.first_day() <= first <= last <= desk.last_day()) { return none }
  if last - first >= most_dates { return none }
  List.filled_by(last - first + 1, at => first + at)
}

// That share of a busiest day's figure, rounded up. Even a day that had no items gets a tag.
fn share(figure: Int, percent: Int) -> Int {
  claim result >= 1 and result * 100 >= figure * percent
  claim result == 1 or (result - 1) * 100 < figure * percent

  max((figure * percent).ceil_div(100), 1)
}

fn OrderForm.good_percent(self) -> Int? {
  percent = try @percent
  if 1 <= percent <= highest_percent { percent } else { none }
}

// The number in the table.
pub fn OrderForm.count(self, place: Place, day: DayNumber) -> Int? {
  if @typed.get((NameKey(place.name), day)) is some(typed) { return typed }
  share(place.busiest_week[Date.from_day_number(day).weekday() - 1], try @good_percent())
}

pub fn OrderForm.needs(self, desk: Desk) -> List<Need> {
  claim if succeeds { is_order(desk, result) }

  places = desk.scheme.design.places
  days = @shown_dates(desk).days(desk) else fail FormFault.bad_dates
  if @good_percent() is none { fail FormFault.bad_percent }

  var needs = List<Need>()
  for at, place in places {
    if not @is_ticked(place) { continue }
    for done, day in days {
      invariant is_order(desk, needs)
        and every need in needs { (need.place, Int(need.day)) < (at, days[0] + done) }

      count = @count(place, day) else fail FormFault.bad_number(at, day)
      if count < 0 { fail FormFault.bad_number(at, day) }
      needs.push(Need { place: at, day, count })
    }
  }

  if needs.is_empty() { fail FormFault.none_ticked }
  needs
}
