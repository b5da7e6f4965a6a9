// How hard the busiest week presses on the serials.
import ./design { Design, Tag }
import ./period { Weekday }

// One place on one day of the week. `place` is a position in the design's places.
pub data Peak { place: Int, weekday: Weekday, count: Int }

// Serials start again at each place each day, so the worst such day is the one that matters. A tie
// goes to the first place, and then to the first day.
pub fn peak(design: Design) -> Peak? {
  claim (result is none) == design.places.is_empty()
  claim if result is some(worst) {
    design.places[worst.place].busiest_week[Int(worst.weekday)] == worst.count
      and every place in design.places {
        every count in place.busiest_week { count <= worst.count }
      }
  }

  first = try design.places.first()
  var worst = Peak { place: 0, weekday: :monday, count: first.busiest_week[0] }
  for at, place in design.places {
    for day, count in place.busiest_week {
      if count > worst.count { worst = Peak { place: at, weekday: Weekday.all[day], count } }
    }
  }

  worst
}

pub fn week_total(design: Design) -> Int { design.places.sum(place => place.busiest_week.sum()) }

// Whether the serial is higher than its place got to on any day of the busiest week.
pub fn is_unusual(design: Design, tag: Tag) -> Bool {
  design.places[tag.place].busiest_week.all(count => count < tag.serial)
}
