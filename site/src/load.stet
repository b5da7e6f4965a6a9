// How hard the busiest week presses on the serials.
import ./design { Design, Tag }

// One place on one day of the week. Both are positions, and Monday is 0.
pub data Peak { place: Int, weekday: Int, count: Int }

// Serials start again at each place each day, so the worst such day is the one that matters. A tie
// goes to the first place, and then to the first day.
pub fn peak(design: Design) -> Peak? {
  claim (result is none) == design.places.is_empty()
  claim if result is some(worst) {
    design.places[worst.place].busiest_week[worst.weekday] == worst.count
      and every place in design.places {
        every count in place.busiest_week { count <= worst.count }
      }
  }

  var worst = Peak { place: 0, weekday: 0, count: (try design.places.first()).busiest_week[0] }
  for at, place in design.places {
    for weekday, count in place.busiest_week {
      if count > worst.count { worst = Peak { place: at, weekday, count } }
    }
  }

  worst
}

pub fn week_total(design: Design) -> Int { design.places.sum(place => place.busiest_week.sum()) }

// Whether the serial is higher than its place got to on any day of the busiest week.
pub fn is_unusual(design: Design, tag: Tag) -> Bool {
  design.places[tag.place].busiest_week.all(count => count < tag.serial)
}
