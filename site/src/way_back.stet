// Going back to the scheme that printed the latest tags.
import ./design { Design, Place, mark_number }
import ./marks { fill_marks }
import ./naming { is_same_name }

// Puts back the settings and the marks, and keeps what's been entered about the resort. `in_use`
// has the marks on the tags that are still on the shelf, whose places come back if they've gone.
pub fn go_back(design: Design, printed: Design, in_use: [Text]) -> Design {
  claim result == Design { ..printed, resort: design.resort, places: result.places }

  // No place is lost, nor any of its figures.
  claim result.places.size >= design.places.size
    and every at, place in design.places { result.places[at].busiest_week == place.busiest_week }

  claim every at, place in design.places { may_be_named(place, result.places[at].name, printed) }

  var places = copy design.places, unclaimed = copy printed.places
  var taken: List<Text> = in_use, newcomers = List<Int>()
  for at, place in design.places {
    invariant every was in unclaimed { printed.places.has(was) }
    invariant every row, shown in design.places { may_be_named(shown, places[row].name, printed) }

    if find_former_self(place, unclaimed, in_use) is some(found) {
      was = unclaimed.remove(found)
      taken.push(was.mark)
      name = if is_same_name(was.name, place.name) { place.name } else { was.name }
      places[at] = Place { ..was, name, busiest_week: place.busiest_week }
    } else {
      newcomers.push(at)
    }
  }

  for at in newcomers {
    edit place = places[at]
    if mark_number(printed.layout, place.mark) is none or taken.has(place.mark) { place.mark = "" }
    taken.push(place.mark)
  }

  places.extend(unclaimed.filter(was => in_use.has(was.mark)))
  fill_marks(edit places, printed.layout, taken)
  Design { ..printed, resort: design.resort, places }
}

// A place keeps its name, unless it's known to be one that was printed under another.
spec fn may_be_named(place: Place, name: Text, printed: Design) -> Bool {
  name == place.name
    or any was in printed.places { was.name == name and place.identity() == was.identity() }
}

fn find_former_self(place: Place, printed: [Place], in_use: [Text]) -> Int? {
  if printed.find_where(was => is_same_name(was.name, place.name)) is some(namesake) {
    return printed.find_where(was => was.mark == place.mark and is_same_name(was.name, place.name))
      else namesake
  }

  // A new name is undone only where tags show the old one. A mark and figures prove nothing, since
  // a new place can have those of one that was removed.
  printed.find_where(was => in_use.has(was.mark) and place.identity() == was.identity())
}
