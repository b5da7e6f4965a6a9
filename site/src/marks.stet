// Choosing the marks that stand for places.
import ./design { Design, Place, mark_number }
import ./digits { digits_of }
import ./layout { Layout }

// Marks that would remind someone of the name, best first: "Beach Bar" gives BB, then BE and so on.
fn mnemonics(name: Str, width: Int) -> List<Text> {
  upper = name.upper_ascii()
  initials = upper.words().list().map(word => word[0])
  letters = initials + upper.bytes.filter(byte => byte != ' ').map(byte => byte)
  if width == 1 { return letters.map(letter => [letter].utf8_lossy()) }
  first = letters.first() else return []
  letters[1..]
    .filter(letter => letter != first or initials.count(it => it == first) > 1)
    .map(letter => [first, letter].utf8_lossy())
}

// Returns an empty mark if they're all taken.
pub fn free_mark(layout: Layout, name: Str, taken: [Text]) -> Text {
  for mark in mnemonics(name, layout.place_width) {
    if mark_number(layout, mark) is not none and not taken.has(mark) { return mark }
  }

  // Zero is left until last, since people count from one.
  count = layout.room_in(:place)
  for number in 1..=count {
    digits = digits_of(number % count, layout.alphabet.size(), layout.place_width)
    mark = layout.alphabet.spell(digits).utf8_lossy()
    if not taken.has(mark) { return mark }
  }

  ""
}

// Gives every place a usable mark afresh, as far as there are enough. One that the supervisor typed
// stays if it can.
pub fn choose_marks(edit design: Design) {
  layout = copy design.layout
  var taken = List<Text>()
  for edit place in design.places {
    fits = mark_number(layout, place.mark) is not none and not taken.has(place.mark)
    place.is_mark_typed = place.is_mark_typed and fits
    if place.is_mark_typed { taken.push(place.mark) } else { place.mark = "" }
  }

  fill_marks(edit design.places, layout, taken)
}

// What "Choose marks for me" does. `tagged` has the places whose own tags on the shelf show their
// mark.
pub fn mend_marks(edit design: Design, tagged: [Place]) {
  spec before = old design.places

  claim design == Design { ..old design, places: design.places }
  claim design.places.size == before.size

  // A mark that fits, and that no other place has, never changes.
  claim every at, place in before {
    if mark_number(design.layout, place.mark) is not none
        and every other in 0..before.size { other == at or before[other].mark != place.mark } {
      design.places[at] == place
    }
  }

  layout = copy design.layout
  keeps = List.filled_by(design.places.size, at => keeps_mark(design, at, tagged))
  for at, edit place in design.places {
    if not keeps[at] { place.mark = "" }
  }

  taken = design.places.map(place => place.mark)
  fill_marks(edit design.places, layout, taken)
}

// A shared mark stays with the place whose tags show it, then where it was typed, then with the
// first.
fn keeps_mark(design: Design, at: Int, tagged: [Place]) -> Bool {
  place = design.places[at]
  if mark_number(design.layout, place.mark) is none { return false }
  for position, rival in design.places {
    if position != at
        and rival.mark == place.mark
        and (not tagged.has(rival), not rival.is_mark_typed, position)
          < (not tagged.has(place), not place.is_mark_typed, at) {
      return false
    }
  }

  true
}

// Chooses a mark for each place that has none.
pub fn fill_marks(edit places: [Place], layout: Layout, take taken: List<Text>) {
  for edit place in places {
    if not place.mark.is_empty() { continue }
    place.mark = free_mark(layout, place.name, taken)
    place.is_mark_typed = false
    taken.push(place.mark)
  }
}

// A new alphabet or a new width changes every code anyway, so the marks are chosen afresh.
pub fn change_layout(edit design: Design, layout: Layout) {
  is_same =
    layout.alphabet == design.layout.alphabet and layout.place_width == design.layout.place_width
  design.layout = layout
  if not is_same { choose_marks(edit design) }
}

pub fn add_place(edit design: Design, name: Str, id: Str) {
  mark = free_mark(design.layout, name, design.places.map(place => place.mark))
  design.places.push(Place { name, mark, busiest_week: [0; 7], id })
}
