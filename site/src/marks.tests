import ./alphabet { Preset }
import ./helpers { Choices, lodge, plain }
import ./scheme { mark_problem }

const lettered = Layout { ..plain, alphabet: Preset.crockford.alphabet() }

fn marks(design: Design) -> List<Text> { design.places.map(place => place.mark) }

test "a mark comes from the name where it can" {
  expect free_mark(lettered, "Pool", []) == "P"
  expect free_mark(lettered, "Lobby", []) == "B"
  expect free_mark(lettered, "Ski school", ["S"]) == "K"
  expect free_mark(Layout { ..lettered, place_width: 2 }, "Beach bar", []) == "BB"
  expect free_mark(Layout { ..lettered, place_width: 2 }, "Spa", []) == "SP"
  expect free_mark(plain, "Café", ["1"]) == "2"
}

test "a typed mark outlasts a change of alphabet, while it fits" {
  var design = lodge
  design.places[1].is_mark_typed = true
  change_layout(edit design, lettered)
  expect marks(design) == ["P", "7"]
  change_layout(edit design, Layout { ..lettered, place_width: 2 })
  expect marks(design) == ["01", "SP"]
}

test "other changes leave the marks alone" {
  var design = lodge
  change_layout(edit design, Layout { ..plain, serial_width: 3 })
  add_place(edit design, "Gym", "gym")
  expect marks(design) == ["1", "7", "2"]
}

test "every place gets a mark of its own while there are enough" (choices: Choices, names: [Text]) {
  var design = Design { ..lodge, layout: choices.layout() }
  for at, name in names { add_place(edit design, name, "{at}") }
  choose_marks(edit design)
  for at in 0..design.places.size {
    expect (mark_problem(design, at) is none) == (at < design.layout.room_in(:place))
  }
}

data Entry { mark: u8, is_typed: Bool, has_tags: Bool }

test "mending leaves each mark that fits with the place that has most right to it" (
  entries: List<Entry>,
) {
  var design = Design { ..lodge, layout: lettered, places: [] }, tagged = List<Place>()
  for at, entry in entries[..min(entries.size, 32)] {
    mark = ["P", "1", "K", "7", "U", "PP", ""][entry.mark % 7]
    place = Place { name: "Pool {at}", mark, busiest_week: [0; 7], is_mark_typed: entry.is_typed }
    design.places.push(place)
    if entry.has_tags { tagged.push(place) }
  }

  before = copy design.places
  mend_marks(edit design, tagged)
  for at in 0..before.size { expect mark_problem(design, at) is none }
  for mark in ["P", "1", "K", "7"] {
    var rivals = before.filter(place => place.mark == mark)
    if rivals.any(place => tagged.has(place)) { rivals.retain(place => tagged.has(place)) }
    if rivals.any(place => place.is_mark_typed) { rivals.retain(place => place.is_mark_typed) }
    if rivals.first() is some(keeper) { expect design.places.has(keeper) }
  }
}
