import ./alphabet { Preset }
import ./helpers { Choices, lodge, plain }
import ./scheme { mark_problem }

const lettered = Layout { ..plain, alphabet: Preset.crockford.alphabet() }

fn marks(design: Design) -> List<Text> { design.places.map(place => place.mark) }

test "a mark comes from the name where it can" {
  expect free_mark(lettered, "Pool", []) == "P"
  expect free_mark(lettered, "Lobby", []) == "B"
  expect free_mark(lettered, "Ski school", ["S"]) == "K"
  expect free_mark(Layout { ..lettered, place_width: 2 }, "Beach bar", []) == "BB"
  expect free_mark(Layout { ..lettered, place_width: 2 }, "Spa", []) == "SP"
  expect free_mark(plain, "Café", ["1"]) == "2"
}

test "a typed mark outlasts a change of alphabet, while it fits" {
  var design = lodge
  design.places[1].is_mark_typed = true
  change_layout(edit design, lettered)
  expect marks(design) == ["P", "7"]
  change_layout(edit design, Layout { ..lettered, place_width: 2 })
  expect marks(design) == ["01", "SP"]
}

test "other changes leave the marks alone" {
  var design = lodge
  change_layout(edit design, Layout { ..plain, serial_width: 3 })
  add_place(edit design, "Gym")
  expect marks(design) == ["1", "7", "2"]
}

test "every place gets a mark of its own while there are enough" (choices: Choices, names: [Text]) {
  var design = Design { ..lodge, layout: choices.layout() }
  for name in names { add_place(edit design, name) }
  choose_marks(edit design)
  for at in 0..design.places.size {
    expect (mark_problem(design, at) is none) == (at < design.layout.room_in(:place))
  }
}
