import ./alphabet { Preset }
import ./batch { Batch }
import ./design { ItemCount }
import ./helpers { friday, lodge, print }
import ./layout { Layout, PlaceWidth }
import ./marks { add_place, change_layout }
import ./print_log { PrintLog }
import ./scheme { Scheme, mark_problem }

const names: List<Text> = ["Pool", "Spa", "Park", "Ski hut"]

fn places_after_going_back(design: Design) -> List<Text> {
  go_back(design, lodge, ["7"]).places.map(place => "{place.mark} {place.name}")
}

test "a place gets its old name back only if its tags are on the shelf" {
  var design = lodge
  design.places[0].rename("Lido")
  design.places[1].rename("Sauna")
  expect places_after_going_back(design) == ["1 Lido", "7 Spa"]
}

test "a renamed place is known by neither its mark nor its figures" {
  var design = lodge
  design.places[1].rename("Sauna")
  design.places[1].mark = "8"
  design.places[1].busiest_week[0] = 3
  expect places_after_going_back(design) == ["1 Pool", "7 Spa"]
}

test "a place whose name has only changed case doesn't come back as a second one" {
  var design = lodge
  design.places[1] = Place { name: "SPA ", mark: "8", busiest_week: [1; 7] }
  expect places_after_going_back(design) == ["1 Pool", "7 SPA "]
}

test "a removed place comes back if it has tags, and a new one gives up its mark" {
  var design = Design { ..lodge, places: [] }
  add_place(edit design, "Gym", "first")
  add_place(edit design, "Bar", "second")
  design.places[0].mark = "7"
  expect places_after_going_back(design) == ["1 Gym", "2 Bar", "7 Spa"]
}

test "the marks that a new alphabet chose go back too" {
  var design = lodge
  change_layout(edit design, Layout { ..lodge.layout, alphabet: Preset.crockford.alphabet() })
  add_place(edit design, "Gym", "first")
  expect places_after_going_back(design) == ["1 Pool", "7 Spa", "2 Gym"]
}

fn in_capitals(take design: Design) -> Design {
  for edit place in design.places { place.name = place.name.upper_ascii() }

  design
}

type Edit =
  | print(u8)
  | keep_changes
  | add(u8)
  | remove(u8)
  | rename(u8, u8)
  | mark(u8, u8)
  | count(u8, ItemCount)
  | layout(Preset, PlaceWidth)

test "after any edits, going back ends the warning and loses no figures" (edits: List<Edit>) {
  var design = lodge, log = PrintLog()
  log.record(design, Batch { place: 1, day: friday, first: 1, count: 1 }, friday)
  for number, step in edits {
    size = design.places.size
    match step {
      :print(at) if Scheme.accept(design) is not none =>
        log.record(design, Batch { place: Int(at) % size, day: friday, first: 1, count: 1 }, friday)
      :keep_changes => log.give_up_stranded_tags(design, friday)
      :add(name) => add_place(edit design, names[name % 4], "{number}")
      :remove(at) if size > 1 => { _ = design.places.remove(Int(at) % size) }
      :rename(at, name) => design.places[Int(at) % size].rename(names[name % 4])
      :mark(at, mark) => design.places[Int(at) % size].mark = "{mark % 8}"
      :count(at, count) => design.places[Int(at) % size].busiest_week[0] = count % 100
      :layout(preset, place_width) => {
        layout = Layout { ..design.layout, alphabet: preset.alphabet(), place_width }
        change_layout(edit design, layout)
      }
      else => continue
    }

    printed = log.design else panic("something was printed")
    in_use = log.marks_in_use(printed, friday)
    back = go_back(design, printed, in_use)
    expect log.has_stranded_tags(back, friday) == log.has_stranded_tags(printed, friday)
    expect go_back(printed, printed, in_use) == printed
    expect go_back(in_capitals(design), printed, in_use).places.map(it => it.mark)
      == back.places.map(it => it.mark)
    expect go_back(in_capitals(printed), printed, in_use) == in_capitals(printed)
    expect back.places.size >= design.places.size
    for at, place in design.places {
      expect back.places[at].busiest_week == place.busiest_week
      expect back.places[at].name == place.name or in_use.has(back.places[at].mark)
    }

    if back.places.size + in_use.size <= back.layout.room_in(:place) {
      for at in 0..back.places.size { expect mark_problem(back, at) is none }
    }
  }
}

// Each place's number, which it keeps through any edit.
data Resort { design: Design, numbers: List<Int> }

type Step = edit_it(Edit) | undo

test "going back keeps each new place, and undoes each renaming" (steps: List<Step>) {
  var now = Resort { design: lodge, numbers: [0, 1] }, history = List<Resort>()
  for edit place in now.design.places { place.busiest_week = [0; 7] }

  var printed = copy now
  for number, step in steps {
    size = now.numbers.size
    if step is :edit_it(_) { history.push(now) }
    match step {
      :undo => now = history.pop() else continue
      :edit_it(:print(_)) if Scheme.accept(now.design) is not none => printed = now
      :edit_it(:add(name)) => {
        add_place(edit now.design, names[name % 4], "{number}")
        now.numbers.push(number + 2)
      }
      :edit_it(:remove(at)) if size > 1 => {
        _ = now.design.places.remove(Int(at) % size)
        _ = now.numbers.remove(Int(at) % size)
      }
      :edit_it(:rename(at, name)) => now.design.places[Int(at) % size].rename(names[name % 4])
      :edit_it(:mark(at, mark)) => now.design.places[Int(at) % size].mark = "{mark % 8}"
      :edit_it(:count(at, count)) => now.design.places[Int(at) % size].busiest_week[0] = count % 2
      else => continue
    }

    before = printed.design.places
    back = go_back(now.design, printed.design, before.map(was => was.mark))
    for at, place in now.design.places {
      was = printed.numbers.find(now.numbers[at]).map(found => before[found].name)
      if was is none { expect back.places[at].name == place.name }

      // README.md gives the limits where a printed name has passed to another place.
      if was is some(name)
          and not before.any(it => it.name == place.name)
          and not now.design.places.any(it => it.name == name) {
        expect back.places[at].name == name
      }
    }

    for was in before { expect back.places.any(place => place.name == was.name) }
  }
}
