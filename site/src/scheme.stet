// Whether a design is accepted. Only a Scheme can print tags or read codes, and only this file can
// make one.
import ./dating { stamps_differ }
import ./design { Design, Tag }
import ./grouping { bare }
import ./naming { NameKey, is_same_name }

// Each Int is a position in the design's places.
pub type Problem =
  | no_places
  | repeats_too_soon
  | runs_out(Int)
  | bad_mark(Int)
  | shared_mark(Int, Int)
  | shared_name(Int, Int)

pub spec fn is_sound(design: Design) -> Bool {
  design.period().longest() < design.cycle()
    and design.places.size > 0
    and every at in 0..design.places.size { is_sound_place(design, at) }
}

spec fn is_sound_place(design: Design, at: Int) -> Bool {
  design.place_number(at) is not none
    and (every earlier in 0..at { design.place_number(earlier) != design.place_number(at) })
    and (every earlier in 0..at {
      not is_same_name(design.places[earlier].name, design.places[at].name)
    })
    and every count in design.places[at].busiest_week { count <= design.serials_a_day() }
}

pub fn problems(design: Design) -> List<Problem> {
  claim result.is_empty() == is_sound(design)

  var found = List<Problem>()
  if design.places.is_empty() { found.push(:no_places) }
  if design.cycle() <= design.period().longest() { found.push(:repeats_too_soon) }
  keys = design.places.map(place => NameKey(place.name))
  for at, place in design.places {
    invariant found.is_empty()
      == (design.period().longest() < design.cycle()
        and design.places.size > 0
        and every earlier in 0..at { is_sound_place(design, earlier) })

    if place.busiest_week.any(count => count > design.serials_a_day()) { found.push(:runs_out(at)) }
    if mark_problem(design, at) is some(problem) { found.push(problem) }
    if keys[..at].find(keys[at]) is some(earlier) { found.push(:shared_name(earlier, at)) }
  }

  found
}

pub fn mark_problem(design: Design, at: Int) -> Problem? {
  number = design.place_number(at) else return :bad_mark(at)
  for earlier in 0..at {
    if design.place_number(earlier) == number { return :shared_mark(earlier, at) }
  }

  none
}

pub type Scheme { pub readonly design: Design }
  claim is_sound(@design)

pub fn Scheme.accept(design: Design) -> Scheme? {
  claim (result is not none) == is_sound(design)
  claim if result is some(scheme) { scheme.design == design }

  if problems(design).is_empty() { Scheme { design } } else { none }
}

// Two items that are on the shelf together never have the same code.
pub proof fn no_code_repeats(scheme: Scheme, one: Tag, other: Tag) {
  require one != other and one.day <= other.day <= scheme.design.keep_to(one.day)
  claim if scheme.design.code(one) is some(first) and scheme.design.code(other) is some(second) {
    bare(first) != bare(second)
  }

  layout = scheme.design.layout
  if one.day != other.day {
    stamps_differ(layout.dating, layout.alphabet.size(), one.day, other.day)
  }
}

// Nothing that's handed in during the busiest week goes without a code.
pub proof fn every_item_has_a_code(scheme: Scheme, tag: Tag, weekday: Int) {
  require 0 <= tag.place < scheme.design.places.size and 0 <= weekday < 7
  require 1 <= tag.serial <= scheme.design.places[tag.place].busiest_week[weekday]
  claim scheme.design.code(tag) is not none
}

// A place's name is enough to tell the desk which shelf to go to.
pub proof fn no_name_is_shared(scheme: Scheme, one: Int, other: Int) {
  spec places = scheme.design.places

  require 0 <= one < other < places.size

  claim not is_same_name(places[one].name, places[other].name)
}
