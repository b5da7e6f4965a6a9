// The ways in which a code gets misread, and what becomes of each misreading at the desk.
import ./alphabet { Alphabet }
import ./checksum { swapped }
import ./design { Tag }
import ./desk { Desk, slip_is_refused, spelled_as_parsed, swap_is_refused, wrong_length_is_refused }
import ./grouping { bare, spelling }
import ./layout { Layout, slip_is_caught, swap_is_caught }

pub table Mistake | title: Str                  | example: Str {
  look_alike      | "Look-alike on paper"       | "5 for S"
  sound_alike     | "Sound-alike on the phone"  | "B for P"
  slip            | "Any one wrong character"   | "4 for W"
  swap            | "Neighbors swapped"         | "74 for 47"
  leap            | "Swapped across a third"    | "714 for 417"
  twins           | "A double misread"          | "55 for SS"
  length          | "One dropped or said twice" | "477 for 47"
}

// What each title means. A look-alike or a sound-alike may be any character at all, and a double
// misread any pair, so that no promise depends on the groups below.
pub spec fn Mistake.can_turn<T: Exact>(self, code: [T], misreading: [T]) -> Bool {
  match self {
    :look_alike | :sound_alike | :slip => any at in 0..code.size { is_slip(code, misreading, at) }
    :swap => any at in 0..code.size { is_swap(code, misreading, at, at + 1) }
    :leap => any at in 0..code.size { is_swap(code, misreading, at, at + 2) }
    :twins => any at in 0..code.size { is_double_slip(code, misreading, at) }
    :length => misreading.size == code.size - 1 or misreading.size == code.size + 1
  }
}

spec fn is_slip<T: Exact>(code: [T], misreading: [T], at: Int) -> Bool {
  misreading.size == code.size
    and misreading[at] != code[at]
    and misreading == code.with_item_at(at, misreading[at])
}

spec fn is_swap<T: Exact>(code: [T], misreading: [T], at: Int, other: Int) -> Bool {
  other < code.size
    and code[at] != code[other]
    and misreading == code.with_item_at(at, code[other]).with_item_at(other, code[at])
}

spec fn is_double_slip<T: Exact>(code: [T], misreading: [T], at: Int) -> Bool {
  at + 1 < code.size == misreading.size
    and code[at] == code[at + 1]
    and misreading[at] != code[at]
    and misreading == code.with_item_at(at, misreading[at]).with_item_at(at + 1, misreading[at])
}

// Any two characters in a group can be taken for each other. The groups are a matter of judgment,
// and no promise that the page makes rests on them.
const look_alikes: List<Text> = [
  "0DOQ", "06", "1IL", "17", "2Z", "38", "49", "4A", "5S", "6G", "7T", "8B", "CG", "EF", "HN", "IJ",
  "KX", "MN", "PR", "UV", "VY",
]

const sound_alikes: List<Text> = ["3BCDEGPTVZ", "2QU", "59", "8AH", "AJK", "FSX", "IY", "MN"]

fn partners(groups: [Text], character: u8) -> List<u8> {
  claim not result.has(character)

  var found = List<u8>()
  for group in groups {
    if not group.bytes.has(character) { continue }
    for other in group.bytes {
      if other != character and not found.has(other) { found.push(other) }
    }
  }

  found
}

// What a character might be taken for, by eye or by ear. That may be outside the alphabet.
pub fn confusions(character: u8) -> List<u8> { partners(look_alikes + sound_alikes, character) }

// The groups that an alphabet has at least two characters of, such as "5S".
fn groups_left(groups: [Text], alphabet: Alphabet) -> List<Text> {
  kept = groups.map(group => group.bytes.filter(character => alphabet.has(character)).utf8_lossy())
  kept.filter(group => group.size > 1)
}

pub fn look_alikes_in(alphabet: Alphabet) -> List<Text> { groups_left(look_alikes, alphabet) }

pub fn sound_alikes_in(alphabet: Alphabet) -> List<Text> { groups_left(sound_alikes, alphabet) }

pub fn replaced(code: [u8], at: Int, character: u8) -> List<u8> {
  var misread: List<u8> = code
  misread[at] = character
  misread
}

fn substitutions(code: [u8], substitutes: fn(u8) -> List<u8>) -> List<List<u8>> {
  claim every misreading in result { Mistake.slip.can_turn(code, misreading) }

  var found = List<List<u8>>()
  for at, character in code {
    for other in substitutes(character) {
      if other == character { continue }
      found.push(replaced(code, at, other))
    }
  }

  found
}

fn swaps(code: [u8], distance: Int) -> List<List<u8>> {
  require distance > 0
  claim every misreading in result {
    any at in 0..code.size { is_swap(code, misreading, at, at + distance) }
  }

  var found = List<List<u8>>()
  for at in 0..code.size - distance {
    if code[at] == code[at + distance] { continue }
    found.push(replaced(replaced(code, at, code[at + distance]), at + distance, code[at]))
  }

  found
}

fn twin_confusions(code: [u8]) -> List<List<u8>> {
  claim every misreading in result { Mistake.twins.can_turn(code, misreading) }

  var found = List<List<u8>>()
  for at in 1..code.size {
    if code[at - 1] != code[at] { continue }
    for other in confusions(code[at]) {
      found.push(replaced(replaced(code, at - 1, other), at, other))
    }
  }

  found
}

fn wrong_lengths(code: [u8]) -> List<List<u8>> {
  claim every misreading in result { Mistake.length.can_turn(code, misreading) }

  var found = List<List<u8>>()
  for at in 0..code.size {
    // In a run of one character, it makes no difference which is dropped or repeated.
    if at > 0 and code[at - 1] == code[at] { continue }
    found.push(concat([code[..at], code[at + 1..]]))
    found.push(concat([code[..at + 1], code[at..]]))
  }

  found
}

// Every misreading of this kind. `code` has no separators.
pub fn Mistake.misreadings(self, alphabet: Alphabet, code: [u8]) -> List<List<u8>> {
  claim every misreading in result { @can_turn(code, misreading) }

  match self {
    :look_alike => substitutions(code, character => partners(look_alikes, character))
    :sound_alike => substitutions(code, character => partners(sound_alikes, character))
    :slip => substitutions(code, _ => alphabet.characters.bytes)
    :swap => swaps(code, 1)
    :leap => swaps(code, 2)
    :twins => twin_confusions(code)
    :length => wrong_lengths(code)
  }
}

// Whether the desk refuses every mistake of this kind in every code. Every promise on the page
// comes from here, and `promise_is_kept` proves it.
pub fn Mistake.is_always_caught(self, layout: Layout) -> Bool {
  match self {
    :look_alike | :sound_alike | :slip => layout.catches_every_slip()
    :swap => layout.catches_every_swap()
    :leap | :twins => false
    :length => true
  }
}

// A misreading that `names_nothing` is a well-formed code, but no item that's kept could have it.
pub type Outcome = caught | names_nothing | passes(Tag)

pub fn outcome(desk: Desk, misreading: [u8]) -> Outcome {
  match desk.read_bare(misreading) {
    :item(tag) => :passes(tag)
    :malformed(_) => :caught
    :unknown_place | :not_held | :no_serial => :names_nothing
  }
}

// If a kind of mistake is said to be always caught, the box refuses it in any code that has the
// scheme's layout, however that's typed.
pub proof fn promise_is_kept(desk: Desk, code: Text, mistake: Mistake, typed: Text) {
  require mistake.is_always_caught(desk.scheme.design.layout)
  require desk.scheme.design.layout.parse(bare(code)) returns _
  require mistake.can_turn(spelling(code), spelling(typed))
  claim desk.read(typed) is :malformed(_)

  (right, wrong) = (spelling(code), spelling(typed))
  spelled_as_parsed(desk.scheme.design.layout, code)
  if mistake == :length {
    // This holds with any check character, or none.
    wrong_length_is_refused(desk, typed)
  } else if mistake == :swap {
    prove every at in 0..right.size {
      if is_swap(right, wrong, at, at + 1) { desk.read(typed) is :malformed(_) }
    } by {
      swap_is_refused(desk, code, typed, at)
    }
  } else {
    prove every at in 0..right.size {
      if is_slip(right, wrong, at) { desk.read(typed) is :malformed(_) }
    } by {
      slip_is_refused(desk, code, typed, at, wrong[at])
    }
  }
}

// Nor does the survey ever list one that isn't caught.
pub proof fn promised_misreadings_are_caught(
  desk: Desk,
  code: [u8],
  mistake: Mistake,
  misreading: [u8],
) {
  require mistake.is_always_caught(desk.scheme.design.layout)
  require desk.scheme.design.layout.parse(code) returns _
  require mistake.can_turn(code, misreading)
  claim outcome(desk, misreading) == :caught

  layout = desk.scheme.design.layout
  if mistake == :swap {
    prove every at in 0..code.size {
      if is_swap(code, misreading, at, at + 1) { not (layout.parse(misreading) returns _) }
    } by {
      swap_is_caught(layout, code, at)
    }
  } else if mistake != :length {
    prove every at in 0..code.size {
      if is_slip(code, misreading, at) { not (layout.parse(misreading) returns _) }
    } by {
      slip_is_caught(layout, code, at, misreading[at])
    }
  }
}
