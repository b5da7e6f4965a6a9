// The ways in which a code gets misread, and what becomes of each misreading at the desk.
import ./alphabet { Alphabet }
import ./design { Tag }
import ./desk { Desk }
import ./layout { Layout }

pub table Mistake | title: Str                  | example: Str {
  look_alike      | "Look-alike on paper"       | "5 for S"
  sound_alike     | "Sound-alike on the phone"  | "B for P"
  slip            | "Any one wrong character"   | "4 for W"
  swap            | "Neighbors swapped"         | "74 for 47"
  leap            | "Swapped across a third"    | "714 for 417"
  twins           | "A double misread"          | "55 for SS"
  length          | "One dropped or said twice" | "477 for 47"
}

// Any two characters in a group can be taken for each other. The groups are a matter of judgment,
// and no promise that the page makes rests on them.
const look_alikes: List<Text> = [
  "0DOQ", "06", "1IL", "17", "2Z", "38", "49", "4A", "5S", "6G", "7T", "8B", "CG", "EF", "HN", "IJ",
  "KX", "MN", "PR", "UV", "VY",
]

const sound_alikes: List<Text> = ["3BCDEGPTVZ", "2QU", "59", "8AH", "AJK", "FSX", "IY", "MN"]

fn partners(groups: [Text], character: u8) -> List<u8> {
  var found = List<u8>()
  for group in groups {
    if not group.bytes.has(character) { continue }
    for other in group.bytes {
      if other != character and not found.has(other) { found.push(other) }
    }
  }

  found
}

// What a character might be taken for, by eye or by ear. That may be outside the alphabet.
pub fn confusions(character: u8) -> List<u8> { partners(look_alikes + sound_alikes, character) }

// The groups that an alphabet has at least two characters of, such as "5S".
fn groups_left(groups: [Text], alphabet: Alphabet) -> List<Text> {
  kept = groups.map(group => group.bytes.filter(character => alphabet.has(character)).utf8_lossy())
  kept.filter(group => group.size > 1)
}

pub fn look_alikes_in(alphabet: Alphabet) -> List<Text> { groups_left(look_alikes, alphabet) }

pub fn sound_alikes_in(alphabet: Alphabet) -> List<Text> { groups_left(sound_alikes, alphabet) }

pub fn replaced(code: [u8], at: Int, character: u8) -> List<u8> {
  var misread: List<u8> = code
  misread[at] = character
  misread
}

fn substitutions(code: [u8], substitutes: fn(u8) -> List<u8>) -> List<List<u8>> {
  var found = List<List<u8>>()
  for at, character in code {
    for other in substitutes(character) { found.push(replaced(code, at, other)) }
  }

  found
}

fn swaps(code: [u8], distance: Int) -> List<List<u8>> {
  var found = List<List<u8>>()
  for at in 0..code.size - distance {
    if code[at] == code[at + distance] { continue }
    found.push(replaced(replaced(code, at, code[at + distance]), at + distance, code[at]))
  }

  found
}

fn twin_confusions(code: [u8]) -> List<List<u8>> {
  var found = List<List<u8>>()
  for at in 1..code.size {
    if code[at - 1] != code[at] { continue }
    for other in confusions(code[at]) {
      found.push(replaced(replaced(code, at - 1, other), at, other))
    }
  }

  found
}

fn wrong_lengths(code: [u8]) -> List<List<u8>> {
  var found = List<List<u8>>()
  for at in 0..code.size {
    // In a run of one character, it makes no difference which is dropped or repeated.
    if at > 0 and code[at - 1] == code[at] { continue }
    found.push(concat([code[..at], code[at + 1..]]))
    found.push(concat([code[..at + 1], code[at..]]))
  }

  found
}

// Every misreading of this kind. `code` has no separators.
pub fn Mistake.misreadings(self, alphabet: Alphabet, code: [u8]) -> List<List<u8>> {
  match self {
    :look_alike => substitutions(code, character => partners(look_alikes, character))
    :sound_alike => substitutions(code, character => partners(sound_alikes, character))
    :slip =>
      substitutions(code, character => alphabet.characters.bytes.filter(it => it != character))
    :swap => swaps(code, 1)
    :leap => swaps(code, 2)
    :twins => twin_confusions(code)
    :length => wrong_lengths(code)
  }
}

// Whether the desk refuses every mistake of this kind in every code. Each answer of true is backed
// by a lemma in desk.stet.
pub fn Mistake.is_always_caught(self, layout: Layout) -> Bool {
  match self {
    :look_alike | :sound_alike | :slip => layout.catches_every_slip()
    :swap => layout.catches_every_swap()
    :leap | :twins => false
    :length => true
  }
}

// A misreading that `names_nothing` is a well-formed code, but no item that's kept could have it.
pub type Outcome = caught | names_nothing | passes(Tag)

pub fn outcome(desk: Desk, misreading: [u8]) -> Outcome {
  match desk.read_bare(misreading) {
    :item(tag) => :passes(tag)
    :malformed(_) => :caught
    :unknown_place | :not_held | :no_serial => :names_nothing
  }
}
