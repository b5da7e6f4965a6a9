// Help for the person who takes a code over the phone.
import ./alphabet { Alphabet, all_characters }
import ./design { Design, Tag }
import ./desk { Desk }
import ./load { is_unusual }
import ./mistakes { Mistake }

const most_guesses = 6

// The spelling alphabet, in the order of `all_characters`.
const spoken: List<Text> = [
  "zero", "one", "two", "three", "four", "five", "six", "seven", "eight", "nine", "Alfa", "Bravo",
  "Charlie", "Delta", "Echo", "Foxtrot", "Golf", "Hotel", "India", "Juliett", "Kilo", "Lima",
  "Mike", "November", "Oscar", "Papa", "Quebec", "Romeo", "Sierra", "Tango", "Uniform", "Victor",
  "Whiskey", "X-ray", "Yankee", "Zulu",
]

// How to say a code, with a pause between its groups.
pub fn say_aloud(design: Design, code: [u8]) -> Text {
  var words = ""
  for at, character in code {
    if at > 0 {
      words.add(if design.grouping.breaks_before(design.layout, at) { ", " } else { " " })
    }

    words.add(spoken[all_characters.bytes.find(character) else panic("not a code's character")])
  }

  words
}

pub data Guess { code: List<u8>, tag: Tag }

// Codes that a refused one might have been, likeliest first. They're only to ask the caller about.
pub fn guesses(desk: Desk, code: [u8]) -> List<Guess> {
  claim every guess in result { desk.read_bare(guess.code) == :item(guess.tag) }

  design = desk.scheme.design
  if code.size != design.layout.length() { return [] }
  mended = code.map(character => usual_mend(design.layout.alphabet, character))
  if desk.read_bare(mended) is :item(tag) { return [Guess { code: mended, tag }] }

  var found = List<Guess>()
  for mistake in [Mistake.look_alike, :sound_alike, :swap] {
    // Each of these mistakes is undone by making it again.
    for other in mistake.misreadings(design.layout.alphabet, mended) {
      if desk.read_bare(other) is :item(tag) and not found.any(guess => guess.tag == tag) {
        found.push(Guess { code: other, tag })
      }
    }
  }

  found.sort_by(guess => is_unusual(design, guess.tag))
  found.truncate(most_guesses)
  found
}

fn usual_mend(alphabet: Alphabet, character: u8) -> u8 {
  if alphabet.has(character) { return character }
  match character {
    'O' => '0'
    'I' | 'L' => '1'
    else => character
  }
}
