// The characters that a code may use. A character's value is its position in the alphabet.
import json { Json }
import ./digits { Radix }

pub const all_characters = "0123456789ABCDEFGHIJKLMNOPQRSTUVWXYZ"

// A calendar date is written in decimal, which takes ten characters.
pub const fewest_characters = 10

pub fn is_code_character(byte: u8) -> Bool { byte is '0'..='9' | 'A'..='Z' }

// Digits come before letters, and no character is there twice.
fn is_alphabet(characters: Str) -> Bool {
  claim result
    == (fewest_characters <= characters.size <= 36 and every at in 0..characters.size {
      is_code_character(characters[at])
        and every earlier in 0..at { characters[earlier] < characters[at] }
    })

  if not (fewest_characters <= characters.size <= 36) { return false }
  for at in 0..characters.size {
    if not is_code_character(characters[at]) { return false }
    if at > 0 and characters[at - 1] >= characters[at] { return false }
  }

  true
}

pub data Alphabet { characters: Text } where is_alphabet(characters)
pub Alphabet is Json

pub table Preset | title: Str     | characters: Str {
  digits         | "Digits"       | "0123456789"
  clear          | "Clear 23"     | "0123456789ACEFHKMPRTWXY"
  crockford      | "Crockford 32" | "0123456789ABCDEFGHJKMNPQRSTVWXYZ"
  everything     | "All 36"       | "0123456789ABCDEFGHIJKLMNOPQRSTUVWXYZ"
}

pub fn Preset.alphabet(self) -> Alphabet { Alphabet { characters: @characters } }

pub fn Alphabet.size(self) -> Radix { @characters.size }

pub fn Alphabet.has(self, character: u8) -> Bool { @characters.bytes.has(character) }

// Adds the character or takes it out. Returns none if too few would be left.
pub fn Alphabet.toggled(self, character: u8) -> Alphabet? {
  kept = all_characters.bytes.filter(other => @has(other) != (other == character))
  characters: Text = kept.utf8_lossy()
  if is_alphabet(characters) { Alphabet { characters } } else { none }
}

pub fn Alphabet.spell(self, values: [Int]) -> List<u8> {
  require every value in values { 0 <= value < @size() }
  claim every character in result { is_code_character(character) }
  claim @values_of(result) == values

  values.map(value => @characters[value])
}

// Returns none if a character isn't in the alphabet.
pub fn Alphabet.values_of(self, characters: [u8]) -> List<Int>? {
  claim (result is none) == any character in characters { not @has(character) }
  claim if result is some(values) {
    values.size == characters.size and every at in 0..values.size {
      0 <= values[at] < @size() and @characters[values[at]] == characters[at]
    }
  }

  var values = List<Int>()
  for character in characters { values.push(try @characters.bytes.find(character)) }

  values
}
