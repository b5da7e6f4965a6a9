import ./design { ItemCount }
import ./helpers { desk_for, lodge }

expect say_aloud(lodge, "Z0A19XY") == "Zulu, zero Alfa one nine, X-ray Yankee"

fn guessed(code: Str, spa_peak: ItemCount = 9) -> Text {
  var design = lodge
  design.layout.check = :sum
  design.places[1].busiest_week[4] = spa_peak
  guesses(desk_for(design), code).map(guess => guess.code.utf8_lossy()).join(" ")
}

test "letters for 0 and 1 are mended, however many there are" {
  expect guessed("7OIO8428") == "70108428"
}

test "a guess is one likely mistake away" {
  // The 7 might have been a 1, or either 5 a 9.
  expect guessed("70108055") == "10108055 70108095 70108059"
  expect guessed("701085W0") == ""
  expect guessed("7010842") == ""
}

test "a guess at a serial that its place never reaches comes last" {
  expect guessed("70108055", spa_peak: 8) == "10108055 70108059 70108095"
}
