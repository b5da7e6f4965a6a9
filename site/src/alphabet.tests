expect Preset.all.map(preset => preset.alphabet().size()) == [10, 23, 32, 36]
expect Preset.crockford.alphabet().spell([0, 17, 18, 31]) == "0HJZ".bytes
expect Preset.crockford.alphabet().values_of("0HJZ") == [0, 17, 18, 31]
expect Preset.crockford.alphabet().values_of("0I") is none

test "a character goes in at its place, and comes out again" {
  digits = Preset.digits.alphabet()
  wider = digits.toggled('X')?.toggled('A')
  expect wider?.characters == "0123456789AX"
  expect wider?.toggled('0')?.characters == "123456789AX"
}

test "an alphabet can't shrink below ten characters" {
  expect Preset.digits.alphabet().toggled('7') is none
}
