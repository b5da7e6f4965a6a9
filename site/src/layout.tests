import ./alphabet { Preset }
import ./helpers { plain }

const numbers = Numbers { place: 7, stamp: 108, serial: 42 }

test "the parts are written in the chosen order" {
  expect plain.write(numbers) == "7010842".bytes
  expect Layout { ..plain, part_order: [:serial, :place, :date] }.write(numbers) == "4270108".bytes
  expect Layout { ..plain, check: :sum }.write(numbers) == "70108428".bytes
}

test "a calendar date stays decimal in a larger alphabet" {
  wide = Layout { ..plain, alphabet: Preset.crockford.alphabet() }
  expect wide.write(numbers) == "701081A".bytes
  expect wide.parse("701A81A") fails :garbled_date
}

test "each fault is told apart" {
  checked = Layout { ..plain, check: :sum }
  expect checked.parse("7O108428") fails :stray_character
  expect checked.parse("7010842") fails :wrong_length(7)
  expect checked.parse("70108429") fails :failed_check
}

test "each position belongs to its part, and the last to the check" {
  layout = Layout { ..plain, part_order: [:serial, :place, :date], check: :luhn }
  parts = List.filled_by(8, at => layout.part_at(at)?.title else "Check")
  expect parts.join(" ") == "Serial Serial Place Date Date Date Date Check"
}
