import ./alphabet { Alphabet }
import ./helpers { day, desk_for, lodge }

fn described(design: Design) -> Text {
  describe(desk_for(design).scheme, Tag { place: 1, day: day("2027-01-08"), serial: 42 }, none)
    .text()
}

test "the description follows the parts' order, and works the example" {
  var design = lodge
  design.layout.part_order = [:date, :serial, :place]
  design.layout.check = :barcode
  expect described(design) == """
    Lost property codes at Lodge

    The code
      A code has 8 characters, not counting separators.
      For example, 0108-42-7-6 is Spa, 8 Jan 2027, item 42.
      On the phone, that's “zero one zero eight, four two, seven, six”.
      Tags are 63.5 × 38.1 mm, 21 to a sheet of A4.

    Alphabet
      0123456789
      In that order, these have the values 0 to 9, and are the digits of base 10.

    Date: characters 1 to 4
      Write the month times 100, plus the day, in decimal.
      For 8 Jan 2027, that number is 108.

    Serial: characters 5 to 6
      Each place numbers its items from 1 each day, up to 99, in base 10.

    Place: character 7
      1 is Pool, 7 is Spa.

    Check: character 8
      Barcode weights. Add up the values, but starting just left of the check, and going left, take every second one times 3, and keep the remainder after dividing by 10.
      The check character makes the total a multiple of 10.
      In the example, 0 + 1 + 0 + 8 + 2 + 2 + 1 + 6 = 20.

    What to count on
      Items are kept for 30 days after they're found, and no code comes round in under 365.
      The busiest day, Saturday at Pool, uses 99 of its 99 codes.
      One wrong character is always caught.
      A swap of two neighbors may go unnoticed.
      A dropped or extra character is always caught.

    """
}

test "a scheme with no check promises nothing about slips" {
  expect described(lodge).contains("One wrong character may go unnoticed.")
  expect not described(lodge).contains("Check:")
}

test "a calendar date in an alphabet with no zero is explained" {
  var design = lodge
  design.layout.alphabet = Alphabet { characters: "123456789AB" }
  expect described(design).contains("in decimal, with 123456789A for 0 to 9.")
}

test "a clear-out day is named, with its rule" {
  expect described(Design { ..lodge, clear_out: :tuesday }).contains("""
    What to count on
      The clear-out day is Tuesday. Count 30 days from the date that an item is found. It's kept through the first Tuesday on or after that day, and is gone the next.
      So items are kept for up to 36 days, and no code comes round in under 365.
      The busiest day,
    """)
}
