fn decimal(method: Method) -> Checksum { Checksum { method, radix: 10 } }

test "the methods agree with their published examples" {
  expect decimal(:sum).check_value([1, 2, 3]) == 4
  expect decimal(:luhn).check_value([7, 9, 9, 2, 7, 3, 9, 8, 7, 1]) == 3
  expect decimal(:barcode).check_value([4, 0, 0, 6, 3, 8, 1, 3, 3, 3, 9, 3]) == 1

  isbn = Checksum { method: :weighted, radix: 11 }
  expect isbn.check_value([0, 3, 0, 6, 4, 0, 6, 1, 5]) == 2
}

fn sizes_where(method: Method, holds: fn(Checksum) -> Bool) -> List<Int> {
  List.filled_by(27, at => at + 10).filter(radix => holds(Checksum { method, radix }))
}

test "each method catches every slip just for the sizes that theory gives" {
  expect sizes_where(:sum, it => it.catches_every_slip(7)).size == 27
  expect sizes_where(:luhn, it => it.catches_every_slip(7)).map(size => size % 2) == [0; 14]
  expect sizes_where(:barcode, it => not it.catches_every_slip(7))
    == [12, 15, 18, 21, 24, 27, 30, 33, 36]
  expect sizes_where(:weighted, it => it.catches_every_slip(7)) == [11, 13, 17, 19, 23, 29, 31]
}

test "a prime size isn't enough once a weight reaches it" {
  isbn = Checksum { method: :weighted, radix: 11 }
  expect isbn.catches_every_slip(10) and not isbn.catches_every_slip(11)
}

test "each method catches every swap just for the sizes that theory gives" {
  expect sizes_where(:sum, it => it.catches_every_swap(7)).is_empty()
  expect sizes_where(:luhn, it => it.catches_every_swap(7)).is_empty()
  expect sizes_where(:barcode, it => it.catches_every_swap(7)).map(size => size % 2) == [1; 13]
  expect sizes_where(:weighted, it => it.catches_every_swap(7)).size == 27
}
