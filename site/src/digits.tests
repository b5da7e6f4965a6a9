expect digits_of(108, 10, 4) == [0, 1, 0, 8]
expect digits_of(1023, 32, 2) == [31, 31]
expect number_from([1, 2], 23) == 25
expect number_from([1, 10], 10) is none
expect room(23, 3) == 12_167
