import ./helpers { day }

test "each style stamps a date as its description says" {
  expect Dating.count(2).stamp(32, day("2000-01-01")) == 0

  // 9,869 days have passed, which is 9 times 1,024 and 653 more.
  expect Dating.count(2).stamp(32, day("2027-01-08")) == 653
  expect Dating.count(1).stamp(10, day("1999-12-31")) == 9
  expect Dating.day_of_month.stamp(32, day("2027-03-31")) == 31
  expect Dating.day_of_year.stamp(32, day("2028-12-31")) == 366
  expect Dating.month_and_day.stamp(32, day("2027-11-05")) == 1105
}

test "a stamp comes round on the right day, even an awkward one" {
  expect Dating.count(2).next_repeat(10, day("2027-01-08")) == day("2027-04-18")
  expect Dating.day_of_month.next_repeat(10, day("2027-02-08")) == day("2027-03-08")
  expect Dating.day_of_month.next_repeat(10, day("2027-01-31")) == day("2027-03-31")
  expect Dating.day_of_year.next_repeat(10, day("2027-03-01")) == day("2028-02-29")
  expect Dating.month_and_day.next_repeat(10, day("2028-02-29")) == day("2032-02-29")
  expect Dating.month_and_day.next_repeat(10, day("9999-06-01")) is none
}
