fn day(text: Str) -> DayNumber { (Date.read(text) else panic("not a date")).day_number() }

test "a whole month costs the monthly charge, however long it is" {
  expect rent(1000, day("2027-01-31"), day("2027-02-28")) == 1000
  expect rent(1000, day("2028-01-31"), day("2028-02-29")) == 1000
  expect rent(999.99, day("2026-12-31"), day("2029-12-31")) == 35_999.64
}

test "part of a month is charged by the day" {
  expect rent(3100, day("2027-01-10"), day("2027-01-15")) == 500
  expect rent(2800, day("2027-01-31"), day("2027-02-01")) == 100
  expect rent(2900, day("2028-02-28"), day("2028-02-29")) == 100
  expect rent(868, day("2027-01-30"), day("2027-02-01")) == 28 + 31
}

test "a period with no days costs nothing" {
  expect rent(1000, day("2027-05-05"), day(each("2027-05-05", "2020-01-01"))) == 0
}

test "splitting a period gains and loses no cent" (monthly: MonthlyCharge, days: [DayNumber; 3]) {
  [start, middle, end] = days.sorted() else panic("there are three days")
  expect rent(monthly, start, middle) + rent(monthly, middle, end) == rent(monthly, start, end)
}

test "the largest charge can run through the whole calendar" {
  all = rent(1_000_000_000, day("0000-01-31"), day("9999-12-31"))
  expect share(all, 100) == 119_999_000_000_000
}

test "a share is rounded to the nearest cent" {
  expect share(0.01, 50) == 0.01
  expect share(0.01, 49) == 0
  expect share(1234.56, 75) == 925.92
}
