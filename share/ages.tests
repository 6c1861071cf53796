fn age(day: Str, born: Str) -> Age {
  age_on(Date.parse(day) else panic("not a date"), Date.parse(born) else panic("not a date"))
}

test "a birthday on the contest date counts, and one the day after doesn't" {
  expect age("2027-03-20", "2015-03-19") == 12
  expect age("2027-03-20", "2015-03-20") == 12
  expect age("2027-03-20", "2015-03-21") == 11
  expect age("2027-01-01", "2015-12-31") == 11
}

test "a leap day's birthday falls on March 1 in other years" {
  expect age("2027-02-28", "2016-02-29") == 10
  expect age("2027-03-01", "2016-02-29") == 11
  expect age("2028-02-29", "2016-02-29") == 12
}

test "nobody's age is negative" {
  expect age("2027-03-20", each("2027-03-20", "2027-03-21", "9999-12-31")) == 0
}
