// How old a dancer is on a given day.
import time { Date }

// In whole years.
pub type Age = Int where 0 <= it <= 9999

// Someone who was born on February 29 turns a year older on March 1 in other years. Someone who
// isn't born yet counts as 0.
pub fn age_on(day: Date, born: Date) -> Age {
  claim if has_turned(0, born, day) {
    has_turned(result, born, day) and not has_turned(result + 1, born, day)
  } else {
    result == 0
  }

  has_had_birthday = (day.month, day.day) >= (born.month, born.day)
  years = day.year - born.year - if has_had_birthday { 0 } else { 1 }
  max(0, years)
}

// Writes each date as a number, such as 20270301, to compare the day with that birthday.
spec fn has_turned(age: Int, born: Date, day: Date) -> Bool {
  (born.year + age) * 10_000 + born.month * 100 + born.day
    <= day.year * 10_000 + day.month * 100 + day.day
}
