import time { Date }
import ./schedule { Today }

// Day 0 is 2027-01-06.
pub fn day(number: Int) -> Today {
  (Date { year: 2027, month: 1, day: 6 }).plus_days(number) else panic("that's a date")
}
