// Helpers that the tests share.
import time { Date }

pub fn date(text: Str) -> Date { Date.read(text) else panic("a test has an invalid date") }

// Counts from the start of 2024, which is a leap year.
pub fn day(number: Int) -> Date {
  date("2024-01-01").plus_days(number) else panic("a test has an invalid day")
}
