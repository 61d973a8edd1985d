// The ends of the calendar. A day is a number, as `Date.day_number` gives it: day 0 is 1970-01-01.
import time { Date, DayNumber }

pub const first_date = Date { year: 0, month: 1, day: 1 }
pub const first_day: DayNumber = first_date.day_number()
pub const last_day: DayNumber = Date { year: 9999, month: 12, day: 31 }.day_number()

// The code and its specs both use these, so a slip in one wouldn't break their claims.
claim every date: Date {
  first_date <= date and first_day <= date.day_number() <= last_day
}

// Every day of the calendar before that one.
pub spec fn days_before(end: Int) -> [Int] { range_list(first_day, end) }
