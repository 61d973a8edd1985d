// A schedule of yearly interest rates, and how much it earns between two dates.
part rates_specs

import json { Json }
import time { Date }
import ./calendar { first_day, last_day }
import ./money { Percent }

// A yearly rate, which is in force from its date until the next rate's.
pub data Rate { from: Date, percent: Percent }

Rate is Json

// The days from `first` up to, but not including, `end`.
data Period { first: time.DayNumber, end: time.DayNumber, percent: Percent }

pub type Schedule { periods: List<Period> }

// Principal times an accrual, divided by this, is interest. Every year counts as 365 days.
pub const accrual_scale = money.whole * 365

pub spec fn is_interest_free(schedule: Schedule) -> Bool { schedule.periods.is_empty() }

// The rates may be in any order. With none, nothing earns interest.
internal fn Schedule.new(rates: [Rate]) -> Schedule {
  claim if rates.is_empty() { is_interest_free(result) }
  claim if rates.all_distinct(rate => rate.from) { follows_rates(result, rates) }

  sorted = rates.sorted_by(rate => rate.from)
  var periods = List<Period>()
  for at, rate in sorted {
    end = if sorted.get(at + 1) is some(next) { next.from.day_number() } else { last_day }
    periods.push(Period { first: rate.from.day_number(), end, percent: rate.percent })
  }

  proof periods_follow_rates(Schedule { periods }, sorted, rates)
  Schedule { periods }
}

// The first day after `from` on which a rate starts, or `until` if that's sooner.
internal fn next_change(rates: [Rate], from: Date, until: Date) -> Date {
  claim result <= until and (from < result or result == until)
  claim is_steady(rates, from, result)

  var next = until
  for rate in rates {
    if from < rate.from < next { next = rate.from }
  }

  next
}

// Whether there are rates, but none of them is in force yet on that date.
internal fn Schedule.starts_after(self, date: Date) -> Bool {
  @periods.first() is some(period) and period.first > date.day_number()
}

fn Period.accrual(self, from: Date, until: Date) -> Int {
  days = min(@end, until.day_number()) - max(@first, from.day_number())
  @percent.units * max(days, 0)
}

pub spec fn accrual_of(schedule: Schedule, from: Date, until: Date) -> Int {
  claim result >= 0
  claim if until <= from or is_interest_free(schedule) { result == 0 }

  schedule.periods.sum(period => period.accrual(from, until))
}

// Adds up the rate in force on each day from `from` up to, but not including, `until`.
internal fn Schedule.accrual(self, from: Date, until: Date) -> Int {
  claim result == accrual_of(self, from, until)

  @periods.sum(period => period.accrual(from, until))
}

pub proof fn accrual_grows(schedule: Schedule, from: Date, earlier: Date, later: Date) {
  require earlier <= later

  claim accrual_of(schedule, from, earlier) <= accrual_of(schedule, from, later)
}
