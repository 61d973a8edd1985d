// What a list of rates means, a day at a time, and the lemmas that tie a Schedule to that. None of
// this is compiled. Days are counted as `Date.day_number` counts them.
part of rates

// The rate on that day, in `Percent.units`. It's 0 before the first rate.
pub spec fn rate_on(rates: [Rate], day: Int) -> Int {
  claim result >= 0

  rates.sum(rate => if is_in_force(rate, rates, day) { rate.percent.units } else { 0 })
}

// Whether the rate has started by that day, and no later one has.
spec fn is_in_force(rate: Rate, rates: [Rate], day: Int) -> Bool {
  rate.from.day_number() <= day
    and not any other in rates { rate.from.day_number() < other.from.day_number() <= day }
}

// Adds up the rate on each day from `first` up to, but not including, `end`.
pub spec fn rates_between(rates: [Rate], first: Int, end: Int) -> Int {
  range_list(first, end).sum(day => rate_on(rates, day))
}

pub spec fn follows_rates(schedule: Schedule, rates: [Rate]) -> Bool {
  opaque
  every from: Date, until: Date {
    accrual_of(schedule, from, until) == rates_between(rates, from.day_number(), until.day_number())
  }
}

// Whether no rate starts between those dates.
pub spec fn is_steady(rates: [Rate], from: Date, until: Date) -> Bool {
  every rate in rates { not (from < rate.from < until) }
}

pub proof fn steady_rate_stays(rates: [Rate], from: Date, until: Date, day: Int) {
  require is_steady(rates, from, until), from.day_number() <= day < until.day_number()

  claim rate_on(rates, day) == rate_on(rates, from.day_number())
}

pub proof fn last_rate_takes_over(rates: [Rate], last: Rate, day: Int) {
  claim rate_on(rates.filter(rate => rate.from < last.from) + [last], day)
    == if last.from.day_number() <= day { last.percent.units } else { rate_on(rates, day) }

  kept = rates.filter(rate => rate.from < last.from)
  all = kept + [last]
  prove is_in_force(last, all, day) == (last.from.day_number() <= day)
  if last.from.day_number() <= day {
    // The last rate has ended all the others.
    prove kept.sum(rate => if is_in_force(rate, all, day) { rate.percent.units } else { 0 }) == 0
  } else {
    prove every rate in rates { is_in_force(rate, all, day) == is_in_force(rate, rates, day) }
  }
}

// Whether the periods are those of the sorted rates.
spec fn are_periods_of(periods: [Period], sorted: [Rate]) -> Bool {
  periods.size == sorted.size and every at, period in periods {
    period.first == sorted[at].from.day_number()
      and period.percent == sorted[at].percent
      and period.end
        == if at + 1 < sorted.size { sorted[at + 1].from.day_number() } else { last_day }
  }
}

spec fn rate_of_period(period: Period, day: Int) -> Int {
  if period.first <= day < period.end { period.percent.units } else { 0 }
}

spec fn accrual_of_period(period: Period, first: Int, end: Int) -> Int {
  period.percent.units * max(min(period.end, end) - max(period.first, first), 0)
}

proof fn periods_follow_rates(schedule: Schedule, sorted: [Rate], rates: [Rate]) {
  require are_periods_of(schedule.periods, sorted), is_permutation(sorted, rates)
  require every i in 0..sorted.size {
    every j in 0..i { sorted[j].from <= sorted[i].from }
  }

  claim if rates.all_distinct(rate => rate.from) { follows_rates(schedule, rates) }

  if not rates.all_distinct(rate => rate.from) { return }

  prove every day in first_day..last_day {
    schedule.periods.sum(period => rate_of_period(period, day)) == rate_on(rates, day)
  } by {
    periods_give_the_rate(schedule.periods, sorted, rates, day)
  }

  prove every from: Date, until: Date {
    accrual_of(schedule, from, until) == rates_between(rates, from.day_number(), until.day_number())
  } by {
    accrual_adds_up(schedule.periods, rates, from.day_number(), until.day_number())
  }
}

proof fn periods_give_the_rate(periods: [Period], sorted: [Rate], rates: [Rate], day: Int) {
  require are_periods_of(periods, sorted), is_permutation(sorted, rates)
  require every i in 0..sorted.size {
    every j in 0..i { sorted[j].from.day_number() < sorted[i].from.day_number() }
  }

  require day < last_day

  claim periods.sum(period => rate_of_period(period, day)) == rate_on(rates, day)

  // A period holds just the days on which its rate is in force.
  prove every at, period in periods {
    (period.first <= day < period.end) == is_in_force(sorted[at], sorted, day)
  }

  prove every rate in sorted {
    is_in_force(rate, sorted, day) == is_in_force(rate, rates, day)
  }

  prove periods.sum(period => rate_of_period(period, day))
    == sorted.sum(rate => if is_in_force(rate, rates, day) { rate.percent.units } else { 0 })
}

proof fn accrual_adds_up(periods: [Period], rates: [Rate], first: Int, end: Int) {
  require every day in first..end {
    periods.sum(period => rate_of_period(period, day)) == rate_on(rates, day)
  }

  claim periods.sum(period => accrual_of_period(period, first, end))
    == rates_between(rates, first, end)

  decreases end - first

  if end <= first { return }
  accrual_adds_up(periods, rates, first, end - 1)
  prove every period in periods {
    accrual_of_period(period, first, end)
      == accrual_of_period(period, first, end - 1) + rate_of_period(period, end - 1)
  }
}
