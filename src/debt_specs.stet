// What a debt earns, a day at a time, and the lemmas that tie a Debt's interest to that. None of
// this is compiled. Days are counted as `Date.day_number` counts them.
part of debt

// Each day from the start date up to `as_of` earns that day's rate on the principal that's still
// unpaid, which includes the interest that's been added by then. The total is in cents, rounded
// down, with 365 days to the year and 1,000,000 units to 100%.
pub spec fn daily_interest(debt: Debt, rates: [Rate]) -> Int {
  days = range_list(debt.terms.interest_from.day_number(), debt.as_of.day_number())
  days.sum(day => {
    principal = debt.terms.amount.units + added_by(debt.additions, day)
    (principal - principal_paid_by(debt.credits, day)) * rate_on(rates, day)
  }) / (365 * 1_000_000)
}

// The principal that's unpaid on that day, or 0 before the debt's start date.
pub spec fn principal_on(debt: Debt, day: Int) -> Int {
  claim result >= 0

  if day < debt.terms.interest_from.day_number() { return 0 }
  debt.terms.amount.units + added_by(debt.additions, day) - principal_paid_by(debt.credits, day)
}

// This counts that day's own addition, so added interest earns from the day that it's added.
pub spec fn added_by(additions: [Addition], day: Int) -> Int {
  additions.sum(addition => if addition.date.day_number() <= day {
    addition.amount.units
  } else {
    0
  })
}

// Whether principal was only ever paid once it was owed.
spec fn is_never_overpaid(amount: Int, credits: [Credit], additions: [Addition]) -> Bool {
  opaque
  every day: Int {
    principal_paid_by(credits, day) <= amount + added_by(additions, day)
  }
}

// This counts that day's own credits, so principal earns nothing on the day that it's paid.
spec fn principal_paid_by(credits: [Credit], day: Int) -> Int {
  credits.sum(credit => {
    if credit.date.day_number() <= day { paid_toward(credit, :principal) } else { 0 }
  })
}

pub spec fn unpaid_principal(debt: Debt) -> Int {
  debt.terms.amount.units + debt.interest_added.units - debt.principal_paid.units
}

pub spec fn unpaid_interest(debt: Debt) -> Int {
  debt.interest.units - debt.interest_added.units - debt.interest_paid.units
}

pub spec fn is_paid_off(debt: Debt) -> Bool {
  debt.principal_paid.units == debt.terms.amount.units + debt.interest_added.units
    and debt.interest_paid.units + debt.interest_added.units == debt.interest.units
}

// What it would take to pay the debt off on that date, or on `as_of` if that's later.
pub spec fn payoff(debt: Debt, date: Date) -> Int {
  claim result >= 0 and (result == 0) == is_paid_off(debt)

  until = if date < debt.as_of { debt.as_of } else { date }
  proof rates.accrual_grows(debt.schedule, debt.terms.interest_from, debt.as_of, until)
  principal = unpaid_principal(debt)
  earned = debt.top_ups
    + debt.stopped
    + principal * accrual_of(debt.schedule, debt.terms.interest_from, until)
  principal + earned / accrual_scale - debt.interest_paid.units - debt.interest_added.units
}

pub spec fn credited_on(debt: Debt, date: Date) -> Int {
  debt.credits.sum(credit => if credit.date == date { credit.amount.units } else { 0 })
}

pub spec fn top_ups_of(debt: Debt) -> Int { debt.top_ups }

// Whether the only change is to the interest.
pub spec fn has_only_earned(after: Debt, before: Debt) -> Bool {
  after.terms == before.terms
    and after.schedule == before.schedule
    and after.as_of == before.as_of
    and after.credits == before.credits
    and after.interest_paid == before.interest_paid
    and after.principal_paid == before.principal_paid
    and after.additions == before.additions
}

// Whether the only change is that some interest became principal, on the day `as_of`.
pub spec fn has_only_added(after: Debt, before: Debt) -> Bool {
  after.terms == before.terms
    and after.schedule == before.schedule
    and after.as_of == before.as_of
    and after.credits == before.credits
    and after.interest == before.interest
    and after.interest_paid == before.interest_paid
    and after.principal_paid == before.principal_paid
    and after.top_ups == before.top_ups
    and has_same_additions_before(after, before, after.as_of)
    and every addition in after.additions {
      addition.date == after.as_of or before.additions.has(addition)
    }
}

pub spec fn has_same_additions_before(after: Debt, before: Debt, date: Date) -> Bool {
  opaque
  every day in days_before(date.day_number()) {
    added_by(after.additions, day) == added_by(before.additions, day)
  }
}

// Whether the terms are the same, but for the amount of a debt that starts no earlier than the
// date.
pub spec fn has_same_terms_before(after: Terms, before: Terms, date: Date) -> Bool {
  after == Terms { ..before, amount: after.amount }
    and (after.amount == before.amount or before.interest_from >= date)
}

// Whether the debt was only brought up to that date, and perhaps paid or enlarged on it.
pub spec fn has_same_past(after: Debt, before: Debt, date: Date) -> Bool {
  has_same_terms_before(after.terms, before.terms, date)
    and after.top_ups == before.top_ups
    and after.additions == before.additions
    and (after.as_of == before.as_of or after.as_of == date)
    and credits_before(after.credits, date) == credits_before(before.credits, date)
}

spec fn credits_before(credits: [Credit], date: Date) -> [Credit] {
  opaque
  credits.filter(credit => credit.date < date)
}

pub proof fn past_principal_stays(after: Debt, before: Debt, date: Date, day: Int) {
  require has_same_past(after, before, date), day < date.day_number()

  claim principal_on(after, day) == principal_on(before, day)

  // Each side depends only on the earlier credits, which are the same.
  later_credits_add_nothing(after.credits, date, day)
  later_credits_add_nothing(before.credits, date, day)  // This is the other side.
}

proof fn later_credits_add_nothing(credits: [Credit], date: Date, day: Int) {
  require day < date.day_number()

  claim principal_paid_by(credits_before(credits, date), day) == principal_paid_by(credits, day)
}

// What `daily_interest` was on that date before it's rounded, but added up over the whole calendar.
pub spec fn unrounded_by(debt: Debt, rates: [Rate], date: Date) -> Int {
  days_before(date.day_number()).sum(day => principal_on(debt, day) * rate_on(rates, day))
}

// What `daily_interest` was on that date.
pub spec fn earned_by(debt: Debt, rates: [Rate], date: Date) -> Int {
  unrounded_by(debt, rates, date) / (365 * 1_000_000)
}

// The interest that had been paid or added, just before that day's payments.
pub spec fn paid_or_added(debt: Debt, date: Date) -> Int {
  debt.credits.sum(credit => if credit.date < date { paid_toward(credit, :interest) } else { 0 })
    + added_by(debt.additions, date.day_number())
}

// Whether the two agree on all that happened before that day's payments.
pub spec fn has_same_history(after: Debt, before: Debt, date: Date) -> Bool {
  opaque
  has_same_terms_before(after.terms, before.terms, date)
    and paid_or_added(after, date) == paid_or_added(before, date)
    and every day in days_before(date.day_number()) {
      principal_on(after, day) == principal_on(before, day)
    }
}

pub proof fn paying_keeps_history(after: Debt, before: Debt, today: Date, date: Date) {
  require has_same_past(after, before, today), date <= today

  claim has_same_history(after, before, date)

  prove every day in days_before(date.day_number()) {
    principal_on(after, day) == principal_on(before, day)
  } by {
    past_principal_stays(after, before, today, day)
  }

  // Likewise, the interest paid on each side depends only on the earlier credits.
  later_credits_pay_nothing(after.credits, today, date)
  later_credits_pay_nothing(before.credits, today, date)
}

proof fn later_credits_pay_nothing(credits: [Credit], today: Date, date: Date) {
  require date <= today

  claim credits_before(credits, today)
      .sum(credit => if credit.date < date { paid_toward(credit, :interest) } else { 0 })
    == credits.sum(credit => if credit.date < date { paid_toward(credit, :interest) } else { 0 })
}

pub proof fn adding_keeps_history(after: Debt, before: Debt, date: Date) {
  require has_only_added(after, before), date < before.as_of

  claim has_same_history(after, before, date)

  day = date.day_number()
  prove days_before(after.as_of.day_number())[day - first_day] == day
  prove added_by(after.additions, day) == added_by(before.additions, day)
}

pub proof fn all_is_paid_or_added(debt: Debt) {
  require unpaid_interest(debt) == 0, every credit in debt.credits { credit.date < debt.as_of }

  claim paid_or_added(debt, debt.as_of) == debt.interest.units
}

pub proof fn interest_is_rounded_down(debt: Debt, rates: [Rate]) {
  claim daily_interest(debt, rates) == unrounded_by(debt, rates, debt.as_of) / (365 * 1_000_000)
  claim unrounded_by(debt, rates, debt.as_of) >= 0

  first = debt.terms.interest_from.day_number()
  end = debt.as_of.day_number()
  prove days_before(min(first, end)).sum(day => principal_on(debt, day) * rate_on(rates, day)) == 0
  prove unrounded_by(debt, rates, debt.as_of)
    == range_list(first, end).sum(day => principal_on(debt, day) * rate_on(rates, day))
}

pub proof fn interest_is_daily(debt: Debt, rates: [Rate]) {
  require follows_rates(debt.schedule, rates)

  claim if top_ups_of(debt) == 0 { debt.interest.units == daily_interest(debt, rates) }
  claim debt.interest.units
    == (unrounded_by(debt, rates, debt.as_of) + top_ups_of(debt)) / (365 * 1_000_000)

  first = debt.terms.interest_from.day_number()
  end = debt.as_of.day_number()
  earns_from_its_start(debt, rates, end)
  prove accrual_of(debt.schedule, debt.terms.interest_from, debt.as_of)
    == rates_between(rates, first, end)
  prove debt.stopped
    == debt.credits.sum(credit => {
      paid_toward(credit, :principal) * rates_between(rates, first, credit.date.day_number())
    })
      - debt.additions.sum(addition => {
        addition.amount.units * rates_between(rates, first, addition.date.day_number())
      })

  credits_stop_interest(debt.terms.amount.units, debt.credits, rates, first, end)
  additions_start_interest(debt.additions, rates, first, end)
  prove every day in first..end {
    (debt.terms.amount.units + added_by(debt.additions, day) - principal_paid_by(debt.credits, day))
        * rate_on(rates, day)
      == (debt.terms.amount.units - principal_paid_by(debt.credits, day)) * rate_on(rates, day)
        + added_by(debt.additions, day) * rate_on(rates, day)
  }

  prove unrounded_by(debt, rates, debt.as_of) == range_list(first, end).sum(day => {
    principal = debt.terms.amount.units + added_by(debt.additions, day)
    (principal - principal_paid_by(debt.credits, day)) * rate_on(rates, day)
  })

  prove unrounded_by(debt, rates, debt.as_of)
    == debt.stopped + unpaid_principal(debt) * rates_between(rates, first, end)
}

pub spec fn simple_interest_by(debt: Debt, date: Date) -> Int {
  opaque
  start = debt.terms.interest_from
  saved = debt.credits.sum(credit => {
    paid_toward(credit, :principal) * accrual_of(debt.schedule, max(start, credit.date), date)
  })

  (debt.terms.amount.units * accrual_of(debt.schedule, start, date) - saved) / accrual_scale
}

pub proof fn simple_interest_is_daily(debt: Debt, rates: [Rate], date: Date) {
  require follows_rates(debt.schedule, rates)
  require every addition in debt.additions { addition.date >= date }

  claim simple_interest_by(debt, date) == earned_by(debt, rates, date)

  start = debt.terms.interest_from
  first = start.day_number()
  end = date.day_number()
  amount = debt.terms.amount.units
  days = range_list(first, end)
  prove accrual_of(debt.schedule, start, date) == rates_between(rates, first, end)

  credits_save_interest(debt.credits, rates, first, end)
  sum_scaled(days, amount, day => rate_on(rates, day), day => amount * rate_on(rates, day))
  prove every day in first..end {
    principal_on(debt, day) * rate_on(rates, day)
      == amount * rate_on(rates, day) - principal_paid_by(debt.credits, day) * rate_on(rates, day)
  }

  earns_from_its_start(debt, rates, end)
  prove days.sum(day => principal_on(debt, day) * rate_on(rates, day))
    == amount * rates_between(rates, first, end)
      - days.sum(day => principal_paid_by(debt.credits, day) * rate_on(rates, day))
}

proof fn earns_from_its_start(debt: Debt, rates: [Rate], end: Int) {
  claim days_before(end).sum(day => principal_on(debt, day) * rate_on(rates, day))
    == range_list(debt.terms.interest_from.day_number(), end)
      .sum(day => principal_on(debt, day) * rate_on(rates, day))

  first = debt.terms.interest_from.day_number()
  prove days_before(min(first, end)).sum(day => principal_on(debt, day) * rate_on(rates, day)) == 0
}

proof fn credits_save_interest(credits: [Credit], rates: [Rate], first: Int, end: Int) {
  claim range_list(first, end).sum(day => principal_paid_by(credits, day) * rate_on(rates, day))
    == credits.sum(credit => {
      paid_toward(credit, :principal)
        * rates_between(rates, max(first, credit.date.day_number()), end)
    })

  last = credits.last() else return
  earlier = credits[..credits.size - 1]
  cents = paid_toward(last, :principal)
  paid_on = last.date.day_number()
  credits_save_interest(earlier, rates, first, end)
  earns_from_that_day(cents, paid_on, rates, first, end)
  prove every day in first..end {
    principal_paid_by(credits, day) * rate_on(rates, day)
      == principal_paid_by(earlier, day) * rate_on(rates, day)
        + if day >= paid_on { cents * rate_on(rates, day) } else { 0 }
  }
}

// Adding up by credit, as a Debt does, gives the same total as adding up by day.
proof fn credits_stop_interest(
  amount: Int,
  credits: [Credit],
  rates: [Rate],
  first: Int,
  end: Int,
) {
  require every credit in credits { credit.date.day_number() <= end }

  claim range_list(first, end)
      .sum(day => (amount - principal_paid_by(credits, day)) * rate_on(rates, day))
    == credits.sum(credit => {
      paid_toward(credit, :principal) * rates_between(rates, first, credit.date.day_number())
    })
      + (amount - credits.sum(credit => paid_toward(credit, :principal))) * rates_between(
        rates, first, end,
      )

  last = credits.last() else {
    sum_scaled(
      range_list(first, end),
      amount,
      day => rate_on(rates, day),
      day => (amount - principal_paid_by(credits, day)) * rate_on(rates, day),
    )
    return
  }

  earlier = credits[..credits.size - 1]
  cents = paid_toward(last, :principal)
  paid_on = last.date.day_number()
  credits_stop_interest(amount - cents, earlier, rates, first, end)
  earns_until_paid(cents, paid_on, rates, first, end)
  prove every day in first..end {
    (amount - principal_paid_by(credits, day)) * rate_on(rates, day)
      == (amount - cents - principal_paid_by(earlier, day)) * rate_on(rates, day)
        + if day < paid_on { cents * rate_on(rates, day) } else { 0 }
  }
}

// Likewise for adding up by addition.
proof fn additions_start_interest(additions: [Addition], rates: [Rate], first: Int, end: Int) {
  require every addition in additions { addition.date.day_number() <= end }

  claim range_list(first, end).sum(day => added_by(additions, day) * rate_on(rates, day))
    == additions.sum(addition => addition.amount.units) * rates_between(rates, first, end)
      - additions.sum(addition => {
        addition.amount.units * rates_between(rates, first, addition.date.day_number())
      })

  last = additions.last() else return
  earlier = additions[..additions.size - 1]
  cents = last.amount.units
  added_on = last.date.day_number()
  additions_start_interest(earlier, rates, first, end)
  earns_from_that_day(cents, added_on, rates, first, end)
  prove every day in first..end {
    added_by(additions, day) * rate_on(rates, day)
      == added_by(earlier, day) * rate_on(rates, day)
        + if day >= added_on { cents * rate_on(rates, day) } else { 0 }
  }
}

proof fn earns_from_that_day(cents: Int, start: Int, rates: [Rate], first: Int, end: Int) {
  spec earned =
    range_list(first, end).sum(day => if day >= start { cents * rate_on(rates, day) } else { 0 })

  claim earned == cents * rates_between(rates, max(first, start), end)
  claim earned
    == cents * rates_between(rates, first, end)
      - cents * rates_between(rates, first, min(start, end))

  decreases end - first

  if end <= first { return }
  earns_from_that_day(cents, start, rates, first, end - 1)
}

proof fn earns_until_paid(cents: Int, paid_on: Int, rates: [Rate], first: Int, end: Int) {
  claim range_list(first, end)
      .sum(day => if day < paid_on { cents * rate_on(rates, day) } else { 0 })
    == cents * rates_between(rates, first, min(paid_on, end))

  decreases end - first

  if end <= first { return }
  earns_until_paid(cents, paid_on, rates, first, end - 1)
}
