// Why the refunds have just the interest that refund_specs.stet gives them, and then why that
// leaves the claimant none on money that it holds. None of this is compiled.
part of ledger

proof fn earning_moves_no_cash(after: Ledger, before: Ledger, context: Context) {
  require after.shares == before.shares
  require have_only_earned(after.repayments, before.repayments, context.case)

  claim has_moved_no_cash(after, before, context)

  prove every party: Text { cash_of(after, party) == cash_of(before, party) }
  prove every party: Text, date: Date {
    cash_dated(after.repayments, party, date) == cash_dated(before.repayments, party, date)
  }
}

proof fn adding_moves_no_cash(after: Ledger, before: Ledger, context: Context) {
  require have_only_added(after.shares, before.shares)
  require have_only_added(after.repayments, before.repayments)

  claim has_moved_no_cash(after, before, context)

  prove is_later(after.shares, before.shares, context)
  prove every party: Text { cash_of(after, party) == cash_of(before, party) }
  prove every party: Text, date: Date {
    cash_dated(after.shares, party, date) == cash_dated(before.shares, party, date)
      and cash_dated(after.repayments, party, date) == cash_dated(before.repayments, party, date)
  }
}

// An addition changes nothing about the days before it.
proof fn adding_keeps_passed_on(
  after: Ledger,
  before: Ledger,
  case: Case,
  ruling: Ruling,
  date: Date,
) {
  require has_passed_on(before, case, ruling, date)
  require have_only_added(after.shares, before.shares)
  require have_only_added(after.repayments, before.repayments)
  require every debt in before.shares { debt.as_of == date }
  require every debt in before.repayments { debt.as_of == date }

  claim has_passed_on(after, case, ruling, date)

  prove every at in 0..after.repayments.size {
    top_ups_by(after, case, ruling, at, date) == top_ups_by(before, case, ruling, at, date)
  } by {
    prove every day in days_before(date.day_number()) {
      top_up_on_day(after, case, ruling, at, day) == top_up_on_day(before, case, ruling, at, day)
    } by {
      same_principal_matches(after, before, case, ruling, at, day)
    }
  }
}

// A payment changes nothing about the days before it.
proof fn past_stays_passed_on(
  after: Ledger,
  before: Ledger,
  case: Case,
  ruling: Ruling,
  date: Date,
) {
  require has_passed_on(before, case, ruling, date), is_no_later_than(before, date)
  require after.shares.size == before.shares.size
  require keeps_the_past(after.shares, before.shares, date)
  require keeps_the_past(after.repayments, before.repayments, date)

  claim has_passed_on(after, case, ruling, date) and is_no_later_than(after, date)

  prove every at in 0..after.repayments.size {
    top_ups_by(after, case, ruling, at, date) == top_ups_by(before, case, ruling, at, date)
  } by {
    prove every day in days_before(date.day_number()) {
      top_up_on_day(after, case, ruling, at, day) == top_up_on_day(before, case, ruling, at, day)
    } by {
      prove every index, each in before.shares {
        principal_on(after.shares[index], day) == principal_on(each, day)
      } by {
        debt.past_principal_stays(after.shares[index], each, date, day)
      }

      same_principal_matches(after, before, case, ruling, at, day)
    }
  }

  prove every at in before.repayments.size..after.repayments.size {
    top_ups_by(before, case, ruling, at, date) == 0
  }
}

proof fn same_principal_matches(
  after: Ledger,
  before: Ledger,
  case: Case,
  ruling: Ruling,
  at: Int,
  day: Int,
) {
  require after.shares.size == before.shares.size, after.repayments.size >= before.repayments.size
  require every index, each in before.shares {
    principal_on(after.shares[index], day) == principal_on(each, day)
  }

  require every index, each in after.repayments {
    if index < before.repayments.size {
      each.terms.debtor == before.repayments[index].terms.debtor
        and principal_on(each, day) == principal_on(before.repayments[index], day)
    } else {
      principal_on(each, day) == 0
    }
  }

  claim top_up_on_day(after, case, ruling, at, day) == top_up_on_day(before, case, ruling, at, day)

  prove owed_on_day(after.shares, day) == owed_on_day(before.shares, day)

  count = before.repayments.size
  prove held_on_day(after.repayments[..count], case, day)
    == held_on_day(before.repayments, case, day)
  prove held_on_day(after.repayments[count..], case, day) == 0
  if 0 <= at < count {
    prove held_on_day(after.repayments[..at], case, day)
      == held_on_day(before.repayments[..at], case, day)
  }
}

// While nothing is paid and no share starts to earn, each refund earns on the same principal.
proof fn period_is_passed_on(
  after: Ledger,
  before: Ledger,
  context: Context,
  from: Date,
  until: Date,
) {
  require may_be_topped_up(context.case), from <= until
  require has_steady_rates(context.case, context.ruling, from, until)
  require has_passed_on(before, context.case, context.ruling, from), is_no_later_than(before, from)
  require after.shares == before.shares, none_starts_between(before.shares, from, until)
  require have_only_earned(after.repayments, before.repayments, context.case)
  require every at, debt in after.repayments {
    passed_on_to(debt)
      == passed_on_to(before.repayments[at]) + top_up_for(
        started_by(before.shares, from),
        before.repayments,
        at,
        context.case,
        rates.accrual_of(context.schedule, from, until),
        rates.accrual_of(context.refund_schedule, from, until),
      )
  }

  claim has_passed_on(after, context.case, context.ruling, until)

  case = context.case
  ruling = context.ruling
  prove every at in 0..after.repayments.size {
    top_ups_by(after, case, ruling, at, until) == top_ups_by(before, case, ruling, at, until)
  } by {
    prove every day in days_before(until.day_number()) {
      top_up_on_day(after, case, ruling, at, day) == top_up_on_day(before, case, ruling, at, day)
    } by {
      same_principal_matches(after, before, case, ruling, at, day)
    }
  }

  prove every at in 0..before.repayments.size {
    top_ups_by(before, case, ruling, at, until)
      == top_ups_by(before, case, ruling, at, from)
        + top_up_between(before, case, ruling, at, from, until)
  } by {
    period_adds_up(before, case, ruling, at, from, until)
  }
}

// A refund's top-up for a whole period, as the debts stand now.
spec fn top_up_between(
  ledger: Ledger,
  case: Case,
  ruling: Ruling,
  at: Int,
  from: Date,
  until: Date,
) -> Int {
  accrual = rates_between(rates_under(case, ruling), from.day_number(), until.day_number())
  own = rates_between(refund_rates_under(case, ruling), from.day_number(), until.day_number())
  top_up_for(started_by(ledger.shares, from), ledger.repayments, at, case, accrual, own)
}

proof fn period_adds_up(
  ledger: Ledger,
  case: Case,
  ruling: Ruling,
  at: Int,
  from: Date,
  until: Date,
) {
  require 0 <= at < ledger.repayments.size, from <= until
  require is_no_later_than(ledger, from), none_starts_between(ledger.shares, from, until)
  require may_be_topped_up(case), has_steady_rates(case, ruling, from, until)

  claim top_ups_by(ledger, case, ruling, at, until)
    == top_ups_by(ledger, case, ruling, at, from)
      + top_up_between(ledger, case, ruling, at, from, until)

  // Each day's two rates are a multiple of one pair, so its top-up is a multiple of that pair's.
  in_force = rates_under(case, ruling)
  own_rates = refund_rates_under(case, ruling)
  is_fixed = case.rules.refunds_earn_interest
  rate = if is_fixed { rate_on(in_force, from.day_number()) } else { 1 }
  own = rate_on(own_rates, from.day_number())
  limit = started_by(ledger.shares, from)
  part = top_up_for(limit, ledger.repayments, at, case, rate, own)
  days = range_list(from.day_number(), until.day_number())
  prove every day in days {
    rate_on(in_force, day) == rate * multiple_on(case, ruling, day)
      and rate_on(own_rates, day) == own * multiple_on(case, ruling, day)
  } by {
    refund_percent_replaces_the_rates(case, ruling, day)

    // This is why a period ends where the rate changes, if refunds have a percent.
    if is_fixed { rates.steady_rate_stays(in_force, from, until, day) }
  }

  prove every day in days {
    top_up_on_day(ledger, case, ruling, at, day) == part * multiple_on(case, ruling, day)
  } by {
    same_part_is_matched(ledger, case, ruling, at, from, until, day)
    top_up_scales(limit, ledger.repayments, at, case, rate, own, multiple_on(case, ruling, day))
  }

  sum_scaled(days, rate, day => multiple_on(case, ruling, day), day => rate_on(in_force, day))
  sum_scaled(days, own, day => multiple_on(case, ruling, day), day => rate_on(own_rates, day))
  sum_scaled(
    days,
    part,
    day => multiple_on(case, ruling, day),
    day => top_up_on_day(ledger, case, ruling, at, day),
  )
  total = days.sum(day => multiple_on(case, ruling, day))
  top_up_scales(limit, ledger.repayments, at, case, rate, own, total)
  prove days_before(until.day_number()) == days_before(from.day_number()) + days
}

spec fn multiple_on(case: Case, ruling: Ruling, day: Int) -> Int {
  claim result >= 0

  if case.rules.refunds_earn_interest { 1 } else { rate_on(rates_under(case, ruling), day) }
}

proof fn top_up_scales(
  limit: Int,
  repayments: [Debt],
  at: Int,
  case: Case,
  rate: Int,
  own: Int,
  times: Int,
) {
  require times >= 0

  claim top_up_for(limit, repayments, at, case, rate * times, own * times)
    == top_up_for(limit, repayments, at, case, rate, own) * times
}

proof fn same_part_is_matched(
  ledger: Ledger,
  case: Case,
  ruling: Ruling,
  at: Int,
  from: Date,
  until: Date,
  day: Int,
) {
  require 0 <= at < ledger.repayments.size, from.day_number() <= day < until.day_number()
  require is_no_later_than(ledger, from), none_starts_between(ledger.shares, from, until)

  claim top_up_on_day(ledger, case, ruling, at, day) == top_up_for(
    started_by(ledger.shares, from),
    ledger.repayments,
    at,
    case,
    rate_on(rates_under(case, ruling), day),
    rate_on(refund_rates_under(case, ruling), day),
  )

  prove every each in ledger.shares {
    principal_on(each, day)
      == if each.terms.interest_from <= from { unpaid_principal(each) } else { 0 }
  }

  prove every each in ledger.repayments { principal_on(each, day) == unpaid_principal(each) }
  prove owed_on_day(ledger.shares, day) == started_by(ledger.shares, from)
}

proof fn held_money_earns_the_claimant_nothing(
  ledger: Ledger,
  case: Case,
  ruling: Ruling,
  as_of: Date,
) {
  require earns_the_rates(ledger, case, ruling)
  require every debt in ledger.shares { debt.as_of == as_of }
  require every debt in ledger.repayments { debt.as_of == as_of and is_repayment(debt, case) }

  claim keeps_no_interest_on_held_money(ledger, case, ruling, as_of)

  shares_earn_at_most(ledger.shares, case, ruling, as_of)
  refunds_earn_at_least(ledger, case, ruling, as_of, ledger.repayments.size)
  prove every day in days_before(as_of.day_number()) {
    max(owed_on_day(ledger.shares, day) - held_on_day(ledger.repayments, case, day), 0)
        * rate_on(rates_under(case, ruling), day)
      >= owed_on_day(ledger.shares, day) * rate_on(rates_under(case, ruling), day)
        - all_earned(ledger, case, ruling, ledger.repayments.size, day)
  }
}

proof fn shares_earn_at_most(shares: [Debt], case: Case, ruling: Ruling, as_of: Date) {
  require every debt in shares {
    debt.as_of == as_of and debt.interest.units == daily_interest(debt, rates_under(case, ruling))
  }

  claim shares.sum(debt => debt.interest.units) * 365 * 1_000_000
    <= days_before(as_of.day_number())
      .sum(day => owed_on_day(shares, day) * rate_on(rates_under(case, ruling), day))

  days = days_before(as_of.day_number())
  prove every each in shares {
    each.interest.units * 365_000_000 <= unrounded_interest(each, rates_under(case, ruling))
  } by {
    debt.interest_is_rounded_down(each, rates_under(case, ruling))
  }

  sum_by_rows_or_columns(
    shares,
    days,
    (each, day) => principal_on(each, day) * rate_on(rates_under(case, ruling), day),
    each => unrounded_interest(each, rates_under(case, ruling)),
    day => owed_on_day(shares, day) * rate_on(rates_under(case, ruling), day),
  )
}

// What the refunds among the first `count` repayments earn that day, with their top-ups.
spec fn all_earned(ledger: Ledger, case: Case, ruling: Ruling, count: Int, day: Int) -> Int {
  opaque
  principal = held_on_day(ledger.repayments.first_items(max(count, 0)), case, day)
  held = held_on_day(ledger.repayments, case, day)
  rate = rate_on(rates_under(case, ruling), day)
  own = rate_on(refund_rates_under(case, ruling), day)
  principal * own + top_up(principal, 0, held, owed_on_day(ledger.shares, day), rate, own)
}

spec fn all_earned_by(ledger: Ledger, case: Case, ruling: Ruling, count: Int, until: Date) -> Int {
  days_before(until.day_number()).sum(day => all_earned(ledger, case, ruling, count, day))
}

proof fn refunds_earn_at_least(
  ledger: Ledger,
  case: Case,
  ruling: Ruling,
  as_of: Date,
  count: Int,
) {
  require earns_the_rates(ledger, case, ruling), 0 <= count <= ledger.repayments.size
  require every debt in ledger.repayments { debt.as_of == as_of and is_repayment(debt, case) }

  claim ledger.repayments[..count].sum(debt => interest_given_up(debt, case)) * 365_000_000
    >= all_earned_by(ledger, case, ruling, count, as_of)

  decreases count

  if count == 0 { return }

  at = count - 1
  refunds_earn_at_least(ledger, case, ruling, as_of, at)
  one_more_earns(ledger, case, ruling, at, as_of)
}

// What a repayment adds to `all_earned_by`.
spec fn one_earned_by(ledger: Ledger, case: Case, ruling: Ruling, at: Int, until: Date) -> Int {
  debt = ledger.repayments.get(at) else return 0
  if not is_refund(debt, case) { return 0 }
  unrounded_by(debt, refund_rates_under(case, ruling), until)
    + top_ups_by(ledger, case, ruling, at, until)
}

proof fn one_more_earns(ledger: Ledger, case: Case, ruling: Ruling, at: Int, until: Date) {
  require 0 <= at < ledger.repayments.size

  claim all_earned_by(ledger, case, ruling, at + 1, until)
    == all_earned_by(ledger, case, ruling, at, until)
      + one_earned_by(ledger, case, ruling, at, until)

  each = ledger.repayments[at]
  own = refund_rates_under(case, ruling)
  prove every day in days_before(until.day_number()) {
    all_earned(ledger, case, ruling, at + 1, day)
      == all_earned(ledger, case, ruling, at, day)
        + if is_refund(each, case) {
          principal_on(each, day) * rate_on(own, day) + top_up_on_day(ledger, case, ruling, at, day)
        } else {
          0
        }
  } by {
    one_more_earns_that_day(ledger, case, ruling, at, day)
  }
}

proof fn one_more_earns_that_day(ledger: Ledger, case: Case, ruling: Ruling, at: Int, day: Int) {
  require 0 <= at < ledger.repayments.size

  spec each = ledger.repayments[at]
  spec own = rate_on(refund_rates_under(case, ruling), day)

  claim all_earned(ledger, case, ruling, at + 1, day)
    == all_earned(ledger, case, ruling, at, day)
      + if is_refund(each, case) {
        principal_on(each, day) * own + top_up_on_day(ledger, case, ruling, at, day)
      } else {
        0
      }

  prove held_on_day(ledger.repayments.first_items(at + 1), case, day)
    == held_on_day(ledger.repayments[..at], case, day)
      + if is_refund(each, case) { principal_on(each, day) } else { 0 }
}
