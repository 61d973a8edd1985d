// Why the refunds have just the top-ups that top_up_specs.stet gives them. None of this is
// compiled.
part of ledger

// An addition changes nothing about the days before it.
proof fn adding_keeps_top_ups(
  after: Ledger,
  before: Ledger,
  case: Case,
  ruling: Ruling,
  date: Date,
) {
  require is_topped_up(before, case, ruling, date)
  require have_only_added(after.shares, before.shares)
  require have_only_added(after.repayments, before.repayments)
  require every debt in before.shares { debt.as_of == date }
  require every debt in before.repayments { debt.as_of == date }

  claim is_topped_up(after, case, ruling, date)

  prove every at in 0..after.repayments.size {
    top_ups_by(after, case, ruling, at, date) == top_ups_by(before, case, ruling, at, date)
  } by {
    prove every day in days_before(date.day_number()) {
      top_up_on_day(after, case, ruling, at, day) == top_up_on_day(before, case, ruling, at, day)
    } by {
      principal_decides_top_up(after, before, case, ruling, at, day)
    }
  }
}

// A payment changes nothing about the days before it.
proof fn paying_keeps_top_ups(
  after: Ledger,
  before: Ledger,
  case: Case,
  ruling: Ruling,
  date: Date,
) {
  require is_topped_up(before, case, ruling, date), is_no_later_than(before, date)
  require after.shares.size == before.shares.size
  require keeps_the_past(after.shares, before.shares, date)
  require keeps_the_past(after.repayments, before.repayments, date)

  claim is_topped_up(after, case, ruling, date) and is_no_later_than(after, date)

  prove every at in 0..after.repayments.size {
    top_ups_by(after, case, ruling, at, date) == top_ups_by(before, case, ruling, at, date)
  } by {
    prove every day in days_before(date.day_number()) {
      top_up_on_day(after, case, ruling, at, day) == top_up_on_day(before, case, ruling, at, day)
    } by {
      prove every index, each in before.shares {
        principal_on(after.shares[index], day) == principal_on(each, day)
      } by {
        debt.past_principal_stays(after.shares[index], each, date, day)
      }

      principal_decides_top_up(after, before, case, ruling, at, day)
    }
  }

  prove every at in before.repayments.size..after.repayments.size {
    top_ups_by(before, case, ruling, at, date) == 0
  }
}

proof fn principal_decides_top_up(
  after: Ledger,
  before: Ledger,
  case: Case,
  ruling: Ruling,
  at: Int,
  day: Int,
) {
  require after.shares.size == before.shares.size, after.repayments.size >= before.repayments.size
  require every index, each in before.shares {
    principal_on(after.shares[index], day) == principal_on(each, day)
  }

  require every index, each in after.repayments {
    if index < before.repayments.size {
      each.terms.debtor == before.repayments[index].terms.debtor
        and principal_on(each, day) == principal_on(before.repayments[index], day)
    } else {
      principal_on(each, day) == 0
    }
  }

  claim top_up_on_day(after, case, ruling, at, day) == top_up_on_day(before, case, ruling, at, day)

  prove earning_on_day(after.shares, day) == earning_on_day(before.shares, day)

  count = before.repayments.size
  prove held_on_day(after.repayments[..count], case, day)
    == held_on_day(before.repayments, case, day)
  prove held_on_day(after.repayments[count..], case, day) == 0
  if 0 <= at < count {
    prove held_on_day(after.repayments[..at], case, day)
      == held_on_day(before.repayments[..at], case, day)
  }
}

// While nothing is paid and no share starts to earn, each refund earns on the same principal.
proof fn period_is_topped_up(
  after: Ledger,
  before: Ledger,
  context: Context,
  from: Date,
  until: Date,
) {
  require may_be_topped_up(context.case), from <= until
  require has_steady_rates(context.case, context.ruling, from, until)
  require is_topped_up(before, context.case, context.ruling, from), is_no_later_than(before, from)
  require after.shares == before.shares, none_starts_between(before.shares, from, until)
  require have_only_earned(after.repayments, before.repayments, context.case)
  require every at, debt in after.repayments {
    top_ups_of(debt)
      == top_ups_of(before.repayments[at]) + top_up_for(
        earning_principal_in(before.shares, from),
        before.repayments,
        at,
        context.case,
        rates.accrual_of(context.schedule, from, until),
        rates.accrual_of(context.refund_schedule, from, until),
      )
  }

  claim is_topped_up(after, context.case, context.ruling, until)

  case = context.case
  ruling = context.ruling
  prove every at in 0..after.repayments.size {
    top_ups_by(after, case, ruling, at, until) == top_ups_by(before, case, ruling, at, until)
  } by {
    prove every day in days_before(until.day_number()) {
      top_up_on_day(after, case, ruling, at, day) == top_up_on_day(before, case, ruling, at, day)
    } by {
      principal_decides_top_up(after, before, case, ruling, at, day)
    }
  }

  prove every at in 0..before.repayments.size {
    top_ups_by(before, case, ruling, at, until)
      == top_ups_by(before, case, ruling, at, from)
        + top_up_between(before, case, ruling, at, from, until)
  } by {
    period_adds_up(before, case, ruling, at, from, until)
  }
}

// A refund's top-up for a whole period, as the debts stand now.
spec fn top_up_between(
  ledger: Ledger,
  case: Case,
  ruling: Ruling,
  at: Int,
  from: Date,
  until: Date,
) -> Int {
  accrual = rates_between(rates_under(case, ruling), from.day_number(), until.day_number())
  own = rates_between(refund_rates_under(case, ruling), from.day_number(), until.day_number())
  top_up_for(earning_principal_in(ledger.shares, from), ledger.repayments, at, case, accrual, own)
}

proof fn period_adds_up(
  ledger: Ledger,
  case: Case,
  ruling: Ruling,
  at: Int,
  from: Date,
  until: Date,
) {
  require 0 <= at < ledger.repayments.size, from <= until
  require is_no_later_than(ledger, from), none_starts_between(ledger.shares, from, until)
  require may_be_topped_up(case), has_steady_rates(case, ruling, from, until)

  claim top_ups_by(ledger, case, ruling, at, until)
    == top_ups_by(ledger, case, ruling, at, from)
      + top_up_between(ledger, case, ruling, at, from, until)

  // Each day's two rates are a multiple of one pair, so its top-up is a multiple of that pair's.
  in_force = rates_under(case, ruling)
  own_rates = refund_rates_under(case, ruling)
  is_fixed = case.rules.refunds_earn_interest
  rate = if is_fixed { rate_on(in_force, from.day_number()) } else { 1 }
  own = rate_on(own_rates, from.day_number())
  earning = earning_principal_in(ledger.shares, from)
  part = top_up_for(earning, ledger.repayments, at, case, rate, own)
  days = range_list(from.day_number(), until.day_number())
  prove every day in days {
    rate_on(in_force, day) == rate * multiple_on(case, ruling, day)
      and rate_on(own_rates, day) == own * multiple_on(case, ruling, day)
  } by {
    // This is why a period ends where the rate changes, if refunds have a percent.
    if is_fixed { rates.steady_rate_stays(in_force, from, until, day) }
  }

  prove every day in days {
    top_up_on_day(ledger, case, ruling, at, day) == part * multiple_on(case, ruling, day)
  } by {
    present_debts_decide_top_up(ledger, case, ruling, at, from, until, day)
    top_up_scales(earning, ledger.repayments, at, case, rate, own, multiple_on(case, ruling, day))
  }

  sum_scaled(days, rate, day => multiple_on(case, ruling, day), day => rate_on(in_force, day))
  sum_scaled(days, own, day => multiple_on(case, ruling, day), day => rate_on(own_rates, day))
  sum_scaled(
    days,
    part,
    day => multiple_on(case, ruling, day),
    day => top_up_on_day(ledger, case, ruling, at, day),
  )
  total = days.sum(day => multiple_on(case, ruling, day))
  top_up_scales(earning, ledger.repayments, at, case, rate, own, total)
  prove days_before(until.day_number()) == days_before(from.day_number()) + days
}

spec fn multiple_on(case: Case, ruling: Ruling, day: Int) -> Int {
  claim result >= 0

  if case.rules.refunds_earn_interest { 1 } else { rate_on(rates_under(case, ruling), day) }
}

proof fn top_up_scales(
  earning: Int,
  repayments: [Debt],
  at: Int,
  case: Case,
  rate: Int,
  own: Int,
  times: Int,
) {
  require times >= 0

  claim top_up_for(earning, repayments, at, case, rate * times, own * times)
    == top_up_for(earning, repayments, at, case, rate, own) * times
}

proof fn present_debts_decide_top_up(
  ledger: Ledger,
  case: Case,
  ruling: Ruling,
  at: Int,
  from: Date,
  until: Date,
  day: Int,
) {
  require 0 <= at < ledger.repayments.size, from.day_number() <= day < until.day_number()
  require is_no_later_than(ledger, from), none_starts_between(ledger.shares, from, until)

  claim top_up_on_day(ledger, case, ruling, at, day) == top_up_for(
    earning_principal_in(ledger.shares, from),
    ledger.repayments,
    at,
    case,
    rate_on(rates_under(case, ruling), day),
    rate_on(refund_rates_under(case, ruling), day),
  )

  prove every each in ledger.shares {
    principal_on(each, day)
      == if each.terms.interest_from <= from { unpaid_principal(each) } else { 0 }
  }

  prove every each in ledger.repayments { principal_on(each, day) == unpaid_principal(each) }
  prove earning_on_day(ledger.shares, day) == earning_principal_in(ledger.shares, from)
}
