// Why the refunds have just the interest that refund_specs.stet gives them, and then why that
// leaves the claimant none on money that it holds. None of this is compiled.
part of ledger

proof fn earning_moves_no_cash(after: Ledger, before: Ledger, context: Context) {
  require after.shares == before.shares
  require have_only_earned(after.repayments, before.repayments, context.case)

  claim has_moved_no_cash(after, before, context)

  prove every party: Text { cash_of(after, party) == cash_of(before, party) }
  prove every party: Text, date: Date {
    cash_dated(after.repayments, party, date) == cash_dated(before.repayments, party, date)
  }
}

proof fn adding_moves_no_cash(after: Ledger, before: Ledger, context: Context) {
  require have_only_added(after.shares, before.shares)
  require have_only_added(after.repayments, before.repayments)

  claim has_moved_no_cash(after, before, context)

  prove is_later(after.shares, before.shares, context)
  prove every party: Text { cash_of(after, party) == cash_of(before, party) }
  prove every party: Text, date: Date {
    cash_dated(after.shares, party, date) == cash_dated(before.shares, party, date)
      and cash_dated(after.repayments, party, date) == cash_dated(before.repayments, party, date)
  }
}

// An addition changes nothing about the days before it.
proof fn adding_keeps_passed_on(
  after: Ledger,
  before: Ledger,
  case: Case,
  ruling: Ruling,
  date: Date,
) {
  require has_passed_on(before, case, ruling, date)
  require have_only_added(after.shares, before.shares)
  require have_only_added(after.repayments, before.repayments)
  require every debt in before.shares { debt.as_of == date }
  require every debt in before.repayments { debt.as_of == date }

  claim has_passed_on(after, case, ruling, date)

  prove every at in 0..after.repayments.size {
    matched_interest(after, case, ruling, at, date)
      == matched_interest(before, case, ruling, at, date)
  } by {
    prove every day in days_before(date.day_number()) {
      matched_on_day(after, case, at, day) == matched_on_day(before, case, at, day)
    } by {
      same_principal_matches(after, before, case, at, day)
    }
  }
}

// A payment changes nothing about the days before it.
proof fn past_stays_passed_on(
  after: Ledger,
  before: Ledger,
  case: Case,
  ruling: Ruling,
  date: Date,
) {
  require has_passed_on(before, case, ruling, date), is_no_later_than(before, date)
  require after.shares.size == before.shares.size
  require keeps_the_past(after.shares, before.shares, date)
  require keeps_the_past(after.repayments, before.repayments, date)

  claim has_passed_on(after, case, ruling, date) and is_no_later_than(after, date)

  prove every at in 0..after.repayments.size {
    matched_interest(after, case, ruling, at, date)
      == matched_interest(before, case, ruling, at, date)
  } by {
    prove every day in days_before(date.day_number()) {
      matched_on_day(after, case, at, day) == matched_on_day(before, case, at, day)
    } by {
      prove every index, each in before.shares {
        principal_on(after.shares[index], day) == principal_on(each, day)
      } by {
        debt.past_principal_stays(after.shares[index], each, date, day)
      }

      same_principal_matches(after, before, case, at, day)
    }
  }

  prove every at in before.repayments.size..after.repayments.size {
    matched_interest(before, case, ruling, at, date) == 0
  }
}

proof fn same_principal_matches(after: Ledger, before: Ledger, case: Case, at: Int, day: Int) {
  require after.shares.size == before.shares.size, after.repayments.size >= before.repayments.size
  require every index, each in before.shares {
    principal_on(after.shares[index], day) == principal_on(each, day)
  }

  require every index, each in after.repayments {
    if index < before.repayments.size {
      each.terms == before.repayments[index].terms
        and principal_on(each, day) == principal_on(before.repayments[index], day)
    } else {
      principal_on(each, day) == 0
    }
  }

  claim matched_on_day(after, case, at, day) == matched_on_day(before, case, at, day)
}

// While nothing is paid and no share starts to earn, each refund earns on the same principal.
proof fn period_is_passed_on(
  after: Ledger,
  before: Ledger,
  context: Context,
  from: Date,
  until: Date,
) {
  require not context.case.rules.refunds_earn_interest, from <= until
  require has_passed_on(before, context.case, context.ruling, from), is_no_later_than(before, from)
  require after.shares == before.shares, none_starts_between(before.shares, from, until)
  require have_only_earned(after.repayments, before.repayments, context.case)
  require every at, debt in after.repayments {
    passed_on_to(debt)
      == passed_on_to(before.repayments[at])
        + part_within(started_by(before.shares, from), before.repayments, at, context.case)
          * rates.accrual_of(context.schedule, from, until)
  }

  claim has_passed_on(after, context.case, context.ruling, until)

  case = context.case
  ruling = context.ruling
  prove every at in 0..after.repayments.size {
    matched_interest(after, case, ruling, at, until)
      == matched_interest(before, case, ruling, at, until)
  } by {
    prove every day in days_before(until.day_number()) {
      matched_on_day(after, case, at, day) == matched_on_day(before, case, at, day)
    } by {
      same_principal_matches(after, before, case, at, day)
    }
  }

  prove every at in 0..before.repayments.size {
    matched_interest(before, case, ruling, at, until)
      == matched_interest(before, case, ruling, at, from)
        + part_within(started_by(before.shares, from), before.repayments, at, case) * rates_between(
          rates_under(case, ruling),
          from.day_number(),
          until.day_number(),
        )
  } by {
    period_adds_up(before, case, ruling, at, from, until)
  }
}

proof fn period_adds_up(
  ledger: Ledger,
  case: Case,
  ruling: Ruling,
  at: Int,
  from: Date,
  until: Date,
) {
  require 0 <= at < ledger.repayments.size, from <= until
  require is_no_later_than(ledger, from), none_starts_between(ledger.shares, from, until)

  claim matched_interest(ledger, case, ruling, at, until)
    == matched_interest(ledger, case, ruling, at, from)
      + part_within(started_by(ledger.shares, from), ledger.repayments, at, case) * rates_between(
        rates_under(case, ruling),
        from.day_number(),
        until.day_number(),
      )

  part = part_within(started_by(ledger.shares, from), ledger.repayments, at, case)
  days = range_list(from.day_number(), until.day_number())
  prove every day in days { matched_on_day(ledger, case, at, day) == part } by {
    same_part_is_matched(ledger, case, at, from, until, day)
  }

  sum_scaled(
    days,
    part,
    day => rate_on(rates_under(case, ruling), day),
    day => matched_on_day(ledger, case, at, day) * rate_on(rates_under(case, ruling), day),
  )
  prove days_before(until.day_number()) == days_before(from.day_number()) + days
}

proof fn same_part_is_matched(
  ledger: Ledger,
  case: Case,
  at: Int,
  from: Date,
  until: Date,
  day: Int,
) {
  require 0 <= at < ledger.repayments.size, from.day_number() <= day < until.day_number()
  require is_no_later_than(ledger, from), none_starts_between(ledger.shares, from, until)

  claim matched_on_day(ledger, case, at, day)
    == part_within(started_by(ledger.shares, from), ledger.repayments, at, case)

  prove every each in ledger.shares {
    principal_on(each, day)
      == if each.terms.interest_from <= from { unpaid_principal(each) } else { 0 }
  }

  prove every each in ledger.repayments { principal_on(each, day) == unpaid_principal(each) }
}

proof fn held_money_earns_the_claimant_nothing(
  ledger: Ledger,
  case: Case,
  ruling: Ruling,
  as_of: Date,
) {
  require earns_the_rates(ledger, case, ruling)
  require every debt in ledger.shares { debt.as_of == as_of }
  require every debt in ledger.repayments { debt.as_of == as_of and is_repayment(debt, case) }

  claim keeps_no_interest_on_held_money(ledger, case, ruling, as_of)

  shares_earn_at_most(ledger.shares, case, ruling, as_of)
  refunds_earn_at_least(ledger, case, ruling, as_of, ledger.repayments.size)
  prove every day in days_before(as_of.day_number()) {
    max(owed_on_day(ledger.shares, day) - held_on_day(ledger.repayments, case, day), 0)
        * rate_on(rates_under(case, ruling), day)
      == owed_on_day(ledger.shares, day) * rate_on(rates_under(case, ruling), day)
        - all_matched(ledger, case, ledger.repayments.size, day) * rate_on(
          rates_under(case, ruling),
          day,
        )
  }
}

proof fn shares_earn_at_most(shares: [Debt], case: Case, ruling: Ruling, as_of: Date) {
  require every debt in shares {
    debt.as_of == as_of and debt.interest.units == daily_interest(debt, rates_under(case, ruling))
  }

  claim shares.sum(debt => debt.interest.units) * 365 * 1_000_000
    <= days_before(as_of.day_number())
      .sum(day => owed_on_day(shares, day) * rate_on(rates_under(case, ruling), day))

  days = days_before(as_of.day_number())
  prove every each in shares {
    each.interest.units * 365_000_000 <= unrounded_interest(each, rates_under(case, ruling))
  } by {
    debt.interest_is_rounded_down(each, rates_under(case, ruling))
  }

  sum_by_rows_or_columns(
    shares,
    days,
    (each, day) => principal_on(each, day) * rate_on(rates_under(case, ruling), day),
    each => unrounded_interest(each, rates_under(case, ruling)),
    day => owed_on_day(shares, day) * rate_on(rates_under(case, ruling), day),
  )
}

// How much of the shares' principal the refunds among the first `count` repayments match.
spec fn all_matched(ledger: Ledger, case: Case, count: Int, day: Int) -> Int {
  held = held_on_day(ledger.repayments.first_items(max(count, 0)), case, day)
  min(owed_on_day(ledger.shares, day), held)
}

spec fn all_matched_interest(
  ledger: Ledger,
  case: Case,
  ruling: Ruling,
  count: Int,
  until: Date,
) -> Int {
  days_before(until.day_number())
    .sum(day => all_matched(ledger, case, count, day) * rate_on(rates_under(case, ruling), day))
}

proof fn refunds_earn_at_least(
  ledger: Ledger,
  case: Case,
  ruling: Ruling,
  as_of: Date,
  count: Int,
) {
  require earns_the_rates(ledger, case, ruling), 0 <= count <= ledger.repayments.size
  require every debt in ledger.repayments { debt.as_of == as_of and is_repayment(debt, case) }

  claim ledger.repayments[..count].sum(debt => interest_given_up(debt, case)) * 365_000_000
    >= all_matched_interest(ledger, case, ruling, count, as_of)

  decreases count

  if count == 0 { return }

  at = count - 1
  refunds_earn_at_least(ledger, case, ruling, as_of, at)
  one_more_is_matched(ledger, case, ruling, at, as_of)
  refund_earns_at_least(ledger, case, ruling, at, as_of)
}

proof fn one_more_is_matched(ledger: Ledger, case: Case, ruling: Ruling, at: Int, until: Date) {
  require 0 <= at < ledger.repayments.size

  claim all_matched_interest(ledger, case, ruling, at + 1, until)
    == all_matched_interest(ledger, case, ruling, at, until)
      + matched_interest(ledger, case, ruling, at, until)

  days = days_before(until.day_number())
  prove every day in days {
    all_matched(ledger, case, at + 1, day)
      == all_matched(ledger, case, at, day) + matched_on_day(ledger, case, at, day)
  }
}

proof fn refund_earns_at_least(ledger: Ledger, case: Case, ruling: Ruling, at: Int, as_of: Date) {
  require earns_the_rates(ledger, case, ruling), 0 <= at < ledger.repayments.size
  require ledger.repayments[at].as_of == as_of, is_repayment(ledger.repayments[at], case)

  claim interest_given_up(ledger.repayments[at], case) * 365_000_000
    >= matched_interest(ledger, case, ruling, at, as_of)

  refund = ledger.repayments[at]
  debt.interest_is_rounded_down(refund, rates_under(case, ruling))
  prove every day in days_before(as_of.day_number()) {
    0
      <= matched_on_day(ledger, case, at, day) * rate_on(rates_under(case, ruling), day)
      <= principal_on(refund, day) * rate_on(rates_under(case, ruling), day)
  }
}
