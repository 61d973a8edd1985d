// That the claimant keeps no interest on money that it holds, and then the lemmas for that. None of
// this is compiled. Days are counted as `Date.day_number` counts them.
part of ledger

// The shares' interest, less what the claimant pays on refunds, is no more than the rates give on
// the principal that it was really without each day, and a cent of rounding for each refund.
pub spec fn keeps_no_interest_on_held_money(
  ledger: Ledger,
  case: Case,
  ruling: Ruling,
  as_of: Date,
) -> Bool {
  kept = ledger.shares.sum(debt => debt.interest.units)
    - ledger.repayments.sum(debt => interest_given_up(debt, case))
  kept * 365 * 1_000_000 <= days_before(as_of.day_number()).sum(day => {
    lacking = earning_on_day(ledger.shares, day) - held_on_day(ledger.repayments, case, day)
    max(lacking, 0) * rate_on(rates_under(case, ruling), day)
  })
}

// A refund's interest, and a cent for its rounding.
spec fn interest_given_up(repayment: Debt, case: Case) -> Int {
  if is_refund(repayment, case) { repayment.interest.units + 1 } else { 0 }
}

proof fn held_money_earns_the_claimant_nothing(
  ledger: Ledger,
  case: Case,
  ruling: Ruling,
  as_of: Date,
) {
  require earns_the_rates(ledger, case, ruling)
  require every debt in ledger.shares { debt.as_of == as_of }
  require every debt in ledger.repayments { debt.as_of == as_of and is_repayment(debt, case) }

  claim keeps_no_interest_on_held_money(ledger, case, ruling, as_of)

  shares_earn_at_most(ledger.shares, case, ruling, as_of)
  refunds_earn_at_least(ledger, case, ruling, as_of, ledger.repayments.size)
  prove every day in days_before(as_of.day_number()) {
    max(earning_on_day(ledger.shares, day) - held_on_day(ledger.repayments, case, day), 0)
        * rate_on(rates_under(case, ruling), day)
      >= earning_on_day(ledger.shares, day) * rate_on(rates_under(case, ruling), day)
        - all_earned(ledger, case, ruling, ledger.repayments.size, day)
  }
}

proof fn shares_earn_at_most(shares: [Debt], case: Case, ruling: Ruling, as_of: Date) {
  require every debt in shares {
    debt.as_of == as_of and debt.interest.units == daily_interest(debt, rates_under(case, ruling))
  }

  claim shares.sum(debt => debt.interest.units) * 365 * 1_000_000
    <= days_before(as_of.day_number())
      .sum(day => earning_on_day(shares, day) * rate_on(rates_under(case, ruling), day))

  days = days_before(as_of.day_number())
  prove every each in shares {
    each.interest.units * 365_000_000 <= unrounded_by(each, rates_under(case, ruling), as_of)
  } by {
    debt.interest_is_rounded_down(each, rates_under(case, ruling))
  }

  sum_by_rows_or_columns(
    shares,
    days,
    (each, day) => principal_on(each, day) * rate_on(rates_under(case, ruling), day),
    each => unrounded_by(each, rates_under(case, ruling), as_of),
    day => earning_on_day(shares, day) * rate_on(rates_under(case, ruling), day),
  )
}

// What the refunds among the first `count` repayments earn that day, with their top-ups.
spec fn all_earned(ledger: Ledger, case: Case, ruling: Ruling, count: Int, day: Int) -> Int {
  opaque
  principal = held_on_day(ledger.repayments.first_items(max(count, 0)), case, day)
  held = held_on_day(ledger.repayments, case, day)
  rate = rate_on(rates_under(case, ruling), day)
  own = rate_on(refund_rates_under(case, ruling), day)
  principal * own + top_up(principal, 0, held, earning_on_day(ledger.shares, day), rate, own)
}

spec fn all_earned_by(ledger: Ledger, case: Case, ruling: Ruling, count: Int, until: Date) -> Int {
  days_before(until.day_number()).sum(day => all_earned(ledger, case, ruling, count, day))
}

proof fn refunds_earn_at_least(
  ledger: Ledger,
  case: Case,
  ruling: Ruling,
  as_of: Date,
  count: Int,
) {
  require earns_the_rates(ledger, case, ruling), 0 <= count <= ledger.repayments.size
  require every debt in ledger.repayments { debt.as_of == as_of and is_repayment(debt, case) }

  claim ledger.repayments[..count].sum(debt => interest_given_up(debt, case)) * 365_000_000
    >= all_earned_by(ledger, case, ruling, count, as_of)

  decreases count

  if count == 0 { return }

  at = count - 1
  refunds_earn_at_least(ledger, case, ruling, as_of, at)
  one_more_earns(ledger, case, ruling, at, as_of)
}

// What a repayment adds to `all_earned_by`.
spec fn one_earned_by(ledger: Ledger, case: Case, ruling: Ruling, at: Int, until: Date) -> Int {
  debt = ledger.repayments.get(at) else return 0
  if not is_refund(debt, case) { return 0 }
  unrounded_by(debt, refund_rates_under(case, ruling), until)
    + top_ups_by(ledger, case, ruling, at, until)
}

proof fn one_more_earns(ledger: Ledger, case: Case, ruling: Ruling, at: Int, until: Date) {
  require 0 <= at < ledger.repayments.size

  claim all_earned_by(ledger, case, ruling, at + 1, until)
    == all_earned_by(ledger, case, ruling, at, until)
      + one_earned_by(ledger, case, ruling, at, until)

  each = ledger.repayments[at]
  own = refund_rates_under(case, ruling)
  prove every day in days_before(until.day_number()) {
    all_earned(ledger, case, ruling, at + 1, day)
      == all_earned(ledger, case, ruling, at, day)
        + if is_refund(each, case) {
          principal_on(each, day) * rate_on(own, day) + top_up_on_day(ledger, case, ruling, at, day)
        } else {
          0
        }
  } by {
    one_more_earns_that_day(ledger, case, ruling, at, day)
  }
}

proof fn one_more_earns_that_day(ledger: Ledger, case: Case, ruling: Ruling, at: Int, day: Int) {
  require 0 <= at < ledger.repayments.size

  spec each = ledger.repayments[at]
  spec own = rate_on(refund_rates_under(case, ruling), day)

  claim all_earned(ledger, case, ruling, at + 1, day)
    == all_earned(ledger, case, ruling, at, day)
      + if is_refund(each, case) {
        principal_on(each, day) * own + top_up_on_day(ledger, case, ruling, at, day)
      } else {
        0
      }

  prove held_on_day(ledger.repayments.first_items(at + 1), case, day)
    == held_on_day(ledger.repayments[..at], case, day)
      + if is_refund(each, case) { principal_on(each, day) } else { 0 }
}
