// How much each refund is topped up, a day at a time. None of this is compiled. Days are counted as
// `Date.day_number` counts them.
part of ledger

// The unpaid principal of the shares that earn interest on that day.
spec fn earning_on_day(shares: [Debt], day: Int) -> Int {
  shares.sum(debt => principal_on(debt, day))
}

// The unpaid principal of the refunds on that day.
spec fn held_on_day(repayments: [Debt], case: Case, day: Int) -> Int {
  repayments.sum(debt => if is_refund(debt, case) { principal_on(debt, day) } else { 0 })
}

// What a refund gets beside the `own` rate that it earns. The shortfall is what the `earning`
// principal earns at the shares' `rate`, less what the `held` principal earns at `own`. The
// `earlier` refunds' principal is brought up to `rate` out of that, and then this one's.
spec fn top_up(principal: Int, earlier: Int, held: Int, earning: Int, rate: Int, own: Int) -> Int {
  if rate <= own { return 0 }
  shortfall = earning * rate - held * own
  min(principal * (rate - own), max(shortfall - earlier * (rate - own), 0))
}

spec fn top_up_on_day(ledger: Ledger, case: Case, ruling: Ruling, at: Int, day: Int) -> Int {
  opaque
  debt = ledger.repayments.get(at) else return 0
  if not is_refund(debt, case) { return 0 }
  top_up(
    principal_on(debt, day),
    held_on_day(ledger.repayments[..at], case, day),
    held_on_day(ledger.repayments, case, day),
    earning_on_day(ledger.shares, day),
    rate_on(rates_under(case, ruling), day),
    rate_on(refund_rates_under(case, ruling), day),
  )
}

// All of a refund's top-ups up to the date, before they're rounded.
spec fn top_ups_by(ledger: Ledger, case: Case, ruling: Ruling, at: Int, until: Date) -> Int {
  days_before(until.day_number()).sum(day => top_up_on_day(ledger, case, ruling, at, day))
}

// The principal that a refund with no rate of its own is topped up on that day: as much as the
// earlier refunds leave of the shares' earning principal.
spec fn topped_up_principal_on_day(ledger: Ledger, case: Case, at: Int, day: Int) -> Int {
  debt = ledger.repayments.get(at) else return 0
  left = earning_on_day(ledger.shares, day) - held_on_day(ledger.repayments[..at], case, day)
  if is_refund(debt, case) { min(principal_on(debt, day), max(left, 0)) } else { 0 }
}

// A refund that earns the ruling's rates gets nothing more. One that earns nothing of its own gets
// them on just that part of its principal.
pub proof fn top_ups_without_a_percent(
  ledger: Ledger,
  case: Case,
  ruling: Ruling,
  at: Int,
  until: Date,
) {
  claim if not may_be_topped_up(case) { top_ups_by(ledger, case, ruling, at, until) == 0 }
  claim if not case.rules.refunds_earn_interest {
    top_ups_by(ledger, case, ruling, at, until) == days_before(until.day_number()).sum(day => {
      topped_up_principal_on_day(ledger, case, at, day) * rate_on(rates_under(case, ruling), day)
    })
  }

  prove every day in days_before(until.day_number()) {
    (may_be_topped_up(case) or top_up_on_day(ledger, case, ruling, at, day) == 0)
      and (case.rules.refunds_earn_interest
        or top_up_on_day(ledger, case, ruling, at, day)
          == topped_up_principal_on_day(ledger, case, at, day)
            * rate_on(rates_under(case, ruling), day))
  } by {
    refund_percent_replaces_the_rates(case, ruling, day)
  }
}

// The claimant is charged no more than the refunds' own rate on a day when that leaves it nothing
// on the money that it holds, and never more than the higher of the two rates.
pub proof fn top_ups_overcharge_nobody(
  ledger: Ledger,
  case: Case,
  ruling: Ruling,
  at: Int,
  day: Int,
) {
  require 0 <= at < ledger.repayments.size

  spec rate = rate_on(rates_under(case, ruling), day)
  spec own = rate_on(refund_rates_under(case, ruling), day)
  spec held = held_on_day(ledger.repayments, case, day)
  spec extra = top_up_on_day(ledger, case, ruling, at, day)

  claim if held * own >= min(earning_on_day(ledger.shares, day), held) * rate { extra == 0 }
  claim 0 <= extra <= principal_on(ledger.repayments[at], day) * max(rate - own, 0)

  prove held_on_day(ledger.repayments[..at], case, day) >= 0
  prove if is_refund(ledger.repayments[at], case) {
    principal_on(ledger.repayments[at], day) <= held
  }
}

spec fn may_be_topped_up(case: Case) -> Bool {
  not case.rules.refunds_earn_interest or case.rules.refund_percent is not none
}

// Whether the refunds, and nothing else, have had their top-ups up to the date.
spec fn is_topped_up(ledger: Ledger, case: Case, ruling: Ruling, until: Date) -> Bool {
  opaque
  every at, debt in ledger.repayments {
    top_ups_of(debt)
      == if is_refund(debt, case) and may_be_topped_up(case) {
        top_ups_by(ledger, case, ruling, at, until)
      } else {
        0
      }
  }
}

// Whether the only change is to the refunds' interest.
spec fn have_only_earned(after: [Debt], before: [Debt], case: Case) -> Bool {
  after.size == before.size and every at, debt in after {
    has_only_earned(debt, before[at])
      and (is_refund(debt, case) or top_ups_of(debt) == top_ups_of(before[at]))
  }
}

spec fn none_starts_between(shares: [Debt], from: Date, until: Date) -> Bool {
  every debt in shares { not (from < debt.terms.interest_from < until) }
}

// Whether any `refund_percent` is compared with the same rate on each day between those dates.
spec fn has_steady_rates(case: Case, ruling: Ruling, from: Date, until: Date) -> Bool {
  case.rules.refund_percent is none or is_steady(rates_under(case, ruling), from, until)
}

// The next three are `earning_on_day`, `held_on_day` and `top_up_on_day` as the debts stand now.
spec fn earning_principal_in(shares: [Debt], date: Date) -> Int {
  shares.sum(debt => if debt.terms.interest_from <= date { unpaid_principal(debt) } else { 0 })
}

spec fn held_principal_in(repayments: [Debt], case: Case) -> Int {
  repayments.sum(debt => if is_refund(debt, case) { unpaid_principal(debt) } else { 0 })
}

spec fn top_up_for(
  earning: Int,
  repayments: [Debt],
  at: Int,
  case: Case,
  rate: Int,
  own: Int,
) -> Int {
  debt = repayments.get(at) else return 0
  if not is_refund(debt, case) { return 0 }
  earlier = held_principal_in(repayments[..at], case)
  top_up(unpaid_principal(debt), earlier, held_principal_in(repayments, case), earning, rate, own)
}
