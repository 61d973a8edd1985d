// Tops up refunds. A top-up is interest that a refund gets beyond its own rate, so that the
// claimant keeps none on money that it holds.
part of ledger

// Where refunds earn less in their own right than the shares do on as much principal, gives them
// the difference, or the claimant would keep interest on money that it holds.
fn Ledger.top_up_refunds(edit self, context: Context, from: Date, until: Date) {
  require from <= until
  proved require is_topped_up(self, context.case, context.ruling, from)
    and is_no_later_than(self, from)

  claim is_topped_up(self, context.case, context.ruling, until) and is_no_later_than(self, until)
  claim @shares == old @shares and have_only_earned(@repayments, old @repayments, context.case)

  rules = context.case.rules
  if rules.refunds_earn_interest and rules.refund_percent is none { return }

  var today = from
  while today < until {
    invariant from <= today <= until and is_topped_up(self, context.case, context.ruling, today)

    // Whether the refunds' percent is enough depends on each day's rate.
    var end = until
    if rules.refund_percent is not none {
      end = rates.next_change(context.case.rates_for(context.ruling), today, until)
    }

    // The same shares earn until the next one's interest starts.
    for at, debt in @shares {
      invariant today < end <= until and none_starts_between(@shares[..at], today, end)

      if today < debt.terms.interest_from < end { end = debt.terms.interest_from }
    }

    spec before = self
    earning = earning_principal(@shares, today)
    accrual = context.schedule.accrual(today, end)
    own_accrual = context.refund_schedule.accrual(today, end)
    top_up_for_period(edit @repayments, context, earning, accrual, own_accrual)
    proof period_is_topped_up(self, before, context, today, end)
    today = end
  }
}

fn earning_principal(shares: [Debt], date: Date) -> NonNegative {
  claim result.units == earning_principal_in(shares, date)

  shares.sum(debt => if debt.terms.interest_from <= date { debt.due(:principal) } else { 0 })
}

fn held_principal(repayments: [Debt], case: Case) -> NonNegative {
  claim result.units == held_principal_in(repayments, case)

  repayments.sum(debt => if debt.terms.debtor == case.claimant { debt.due(:principal) } else { 0 })
}

// Makes up what the refunds earn in all by their own accrual to what the `earning` principal earns
// by the shares'. The oldest comes first, and none ends up with more than the shares' accrual on
// its principal.
fn top_up_for_period(
  edit repayments: List<Debt>,
  context: Context,
  earning: NonNegative,
  accrual: Int,
  own_accrual: Int,
) {
  require own_accrual >= 0

  claim have_only_earned(repayments, old repayments, context.case)
  claim every at, debt in repayments {
    top_ups_of(debt)
      == top_ups_of((old repayments)[at])
        + top_up_for(earning.units, old repayments, at, context.case, accrual, own_accrual)
  }

  if accrual <= own_accrual { return }

  var left = i128(earning.units) * accrual
  if own_accrual > 0 {
    left -= i128(held_principal(repayments, context.case).units) * own_accrual
  }

  spec shortfall =
    earning.units * accrual - held_principal_in(repayments, context.case) * own_accrual
  for at, edit debt in repayments {
    invariant max(left, 0) == max(
      shortfall - held_principal_in((old repayments)[..at], context.case) * (accrual - own_accrual),
      0,
    )
    invariant have_only_earned(repayments, old repayments, context.case)
    invariant every index, each in repayments {
      top_ups_of(each)
        == top_ups_of((old repayments)[index])
          + if index < at {
            top_up_for(earning.units, old repayments, index, context.case, accrual, own_accrual)
          } else {
            0
          }
    }

    if left <= 0 or debt.terms.debtor != context.case.claimant { continue }
    interest = min(left, i128(debt.due(:principal).units) * (accrual - own_accrual))
    debt.top_up(interest)
    left -= interest
  }
}
