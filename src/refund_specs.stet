// Who gets the interest on money that the claimant holds. None of this is compiled. Days are
// counted as `Date.day_number` counts them.
part of ledger

// The shares' interest, less what the claimant pays on refunds, is no more than the rates give on
// the principal that it was really without each day, and a cent of rounding for each refund.
pub spec fn keeps_no_interest_on_held_money(ledger: Ledger, case: Case, as_of: Date) -> Bool {
  kept = ledger.shares.sum(debt => debt.interest.units)
    - ledger.repayments.sum(debt => if is_refund(debt, case) { debt.interest.units + 1 } else { 0 })
  kept * 365 * 1_000_000 <= days_before(as_of.day_number()).sum(day => {
    lacking = owed_on_day(ledger.shares, day) - held_on_day(ledger.repayments, case, day)
    max(lacking, 0) * rate_on(case.rates, day)
  })
}

spec fn is_refund(repayment: Debt, case: Case) -> Bool { repayment.terms.debtor == case.claimant }

// The unpaid principal of the shares that earn interest on that day.
spec fn owed_on_day(shares: [Debt], day: Int) -> Int { shares.sum(debt => principal_on(debt, day)) }

// The unpaid principal of the refunds on that day.
spec fn held_on_day(repayments: [Debt], case: Case, day: Int) -> Int {
  repayments.sum(debt => if is_refund(debt, case) { principal_on(debt, day) } else { 0 })
}
