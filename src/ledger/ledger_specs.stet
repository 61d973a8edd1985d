// The terms that the ledger's claims are stated in. None of this is compiled.
part of ledger

// What the debts show the party to have paid out, less what it has taken in. A repayment starts
// with money that its debtor took in, and a share doesn't.
pub spec fn cash_in(debts: [Debt], party: Str) -> Int { debts.sum(debt => cash_on(debt, party)) }

pub spec fn cash_on(debt: Debt, party: Str) -> Int {
  taken_in = if debt.terms.basis is :share(_) { 0 } else { debt.terms.amount.units }
  paid = debt.principal_paid.units + debt.interest_paid.units
  cost_to(party, debt.terms.debtor, debt.terms.creditor, paid - taken_in)
}

pub spec fn cost_to(party: Str, from: Str, to: Str, cents: Int) -> Int {
  (if party == from { cents } else { 0 }) - (if party == to { cents } else { 0 })
}

pub spec fn paid_out(payments: [Payment], party: Str) -> Int {
  payments.sum(payment => cost_to(party, payment.from, payment.to, payment.amount.units))
}

pub spec fn cash_of(ledger: Ledger, party: Str) -> Int {
  cash_in(ledger.shares, party) + cash_in(ledger.repayments, party)
}

// The part of `cash_in` that the debts show on that date.
spec fn cash_dated(debts: [Debt], party: Str, date: Date) -> Int {
  debts.sum(debt => cash_dated_on(debt, party, date))
}

spec fn cash_dated_on(debt: Debt, party: Str, date: Date) -> Int {
  starts_then = debt.terms.basis is not :share(_) and debt.terms.interest_from == date
  taken_in = if starts_then { debt.terms.amount.units } else { 0 }
  cost_to(party, debt.terms.debtor, debt.terms.creditor, credited_on(debt, date) - taken_in)
}

// Whether the debts show each party's money on the very day that it was paid.
pub spec fn is_credited_when_paid(ledger: Ledger, payments: [Payment]) -> Bool {
  every party: Text, date: Date {
    cash_dated(ledger.shares, party, date) + cash_dated(ledger.repayments, party, date)
      == payments.sum(payment => {
        if payment.date == date {
          cost_to(party, payment.from, payment.to, payment.amount.units)
        } else {
          0
        }
      })
  }
}

// Whether the debt is between the parties, isn't a share, and can't add to what the claimant keeps.
pub spec fn is_repayment(debt: Debt, case: Case) -> Bool {
  debt.terms.basis is not :share(_)
    and is_between_parties(debt.terms.debtor, debt.terms.creditor, case)
    and (debt.terms.creditor != case.claimant
      or rates.is_interest_free(debt.schedule) and passed_on_to(debt) == 0)
}

// Whether the only change is that interest has run, or liable parties have paid.
spec fn is_later(after: [Debt], before: [Debt], context: Context) -> Bool {
  after.size == before.size and every at, debt in after {
    debt.terms == before[at].terms
      and debt.schedule == before[at].schedule
      and passed_on_to(debt) == passed_on_to(before[at])
      and (not is_paid_off(before[at]) or is_paid_off(debt) and debt.credits == before[at].credits)
      and (is_fairly_paid(debt, context.case, context.ruling)
        or not is_fairly_paid(before[at], context.case, context.ruling))
  }
}

spec fn are_repayments(debts: [Debt], context: Context) -> Bool {
  every debt in debts {
    is_repayment(debt, context.case)
      and if is_refund(debt, context.case) {
        debt.schedule == context.refund_schedule
      } else if is_earning_reimbursement(debt.terms, context.case) {
        debt.schedule == context.schedule
      } else {
        rates.is_interest_free(debt.schedule)
      }
  }
}

// Whether the debts show that many more cents to have passed from one party to another, that day.
spec fn has_moved(
  after: [Debt],
  before: [Debt],
  paid_on: Date,
  from: Str,
  to: Str,
  cents: Int,
) -> Bool {
  keeps_the_past(after, before, paid_on)
    and (every party: Text {
      cash_in(after, party) == cash_in(before, party) + cost_to(party, from, to, cents)
    })
    and every party: Text, date: Date {
      cash_dated(after, party, date)
        == cash_dated(before, party, date)
          + if date == paid_on { cost_to(party, from, to, cents) } else { 0 }
    }
}

// Whether the ledger went from `before` to `after` by payments on that day that keep the rules.
spec fn has_only_paid(after: Ledger, before: Ledger, context: Context, paid_on: Date) -> Bool {
  is_later(after.shares, before.shares, context)
    and keeps_the_past(after.shares, before.shares, paid_on)
    and keeps_the_past(after.repayments, before.repayments, paid_on)
    and (are_repayments(after.repayments, context)
      or not are_repayments(before.repayments, context))
    and (has_grounds_for_repayments(after, context.case, context.ruling)
      or not has_grounds_for_repayments(before, context.case, context.ruling))
    and (has_one_cover_a_day(after.repayments) or not has_one_cover_a_day(before.repayments))
}

// Whether the ledger went from `before` to `after` by applying that many cents of the funds.
spec fn has_applied(
  after: Ledger,
  before: Ledger,
  context: Context,
  paid_on: Date,
  from: Str,
  to: Str,
  cents: Int,
) -> Bool {
  has_only_paid(after, before, context, paid_on)
    and every party: Text {
      cash_of(after, party) == cash_of(before, party) + cost_to(party, from, to, cents)
    }
    and every party: Text, date: Date {
      cash_dated(after.shares, party, date) + cash_dated(after.repayments, party, date)
        == cash_dated(before.shares, party, date)
          + cash_dated(before.repayments, party, date)
          + if date == paid_on { cost_to(party, from, to, cents) } else { 0 }
    }
}

// Whether the ledger went from `before` to `after` with no payment.
spec fn has_moved_no_cash(after: Ledger, before: Ledger, context: Context) -> Bool {
  is_later(after.shares, before.shares, context)
    and (are_repayments(after.repayments, context)
      or not are_repayments(before.repayments, context))
    and (has_grounds_for_repayments(after, context.case, context.ruling)
      or not has_grounds_for_repayments(before, context.case, context.ruling))
    and (has_one_cover_a_day(after.repayments) or not has_one_cover_a_day(before.repayments))
    and (every party: Text { cash_of(after, party) == cash_of(before, party) })
    and every party: Text, date: Date {
      cash_dated(after.shares, party, date) + cash_dated(after.repayments, party, date)
        == cash_dated(before.shares, party, date) + cash_dated(before.repayments, party, date)
    }
}
