// What the debts show each party to have paid and received, in all and by date. None of this is
// compiled.
part of ledger

// What the debts show the party to have paid out, less what it has taken in. A repayment starts
// with money that its debtor took in, and a share doesn't.
pub spec fn cash_in(debts: [Debt], party: Str) -> Int { debts.sum(debt => cash_on(debt, party)) }

pub spec fn cash_on(debt: Debt, party: Str) -> Int {
  taken_in = if debt.terms.basis is :share(_) { 0 } else { debt.terms.amount.units }
  paid = debt.principal_paid.units + debt.interest_paid.units
  cost_to(party, debt.terms.debtor, debt.terms.creditor, paid - taken_in)
}

pub spec fn cost_to(party: Str, from: Str, to: Str, cents: Int) -> Int {
  (if party == from { cents } else { 0 }) - (if party == to { cents } else { 0 })
}

pub spec fn paid_out(payments: [Payment], party: Str) -> Int {
  payments.sum(payment => cost_to(party, payment.from, payment.to, payment.amount.units))
}

pub spec fn cash_of(ledger: Ledger, party: Str) -> Int {
  cash_in(ledger.shares, party) + cash_in(ledger.repayments, party)
}

// The part of `cash_in` that the debts show on that date.
spec fn cash_dated(debts: [Debt], party: Str, date: Date) -> Int {
  debts.sum(debt => cash_dated_on(debt, party, date))
}

spec fn cash_dated_on(debt: Debt, party: Str, date: Date) -> Int {
  starts_then = debt.terms.basis is not :share(_) and debt.terms.interest_from == date
  taken_in = if starts_then { debt.terms.amount.units } else { 0 }
  cost_to(party, debt.terms.debtor, debt.terms.creditor, credited_on(debt, date) - taken_in)
}

spec fn cash_dated_of(ledger: Ledger, party: Str, date: Date) -> Int {
  cash_dated(ledger.shares, party, date) + cash_dated(ledger.repayments, party, date)
}

// Whether the debts show each party's money on the very day that it was paid.
pub spec fn is_credited_when_paid(ledger: Ledger, payments: [Payment]) -> Bool {
  every party: Text, date: Date {
    cash_dated_of(ledger, party, date) == payments.sum(payment => {
      if payment.date == date {
        cost_to(party, payment.from, payment.to, payment.amount.units)
      } else {
        0
      }
    })
  }
}

// Whether the debts show that many more cents to have passed from one party to another, that day.
spec fn has_moved(
  after: [Debt],
  before: [Debt],
  paid_on: Date,
  from: Str,
  to: Str,
  cents: Int,
) -> Bool {
  keeps_the_past(after, before, paid_on)
    and (every party: Text {
      cash_in(after, party) == cash_in(before, party) + cost_to(party, from, to, cents)
    })
    and every party: Text, date: Date {
      cash_dated(after, party, date)
        == cash_dated(before, party, date)
          + if date == paid_on { cost_to(party, from, to, cents) } else { 0 }
    }
}

// Whether the ledger shows each party to have paid out `cost` more, all of it on that day.
spec fn has_cost(after: Ledger, before: Ledger, paid_on: Date, cost: fn(Str) -> Int) -> Bool {
  (every party: Text {
    cash_of(after, party) == cash_of(before, party) + cost(party)
  })
    and every party: Text, date: Date {
      cash_dated_of(after, party, date)
        == cash_dated_of(before, party, date) + if date == paid_on { cost(party) } else { 0 }
    }
}
