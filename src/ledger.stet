// Rebuilds each debt under one ruling, and applies the payments to them again, day by day.
import time { Date }
import ./award { Award }
import ./case { Case, Payment, PaymentOrder, Ruling }
import ./debt { Debt, Part, Terms }
import ./money { Money, NonNegative }
import ./rates { Schedule }

pub data Ledger {
  shares: List<Debt>,      // What the ruling makes each defendant owe the claimant, oldest first.
  repayments: List<Debt>,  // What's owed back because someone paid too much, oldest first.
}

// All that stays the same while the payments are applied.
type Context { case: read Case, ruling: read Ruling, schedule: Frozen<Schedule> }

// The part of a payment that hasn't been applied yet.
data Funds { date: Date, from: Text, to: Text, amount: NonNegative }

// The case has to be valid on `as_of`, and the award has to be that ruling's.
pub fn Ledger.new(case: Case, ruling: Ruling, award: Award, as_of: Date) -> Ledger {
  context = Context { case, ruling, schedule: Frozen.of(Schedule(case.rates)) }

  // The key has every field, so the order in which payments are listed can't matter.
  payments = case.payments.sorted_by(payment => {
    (payment.date, payment.from[..], payment.to[..], payment.amount)
  })

  opened = payments.first()?.date else as_of
  shares = share_terms(case.claimant, award).map(terms => Debt(terms, context.schedule, opened))
  var ledger = Ledger { shares, repayments: [] }
  for same_day in payments.chunks_by(payment => payment.date) { ledger.post_day(context, same_day) }

  advance_all(edit ledger.shares, as_of)
  advance_all(edit ledger.repayments, as_of)
  ledger
}

fn share_terms(claimant: Str, award: Award) -> List<Terms> {
  var terms = List<Terms>()
  for category in award.categories {
    for share in category.shares {
      if share.amount == 0 { continue }
      terms.push(Terms {
        debtor: share.defendant,
        creditor: claimant,
        category: category.damages.category,
        amount: share.amount,
        interest_from: category.damages.interest_from,
      })
    }
  }

  terms.sorted_by(each => each.interest_from)
}

fn advance_all(edit debts: List<Debt>, date: Date) {
  for edit debt in debts { debt.advance(date) }
}

fn Ledger.post_day(edit self, context: Context, payments: [Payment]) {
  for payment in payments {
    var funds = Funds {
      date: payment.date,
      from: payment.from,
      to: payment.to,
      amount: payment.amount,
    }

    funds.amount -= pay_down(edit @shares, context, funds)
    transfer(edit @repayments, context, funds)
  }
}

table parts_in(order: PaymentOrder) -> [Part; 2] {
  :interest_first  => [:interest, :principal]
  :principal_first => [:principal, :interest]
}

// Applies the funds to what the payer owes the payee, and returns how much that took.
fn pay_down(edit debts: List<Debt>, context: Context, funds: Funds) -> NonNegative {
  var left = funds.amount
  for part in parts_in(context.case.rules.apply_payments) {
    for edit debt in debts {
      if debt.terms.debtor != funds.from or debt.terms.creditor != funds.to { continue }
      debt.advance(funds.date)
      left -= debt.pay(funds.from, part, left)
    }
  }

  funds.amount - left
}

// Repays what the payer owes the payee, who then owes the rest back.
fn transfer(edit repayments: List<Debt>, context: Context, funds: Funds) {
  excess = funds.amount - pay_down(edit repayments, context, funds)
  if excess == 0 { return }

  terms = Terms {
    debtor: funds.to,
    creditor: funds.from,
    category: none,
    amount: excess,
    interest_from: funds.date,
  }

  schedule = if earns_interest(context.case, terms) {
    context.schedule
  } else {
    Frozen.of(Schedule([]))
  }

  repayments.push(Debt(terms, schedule, funds.date))
}

fn earns_interest(case: Case, repayment: Terms) -> Bool {
  if repayment.creditor == case.claimant {
    // The claimant returned too much. That money had been paid, so its interest has stopped.
    false
  } else if repayment.debtor == case.claimant {
    case.rules.refunds_earn_interest
  } else {
    case.rules.reimbursements_earn_interest
  }
}
