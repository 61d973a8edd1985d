// Rebuilds each debt under one ruling, and applies the payments to them again, day by day.
import time { Date }
import ./award { Award, is_jointly_liable }
import ./case { Case, Payment, PaymentOrder, Rules, Ruling }
import ./debt { Debt, Part, Terms }
import ./money { Money, NonNegative }
import ./rates { Schedule }

pub data Ledger {
  shares: List<Debt>,      // What the ruling makes each defendant owe the claimant, oldest first.
  repayments: List<Debt>,  // What's owed back because someone paid too much, oldest first.
}

// All that stays the same while the payments are applied.
type Context { case: read Case, ruling: read Ruling, schedule: Frozen<Schedule> }

// The part of a payment that hasn't been applied yet.
data Funds { date: Date, from: Text, to: Text, amount: NonNegative }

// The case has to be valid on `as_of`, and the award has to be that ruling's.
pub fn Ledger.new(case: Case, ruling: Ruling, award: Award, as_of: Date) -> Ledger {
  context = Context { case, ruling, schedule: Frozen.of(Schedule(case.rates)) }

  // The key has every field, so the order in which payments are listed can't matter.
  payments = case.payments.sorted_by(payment => {
    (payment.date, payment.from[..], payment.to[..], payment.amount)
  })

  opened = payments.first()?.date else as_of
  shares = share_terms(case.claimant, award).map(terms => Debt(terms, context.schedule, opened))
  var ledger = Ledger { shares, repayments: [] }
  for same_day in payments.chunks_by(payment => payment.date) { ledger.post_day(context, same_day) }

  advance_all(edit ledger.shares, as_of)
  advance_all(edit ledger.repayments, as_of)
  ledger
}

fn share_terms(claimant: Str, award: Award) -> List<Terms> {
  var terms = List<Terms>()
  for category in award.categories {
    for share in category.shares {
      if share.amount == 0 { continue }
      terms.push(Terms {
        debtor: share.defendant,
        creditor: claimant,
        category: category.damages.category,
        amount: share.amount,
        interest_from: category.damages.interest_from,
      })
    }
  }

  terms.sorted_by(each => each.interest_from)
}

fn advance_all(edit debts: List<Debt>, date: Date) {
  for edit debt in debts { debt.advance(date) }
}

fn Ledger.post_day(edit self, context: Context, payments: [Payment]) {
  // Everyone's own share comes first, so nobody covers a share that its debtor paid that same day.
  var leftovers = List<Funds>()
  for payment in payments {
    Payment { date, from, to, amount } = payment
    var funds = Funds { date, from, to, amount }
    funds.amount -= pay_down(edit @shares, context, funds, from)
    funds.amount -= pay_down(edit @repayments, context, funds, from)
    if funds.amount > 0 { leftovers.push(funds) }
  }

  for funds in leftovers {
    covered = @cover_others(context, funds)
    transfer(edit @repayments, context, Funds { ..funds, amount: funds.amount - covered })
  }
}

// Spreads the funds over the other defendants, in proportion to how much of their shares the payer
// is liable for. Each then owes the payer what was paid for it. Returns how much that took.
fn Ledger.cover_others(edit self, context: Context, funds: Funds) -> NonNegative {
  advance_all(edit @shares, funds.date)
  others = context.case.defendants.filter(defendant => defendant != funds.from)
  limits = others.map(debtor => {
    @shares
      .filter(debt => is_payable(context, funds, debtor, debt.terms))
      .sum(debt => debt.balance())
  })

  portions = money.spread(funds.amount, limits)

  var covered: Money = 0
  for at, debtor in others {
    if portions[at] == 0 { continue }
    taken = pay_down(edit @shares, context, Funds { ..funds, amount: portions[at] }, debtor)
    transfer(edit @repayments, context, Funds { ..funds, to: debtor, amount: taken })
    covered += taken
  }

  covered
}

// Whether the party can be made to pay the debt.
pub fn is_liable(rules: Rules, ruling: Ruling, party: Str, terms: Terms) -> Bool {
  party == terms.debtor
    or terms.category is some(category)
      and is_jointly_liable(rules, category, ruling.fault_of(party))
}

fn is_payable(context: Context, funds: Funds, debtor: Str, terms: Terms) -> Bool {
  terms.debtor == debtor
    and terms.creditor == funds.to
    and is_liable(context.case.rules, context.ruling, funds.from, terms)
}

table parts_in(order: PaymentOrder) -> [Part; 2] {
  :interest_first  => [:interest, :principal]
  :principal_first => [:principal, :interest]
}

// Applies the funds to what `debtor` owes the payee, as far as the payer is liable for that, and
// returns how much it took.
fn pay_down(edit debts: List<Debt>, context: Context, funds: Funds, debtor: Str) -> NonNegative {
  var left = funds.amount
  for part in parts_in(context.case.rules.apply_payments) {
    for edit debt in debts {
      if not is_payable(context, funds, debtor, debt.terms) { continue }
      debt.advance(funds.date)
      left -= debt.pay(funds.from, part, left)
    }
  }

  funds.amount - left
}

// Repays what the payer owes the payee, who then owes the rest back.
fn transfer(edit repayments: List<Debt>, context: Context, funds: Funds) {
  excess = funds.amount - pay_down(edit repayments, context, funds, funds.from)
  if excess == 0 { return }

  terms = Terms {
    debtor: funds.to,
    creditor: funds.from,
    category: none,
    amount: excess,
    interest_from: funds.date,
  }

  schedule = if earns_interest(context.case, terms) {
    context.schedule
  } else {
    Frozen.of(Schedule([]))
  }

  repayments.push(Debt(terms, schedule, funds.date))
}

fn earns_interest(case: Case, repayment: Terms) -> Bool {
  if repayment.creditor == case.claimant {
    // The claimant returned too much. That money had been paid, so its interest has stopped.
    false
  } else if repayment.debtor == case.claimant {
    case.rules.refunds_earn_interest
  } else {
    case.rules.reimbursements_earn_interest
  }
}
