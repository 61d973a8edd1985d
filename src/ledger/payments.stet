// Applies a payment to the debts that its payer is liable for.
part of ledger

// The part of a payment that hasn't been applied yet.
data Funds { date: Date, from: Text, to: Text, amount: NonNegative }

fn Funds.of(self, amount: NonNegative) -> Funds { Funds { ..self, amount } }

// A payment never changes how an earlier one was applied, so paying what a statement says always
// closes the case.
fn Ledger.post(edit self, context: Context, payment: Payment) {
  proved require is_between_parties(payment.from, payment.to, context.case)
  proved require context.case.payments.has(payment) and are_owed_to_claimant(@shares, context)

  claim has_applied(
    self,
    old self,
    context,
    payment.date,
    payment.from,
    payment.to,
    payment.amount.units,
  )

  Payment { date, from, to, amount } = payment
  var funds = Funds { date, from, to, amount }
  if to != context.case.claimant { return transfer(edit @repayments, context, funds) }

  funds.amount -= @pay_own_debts(context, funds)
  funds.amount -= @replace_covers(context, funds)
  funds.amount -= @cover_others(context, funds)

  // If anything is left, the payer is liable for nothing more, so no cover is held back this time.
  funds.amount -= @replace_covers(context, funds)
  transfer(edit @repayments, context, funds)
}

// Returns how much of the funds that took.
fn Ledger.pay_own_debts(edit self, context: Context, funds: Funds) -> NonNegative {
  proved require is_paid_to_claimant(funds, context) and are_owed_to_claimant(@shares, context)

  claim result == funds.amount or has_paid_off(funds.from, @shares, funds.date)
  claim has_applied(self, old self, context, funds.date, funds.from, funds.to, result.units)

  taken = pay_down(edit @shares, context, funds, funds.from)
  taken + pay_down(edit @repayments, context, funds.of(funds.amount - taken), funds.from)
}

// Whether the party can be made to pay the debt.
pub fn is_liable(rules: Rules, ruling: Ruling, party: Str, terms: Terms) -> Bool {
  party == terms.debtor
    or terms.basis is :share(category)
      and is_jointly_liable(rules, category, ruling.fault_of(party))
}

// Whether the funds can go to the debt, when they're meant for what `debtor` owes their payee.
fn is_payable(terms: Terms, context: Context, funds: Funds, debtor: Str, only: Basis?) -> Bool {
  terms.debtor == debtor
    and terms.creditor == funds.to
    and (only is none or only == terms.basis)
    and is_liable(context.case.rules, context.ruling, funds.from, terms)
}

// Returns the most that `pay_down` could take.
fn owed(debts: [Debt], context: Context, funds: Funds, debtor: Str, only: Basis? = none) -> Money {
  claim result.units == total_payoff(debts, context, funds, debtor, only)
  claim every debt in debts {
    not is_payable(debt.terms, context, funds, debtor, only) or debt.as_of <= funds.date
  }

  debts.sum(debt => {
    if is_payable(debt.terms, context, funds, debtor, only) {
      debt.balance_on(funds.date)
    } else {
      0
    }
  })
}

table parts_in(order: PaymentOrder) -> [Part; 2] {
  :interest_first  => [:interest, :principal]
  :principal_first => [:principal, :interest]
}

// Applies the funds to what `debtor` owes the payee, as far as the payer is liable for that, and
// returns how much it took.
fn pay_down(
  edit debts: List<Debt>,
  context: Context,
  funds: Funds,
  debtor: Str,
  only: Basis? = none,
) -> NonNegative {
  claim result <= funds.amount and is_later(debts, old debts, context)
  claim has_moved(debts, old debts, funds.date, debtor, funds.to, result.units)

  claim total_payoff(debts, context, funds, debtor, only)
    == total_payoff(old debts, context, funds, debtor, only) - result.units
  claim result.units
    == min(funds.amount.units, total_payoff(old debts, context, funds, debtor, only))
  claim every at, debt in debts {
    if is_payable(debt.terms, context, funds, debtor, only) {
      debt.as_of == funds.date
    } else {
      debt == (old debts)[at]
    }
  }

  // It takes nothing unless something is due, and leaves nothing over until all is paid.
  claim result == 0 or has_due(old debts, context, funds, debtor, only)
  claim result == funds.amount or every debt in debts {
    not is_payable(debt.terms, context, funds, debtor, only) or is_paid_off_by(debt, funds.date)
  }

  var left = funds.amount
  parts = parts_in(context.case.rules.apply_payments)
  for round, part in parts {
    invariant left <= funds.amount and is_later(debts, old debts, context)
    invariant has_moved(debts, old debts, funds.date, debtor, funds.to, (funds.amount - left).units)
    invariant left == funds.amount or has_due(old debts, context, funds, debtor, only)
    invariant total_payoff(debts, context, funds, debtor, only)
      == total_payoff(old debts, context, funds, debtor, only) - (funds.amount - left).units
    invariant every at, debt in debts {
      if is_payable(debt.terms, context, funds, debtor, only) {
        round == 0 or debt.as_of == funds.date
      } else {
        debt == (old debts)[at]
      }
    }

    invariant left == 0 or every debt in debts {
      not is_payable(debt.terms, context, funds, debtor, only)
        or is_cleared(debt, parts[..round], funds.date)
    }

    for at, edit debt in debts {
      invariant left <= funds.amount and is_later(debts, old debts, context)
      invariant has_moved(
        debts,
        old debts,
        funds.date,
        debtor,
        funds.to,
        (funds.amount - left).units,
      )
      invariant total_payoff(debts, context, funds, debtor, only)
        == total_payoff(old debts, context, funds, debtor, only) - (funds.amount - left).units
      invariant every index, each in debts {
        if is_payable(each.terms, context, funds, debtor, only) {
          round == 0 and index >= at or each.as_of == funds.date
        } else {
          each == (old debts)[index]
        }
      }

      invariant left == 0 or every index, each in debts {
        not is_payable(each.terms, context, funds, debtor, only)
          or is_cleared(each, parts[..if index < at { round + 1 } else { round }], funds.date)
      }

      if not is_payable(debt.terms, context, funds, debtor, only) { continue }
      debt.advance(funds.date)
      left -= debt.pay(funds.from, part, left)
    }
  }

  funds.amount - left
}
