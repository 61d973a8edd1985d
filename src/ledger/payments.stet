// Applies a payment to the debts that its payer is liable for.
part of ledger

// The part of a payment that hasn't been applied yet.
data Funds { date: Date, from: Text, to: Text, amount: NonNegative }

fn Funds.of(self, amount: NonNegative) -> Funds { Funds { ..self, amount } }

// A payment never changes how an earlier one was applied, so paying what a statement says always
// closes the case.
fn Ledger.post(edit self, context: Context, payment: Payment) {
  proved require is_between_parties(payment.from, payment.to, context.case)
  proved require context.case.payments.has(payment) and are_owed_to_claimant(@shares, context)

  claim has_applied(
    self,
    old self,
    context,
    payment.date,
    payment.from,
    payment.to,
    payment.amount.units,
  )

  Payment { date, from, to, amount } = payment
  var funds = Funds { date, from, to, amount }
  if to != context.case.claimant {
    return transfer(edit @repayments, context, funds, :overpayment)
  }

  funds.amount -= @pay_own_debts(context, funds)
  funds.amount -= @replace_covers(context, funds)
  funds.amount -= @cover_others(context, funds)

  // If anything is left, the payer is liable for nothing more, so no cover is held back this time.
  funds.amount -= @replace_covers(context, funds)
  transfer(edit @repayments, context, funds, :overpayment)
}

// Returns how much of the funds that took.
fn Ledger.pay_own_debts(edit self, context: Context, funds: Funds) -> NonNegative {
  proved require is_paid_to_claimant(funds, context) and are_owed_to_claimant(@shares, context)

  claim result == funds.amount or has_paid_off(funds.from, @shares, funds.date)
  claim has_applied(self, old self, context, funds.date, funds.from, funds.to, result.units)

  own = own_debts(funds.from, funds.to)
  taken = pay_down(edit @shares, context, own, funds.date, funds.amount)
  prove has_applied(self, old self, context, funds.date, funds.from, funds.to, taken.units)
  taken + pay_down(edit @repayments, context, own, funds.date, funds.amount - taken)
}

// Whether the party can be made to pay the debt.
pub fn is_liable(rules: Rules, ruling: Ruling, party: Str, terms: Terms) -> Bool {
  party == terms.debtor
    or terms.basis is :share(category)
      and is_jointly_liable(rules, category, ruling.fault_of(party))
}

// Picks out the debts from `debtor` to `creditor` that `payer` can be made to pay.
data Selection { payer: Str, debtor: Str, creditor: Str, only_covers: Bool = false }

fn own_debts(debtor: Str, creditor: Str, only_covers: Bool = false) -> Selection {
  Selection { payer: debtor, debtor, creditor, only_covers }
}

fn is_selected(terms: Terms, context: Context, selection: Selection) -> Bool {
  terms.debtor == selection.debtor
    and terms.creditor == selection.creditor
    and (not selection.only_covers or terms.basis is :cover)
    and is_liable(context.case.rules, context.ruling, selection.payer, terms)
}

// Returns what it would take to pay off the selected debts on that date.
fn owed(debts: [Debt], context: Context, selection: Selection, date: Date) -> Money {
  claim result.units == total_payoff(debts, context, selection, date)
  claim every debt in debts {
    not is_selected(debt.terms, context, selection) or debt.as_of <= date
  }

  debts.sum(debt => {
    if is_selected(debt.terms, context, selection) { debt.balance_on(date) } else { 0 }
  })
}

table parts_in(order: PaymentOrder) -> [Part; 2] {
  :interest_first  => [:interest, :principal]
  :principal_first => [:principal, :interest]
}

// Pays up to that amount on the selected debts, and returns how much they took.
fn pay_down(
  edit debts: List<Debt>,
  context: Context,
  selection: Selection,
  date: Date,
  amount: NonNegative,
) -> NonNegative {
  claim result <= amount and is_later(debts, old debts, context)
  claim has_moved(debts, old debts, date, selection.debtor, selection.creditor, result.units)

  claim total_payoff(debts, context, selection, date)
    == total_payoff(old debts, context, selection, date) - result.units
  claim result.units == min(amount.units, total_payoff(old debts, context, selection, date))
  claim every at, debt in debts {
    if is_selected(debt.terms, context, selection) {
      debt.as_of == date
    } else {
      debt == (old debts)[at]
    }
  }

  // It takes nothing unless something is due, and leaves nothing over until all is paid.
  claim result == 0 or has_due(old debts, context, selection)
  claim result == amount or every debt in debts {
    not is_selected(debt.terms, context, selection) or is_paid_off_by(debt, date)
  }

  var left = amount
  parts = parts_in(context.case.rules.apply_payments)
  for round, part in parts {
    invariant left <= amount and is_later(debts, old debts, context)
    invariant has_moved(
      debts,
      old debts,
      date,
      selection.debtor,
      selection.creditor,
      (amount - left).units,
    )
    invariant left == amount or has_due(old debts, context, selection)
    invariant total_payoff(debts, context, selection, date)
      == total_payoff(old debts, context, selection, date) - (amount - left).units
    invariant every at, debt in debts {
      if is_selected(debt.terms, context, selection) {
        round == 0 or debt.as_of == date
      } else {
        debt == (old debts)[at]
      }
    }

    invariant left == 0 or every debt in debts {
      not is_selected(debt.terms, context, selection) or is_cleared(debt, parts[..round], date)
    }

    for at, edit debt in debts {
      invariant left <= amount and is_later(debts, old debts, context)
      invariant has_moved(
        debts,
        old debts,
        date,
        selection.debtor,
        selection.creditor,
        (amount - left).units,
      )
      invariant total_payoff(debts, context, selection, date)
        == total_payoff(old debts, context, selection, date) - (amount - left).units
      invariant every index, each in debts {
        if is_selected(each.terms, context, selection) {
          round == 0 and index >= at or each.as_of == date
        } else {
          each == (old debts)[index]
        }
      }

      invariant left == 0 or every index, each in debts {
        not is_selected(each.terms, context, selection)
          or is_cleared(each, parts[..if index < at { round + 1 } else { round }], date)
      }

      if not is_selected(debt.terms, context, selection) { continue }
      debt.advance(date)
      left -= debt.pay(selection.payer, part, left)
    }
  }

  amount - left
}
