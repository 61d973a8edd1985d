// Who may pay a debt, and what's left to pay. None of this is compiled.
part of ledger

// Whether every cent paid on the debt came from a party that's liable for it. This doesn't call
// `is_liable`, or a slip there would change the rule along with the code.
pub spec fn is_fairly_paid(debt: Debt, case: Case, ruling: Ruling) -> Bool {
  every credit in debt.credits {
    credit.payer == debt.terms.debtor or match debt.terms.basis {
      :share(category) => meets_joint_rule(case.rules, category, ruling.fault_of(credit.payer))
      :cover | :overpayment => false
    }
  }
}

// Whether one is a defendant, and the other is the claimant or a defendant.
pub spec fn is_between_parties(one: Str, other: Str, case: Case) -> Bool {
  is_party(one, case) and is_party(other, case) and (one != case.claimant or other != case.claimant)
}

spec fn is_paid_to_claimant(funds: Funds, context: Context) -> Bool {
  is_defendant(funds.from, context.case) and funds.to == context.case.claimant
}

spec fn has_paid_off(defendant: Str, shares: [Debt], date: Date) -> Bool {
  every debt in shares { debt.terms.debtor != defendant or is_paid_off_by(debt, date) }
}

spec fn is_paid_off_by(debt: Debt, date: Date) -> Bool {
  is_paid_off(debt) and every credit in debt.credits { credit.date <= date }
}

// Whether something is due on a selected debt.
spec fn has_due(debts: [Debt], context: Context, selection: Selection) -> Bool {
  any debt in debts {
    is_selected(debt.terms, context, selection) and not is_paid_off(debt)
  }
}

// What it would take to pay off the selected debts on that date.
spec fn total_payoff(debts: [Debt], context: Context, selection: Selection, date: Date) -> Int {
  debts.sum(debt => if is_selected(debt.terms, context, selection) {
    payoff(debt, date)
  } else {
    0
  })
}

// Whether nothing is due on that date on any of those parts of the debt.
spec fn is_cleared(debt: Debt, parts: [Part], date: Date) -> Bool {
  every part in parts { debt.as_of == date and debt.due(part) == 0 }
}
