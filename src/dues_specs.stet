// What ties the amounts that people are told to pay to the debts and the totals, and then the
// lemmas for that. None of this is compiled.
part of outcome

// Each amount due is just what's unpaid on the debts from that payer to that payee.
pub spec fn dues_match_the_debts(outcome: Outcome, case: Case, ruling: Ruling) -> Bool {
  outcome.positions.size == case.defendants.size
    and (every at, position in outcome.positions {
      position.defendant == case.defendants[at]
        and is_position_in(position, outcome.ledger, case, ruling)
    })
    and are_reimbursements_in(outcome.reimbursements, outcome.ledger, case)
}

// The defendants' lines add up to the claimant's totals.
pub spec fn dues_add_up(outcome: Outcome) -> Bool {
  refunds = outcome.positions.sum(position => position.refund.units)
  outcome.still_owed.units == outcome.positions.sum(position => position.owes.units)
    and outcome.must_return.units == refunds + outcome.award.settlement_surplus.units
}

spec fn is_position_in(position: Position, ledger: Ledger, case: Case, ruling: Ruling) -> Bool {
  defendant = position.defendant
  position.owes.units == owed_in(ledger, defendant, case.claimant)
    and position.refund.units == owed_in(ledger, case.claimant, defendant)
    and position.collectible.units
      == position.owes.units + ledger.shares.sum(debt => {
        if is_joint_for(debt.terms, defendant, case, ruling) { unpaid(debt) } else { 0 }
      })
    and position.share.units == ledger.shares.sum(debt => if debt.terms.debtor == defendant {
      debt.terms.amount.units
    } else {
      0
    })
    and position.interest.units == ledger.shares.sum(debt => if debt.terms.debtor == defendant {
      debt.interest.units
    } else {
      0
    })
}

// Whether it's another defendant's share, which this one is jointly liable for.
spec fn is_joint_for(terms: Terms, defendant: Str, case: Case, ruling: Ruling) -> Bool {
  terms.debtor != defendant
    and terms.basis is :share(category)
    and meets_joint_rule(case.rules, category, ruling.fault_of(defendant))
}

spec fn are_reimbursements_in(listed: [Reimbursement], ledger: Ledger, case: Case) -> Bool {
  (every each in listed {
    is_defendant(each.from, case)
      and is_defendant(each.to, case)
      and 0 < each.amount.units == owed_in(ledger, each.from, each.to)
  })
    and every from in case.defendants {
      every to in case.defendants { listed_for(listed, from, to) == owed_in(ledger, from, to) }
    }
}

spec fn listed_for(listed: [Reimbursement], from: Str, to: Str) -> Int {
  listed.sum(each => if each.from == from and each.to == to { each.amount.units } else { 0 })
}

spec fn owed_in(ledger: Ledger, debtor: Str, creditor: Str) -> Int {
  claim result >= 0

  owed_on(ledger.shares, debtor, creditor) + owed_on(ledger.repayments, debtor, creditor)
}

spec fn owed_on(debts: [Debt], debtor: Str, creditor: Str) -> Int {
  debts.sum(debt => owed_if_between(debt, debtor, creditor))
}

spec fn owed_if_between(debt: Debt, debtor: Str, creditor: Str) -> Int {
  if debt.terms.debtor == debtor and debt.terms.creditor == creditor { unpaid(debt) } else { 0 }
}

// Whether the list is complete for the pairs of defendants before that one, and has no others.
spec fn are_listed_up_to(
  listed: [Reimbursement],
  ledger: Ledger,
  case: Case,
  row: Int,
  column: Int,
) -> Bool {
  (every each in listed {
    is_defendant(each.from, case)
      and is_defendant(each.to, case)
      and 0 < each.amount.units == owed_in(ledger, each.from, each.to)
  })
    and every i, from in case.defendants {
      every j, to in case.defendants {
        listed_for(listed, from, to)
          == if i < row or i == row and j < column { owed_in(ledger, from, to) } else { 0 }
      }
    }
}

// What each defendant owes the claimant adds up to all that the claimant is owed, and likewise for
// what it owes them.
proof fn owed_adds_up(debts: [Debt], case: Case) {
  require has_valid_parties(case)
  require every debt in debts {
    is_between_parties(debt.terms.debtor, debt.terms.creditor, case)
  }

  claim case.defendants.sum(other => owed_on(debts, other, case.claimant))
    == owed_to(debts, case.claimant)
  claim case.defendants.sum(other => owed_on(debts, case.claimant, other))
    == owed_by(debts, case.claimant)

  owed_among(debts, case.claimant, case.defendants)
}

proof fn owed_among(debts: [Debt], party: Str, others: [Name]) {
  require others.all_distinct(other => other)

  claim others.sum(other => owed_on(debts, other, party)) == debts.sum(debt => {
    if debt.terms.creditor == party and is_among(debt.terms.debtor, others) {
      unpaid(debt)
    } else {
      0
    }
  })

  claim others.sum(other => owed_on(debts, party, other)) == debts.sum(debt => {
    if debt.terms.debtor == party and is_among(debt.terms.creditor, others) {
      unpaid(debt)
    } else {
      0
    }
  })

  if others.size > 0 { owed_among(debts, party, others[..others.size - 1]) }
}

spec fn is_among(party: Str, names: [Name]) -> Bool {
  any name in names { name == party }
}

proof fn positions_add_up(positions: [Position], ledger: Ledger, case: Case, ruling: Ruling) {
  require has_valid_parties(case)
  require every debt in ledger.shares { is_awarded(debt.terms, case, ruling) }
  require every debt in ledger.repayments { is_repayment(debt, case) }
  require positions.size == case.defendants.size and every at, position in positions {
    position.owes.units == owed_in(ledger, case.defendants[at], case.claimant)
      and position.refund.units == owed_in(ledger, case.claimant, case.defendants[at])
  }

  claim positions.sum(position => position.owes.units)
    == owed_to(ledger.shares, case.claimant) + owed_to(ledger.repayments, case.claimant)
  claim positions.sum(position => position.refund.units)
    == owed_by(ledger.shares, case.claimant) + owed_by(ledger.repayments, case.claimant)

  owed_adds_up(ledger.shares, case)
  owed_adds_up(ledger.repayments, case)
  prove positions.sum(position => position.owes.units)
    == case.defendants.sum(other => owed_in(ledger, other, case.claimant))
  prove positions.sum(position => position.refund.units)
    == case.defendants.sum(other => owed_in(ledger, case.claimant, other))
}
