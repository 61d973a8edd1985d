// Where everyone ends up once the amounts due are paid, and then the lemmas for that. None of this
// is compiled.
part of outcome

// The claimant ends up with just the judgment and its interest, less the interest on refunds, and
// returns only the settlement money that's above the whole award.
pub spec fn claimant_gets_the_judgment(outcome: Outcome, case: Case) -> Bool {
  settled = case.settlements.sum(settlement => settlement.amount.units)
  to_come = outcome.positions.sum(position => position.owes.units - position.refund.units)
  outcome.received.units == -paid_out(case.payments, case.claimant)
    and outcome.judgment.units == judgment_in(outcome.award.categories)
    and outcome.not_sued_share.units
      == outcome.award.categories.sum(category => category.not_sued_share.units)
    and outcome.refund_interest.units == interest_against(outcome.ledger.repayments, case.claimant)
    and outcome.received.units + to_come
      == outcome.judgment.units + outcome.interest.units - outcome.refund_interest.units
    and outcome.award.settlement_surplus.units == max(settled - outcome.net_award.units, 0)
}

// What a defendant has paid and must still pay, less what it has had and will get, is just its own
// share and that share's interest, give or take the interest on repayments.
pub spec fn each_bears_its_own(outcome: Outcome, case: Case) -> Bool {
  every position in outcome.positions {
    bears_its_own(position, outcome.reimbursements, outcome.ledger, case)
  }
}

spec fn bears_its_own(
  position: Position,
  listed: [Reimbursement],
  ledger: Ledger,
  case: Case,
) -> Bool {
  defendant = position.defendant
  to_pay = position.owes.units - position.refund.units + reimbursed_by(listed, defendant)
  paid_out(case.payments, defendant) + to_pay
    == position.share.units
      + position.interest.units
      + interest_against(ledger.repayments, defendant)
}

// What the party is told to pay other defendants, less what they're told to pay it.
spec fn reimbursed_by(listed: [Reimbursement], party: Str) -> Int {
  listed.sum(each => cost_to(party, each.from, each.to, each.amount.units))
}

// The interest on the debts that the party owes, less that on the ones that it's owed.
spec fn interest_against(debts: [Debt], party: Str) -> Int {
  debts.sum(debt => cost_to(party, debt.terms.debtor, debt.terms.creditor, debt.interest.units))
}

spec fn principal_against(debts: [Debt], party: Str) -> Int {
  debts.sum(debt => cost_to(party, debt.terms.debtor, debt.terms.creditor, debt.terms.amount.units))
}

proof fn shares_cost_their_amount(shares: [Debt], party: Str) {
  require every debt in shares { debt.terms.basis is :share(_) }

  claim -gain_from(shares, party)
    == principal_against(shares, party) + interest_against(shares, party)
}

proof fn repayments_cost_their_interest(repayments: [Debt], party: Str) {
  require every debt in repayments { debt.terms.basis is not :share(_) }

  claim -gain_from(repayments, party) == interest_against(repayments, party)
}

proof fn listed_adds_up(listed: [Reimbursement], party: Str, others: [Name]) {
  require others.all_distinct(other => other)

  claim others.sum(other => listed_for(listed, party, other) - listed_for(listed, other, party))
    == listed.sum(each => {
      (if each.from == party and is_among(each.to, others) { each.amount.units } else { 0 })
        - (if each.to == party and is_among(each.from, others) { each.amount.units } else { 0 })
    })

  if others.size > 0 { listed_adds_up(listed, party, others[..others.size - 1]) }
}

// All that a defendant owes is owed to the claimant or to a defendant, and likewise all it's owed.
proof fn owed_splits_up(debts: [Debt], defendant: Str, case: Case) {
  require has_valid_parties(case)
  require every debt in debts {
    is_between_parties(debt.terms.debtor, debt.terms.creditor, case)
  }

  claim owed_by(debts, defendant)
    == owed_on(debts, defendant, case.claimant)
      + case.defendants.sum(other => owed_on(debts, defendant, other))
  claim owed_to(debts, defendant)
    == owed_on(debts, case.claimant, defendant)
      + case.defendants.sum(other => owed_on(debts, other, defendant))

  owed_among(debts, defendant, case.defendants)
}

proof fn defendant_bears_its_own(
  position: Position,
  listed: [Reimbursement],
  ledger: Ledger,
  case: Case,
  ruling: Ruling,
) {
  require has_valid_parties(case), is_defendant(position.defendant, case)
  require every debt in ledger.shares { is_awarded(debt.terms, case, ruling) }
  require every debt in ledger.repayments { is_repayment(debt, case) }
  require cash_of(ledger, position.defendant) == paid_out(case.payments, position.defendant)
  require is_position_in(position, ledger, case, ruling),
    are_reimbursements_in(listed, ledger, case)

  claim bears_its_own(position, listed, ledger, case)

  defendant = position.defendant
  owed_splits_up(ledger.shares, defendant, case)
  owed_splits_up(ledger.repayments, defendant, case)
  listed_adds_up(listed, defendant, case.defendants)
  prove reimbursed_by(listed, defendant) == case.defendants.sum(
    other => listed_for(listed, defendant, other) - listed_for(listed, other, defendant)
  )
  prove reimbursed_by(listed, defendant) == case.defendants.sum(
    other => owed_in(ledger, defendant, other) - owed_in(ledger, other, defendant)
  )
  prove reimbursed_by(listed, defendant)
    == case.defendants.sum(other => owed_on(ledger.shares, defendant, other))
      + case.defendants.sum(other => owed_on(ledger.repayments, defendant, other))
      - case.defendants.sum(other => owed_on(ledger.shares, other, defendant))
      - case.defendants.sum(other => owed_on(ledger.repayments, other, defendant))
  shares_cost_their_amount(ledger.shares, defendant)
  repayments_cost_their_interest(ledger.repayments, defendant)
  prove position.share.units == principal_against(ledger.shares, defendant)
  prove position.interest.units == interest_against(ledger.shares, defendant)
}

proof fn claimant_gains_the_shares(ledger: Ledger, case: Case, ruling: Ruling) {
  require has_valid_parties(case)
  require every debt in ledger.shares { is_awarded(debt.terms, case, ruling) }
  require every debt in ledger.repayments { is_repayment(debt, case) }

  claim gain_from(ledger.shares, case.claimant)
    == principal_of(ledger.shares) + ledger.shares.sum(debt => debt.interest.units)
  claim gain_from(ledger.repayments, case.claimant)
    == -interest_against(ledger.repayments, case.claimant)
  claim interest_against(ledger.repayments, case.claimant)
    == ledger.repayments.sum(debt => if debt.terms.debtor == case.claimant {
      debt.interest.units
    } else {
      0
    })

  repayments_cost_their_interest(ledger.repayments, case.claimant)
}
