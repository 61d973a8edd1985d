// The rules that `recompute` is proved to keep, and then the lemmas for the first. None of this is
// compiled.
part of outcome

// What the claimant has had from anyone, plus what it's still owed, less what it must return, is no
// more than the award and its interest.
pub spec fn keeps_within_award(outcome: Outcome, case: Case, ruling: Ruling) -> Bool {
  had = case.settlements.sum(settlement => settlement.amount.units)
    - paid_out(case.payments, case.claimant)
  award = outcome.award.categories.sum(
    category => category.damages.amount.units - category.claimant_share.units
  )
  interest = outcome.ledger.shares.sum(debt => debt.interest.units)
  is_award_of(outcome.award, case, ruling)
    and outcome.net_award.units == award
    and outcome.interest.units == interest
    and outcome.still_owed >= 0
    and had + outcome.still_owed.units - outcome.must_return.units <= award + interest
}

// The debts are the award's shares, category by category. Otherwise principal could move to a
// category whose interest starts earlier, and the claimant would get more interest than was
// awarded.
pub spec fn owes_the_awarded_shares(outcome: Outcome) -> Bool {
  principal_of(outcome.ledger.shares) == judgment_in(outcome.award.categories)
    and every debt in outcome.ledger.shares { is_share_in(debt.terms, outcome.award) }
}

// A defendant's money goes only to shares that it's liable for. If that's just its own, then it
// has one share of a category at most, which is within its fault's part of the damages, and the
// claimant can collect nothing else from it.
pub spec fn charges_only_the_liable(outcome: Outcome, case: Case, ruling: Ruling) -> Bool {
  (every debt in outcome.ledger.shares {
    is_awarded(debt.terms, case, ruling) and is_fairly_paid(debt, case, ruling)
  })
    and has_no_repeats(outcome.ledger.shares)
    and every position in outcome.positions {
      position.collectible == position.owes
        or not is_only_severally_liable(case, ruling, position.defendant)
    }
}

pub spec fn is_only_severally_liable(case: Case, ruling: Ruling, defendant: Str) -> Bool {
  every damages in ruling.damages {
    not meets_joint_rule(case.rules, damages.category, ruling.fault_of(defendant))
  }
}

// The debts are as of that date, and show each party to have paid just what it did.
pub spec fn accounts_for_every_cent(outcome: Outcome, case: Case, as_of: Date) -> Bool {
  (every debt in outcome.ledger.shares + outcome.ledger.repayments { debt.as_of == as_of })
    and every party: Text {
      cash_of(outcome.ledger, party) == paid_out(case.payments, party)
    }
}

// Prejudgment interest is what the shares had earned by the entry, or by the statement if that's
// earlier. Post-judgment interest is the rest.
pub spec fn divides_interest_at_entry(
  outcome: Outcome,
  case: Case,
  ruling: Ruling,
  as_of: Date,
) -> Bool {
  outcome.prejudgment_interest.units + outcome.post_judgment_interest.units
      == outcome.interest.units
    and if ruling.entry is some(entry) and entry.date < as_of {
      outcome.prejudgment_interest.units
        == outcome.ledger.shares.sum(debt => earned_by(debt, rates_under(case, ruling), entry.date))
    } else {
      outcome.post_judgment_interest == 0
    }
}

spec fn unpaid(debt: Debt) -> Int {
  debt.terms.amount.units
    + debt.interest.units
    - debt.principal_paid.units
    - debt.interest_paid.units
}

// What the party has had on these debts and is still owed, less what it owes.
spec fn gain_from(debts: [Debt], party: Str) -> Int {
  owed_to(debts, party) - owed_by(debts, party) - cash_in(debts, party)
}

spec fn owed_to(debts: [Debt], party: Str) -> Int {
  debts.sum(debt => if debt.terms.creditor == party { unpaid(debt) } else { 0 })
}

spec fn owed_by(debts: [Debt], party: Str) -> Int {
  debts.sum(debt => if debt.terms.debtor == party { unpaid(debt) } else { 0 })
}

proof fn repayments_add_nothing(repayments: [Debt], case: Case) {
  require every debt in repayments { is_repayment(debt, case) }

  claim gain_from(repayments, case.claimant) <= 0
}

proof fn interest_is_simple_until_entry(ledger: Ledger, case: Case, ruling: Ruling, as_of: Date) {
  require has_added_interest(ledger, case, ruling, as_of)
  require every debt in ledger.shares { follows_rates(debt.schedule, rates_under(case, ruling)) }

  claim if ruling.entry is some(entry) {
    ledger.shares.sum(debt => simple_interest_by(debt, entry.date))
      == ledger.shares.sum(debt => earned_by(debt, rates_under(case, ruling), entry.date))
  }

  entry = ruling.entry else return
  prove every each in ledger.shares {
    simple_interest_by(each, entry.date) == earned_by(each, rates_under(case, ruling), entry.date)
  } by {
    prove every addition in each.additions { is_addition_day(case, ruling, addition.date) }
    prove every addition in each.additions { addition.date >= entry.date }
    debt.simple_interest_is_daily(each, rates_under(case, ruling), entry.date)
  }
}
