// Works out where one ruling leaves everyone.
part outcome_specs, dues_specs, balance_specs

import time { Date }
import ./award {
  Award, is_award_of, judgment_in, meets_joint_rule, owes_all_not_released, takes_off_no_more,
}
import ./case {
  Case, Name, Problem, Ruling, Stage, has_valid_parties, is_addition_day, is_defendant, is_valid,
  is_valid_ruling, rates_under,
}
import ./debt { Debt, Terms, earned_by, simple_interest_by }
import ./ledger {
  Ledger, cash_in, cash_of, cost_to, earns_the_rates, has_added_interest,
  has_grounds_for_repayments, has_no_repeats, has_one_cover_a_day, is_awarded, is_between_parties,
  is_credited_when_paid, is_fairly_paid, is_liable, is_repayment, is_share_in,
  keeps_no_interest_on_held_money, paid_out, principal_of,
}
import ./money { Money, Percent }
import ./rates { follows_rates }

// Where one ruling leaves everyone. What's owed includes interest up to the statement's date.
pub data Outcome {
  net_award: Money,  // The damages, less what the claimant's own fault takes off.
  not_sued_share: Money,  // What the claimant bears of the fault of parties not sued.
  judgment: Money,  // The total of the shares: the net award, less that and the settlement credit.
  interest: Money,  // All that the shares have earned, paid or not.
  prejudgment_interest: Money,  // The part that they had earned by the entry. With none, all of it.
  post_judgment_interest: Money,  // The rest.
  received: Money,  // What the claimant has had from the defendants, less what it has returned.
  refund_interest: Money,  // All that the defendants' refunds have earned, paid or not.
  still_owed: Money,  // To the claimant.
  must_return: Money,  // By the claimant: the defendants' refunds, and any settlement surplus.
  positions: List<Position>,
  reimbursements: List<Reimbursement>,
  award: Award,
  ledger: Ledger,
}

// How one defendant stands with the claimant. A refund to one defendant is never set off against
// what another owes, since that would charge it the other's share.
pub data Position {
  defendant: Text,
  fault: Percent,
  share: Money,
  interest: Money,     // All that its share has earned, paid or not.
  paid: Money,         // To the claimant, less what's been returned.
  owes: Money,         // To the claimant, on its own debts.
  collectible: Money,  // That, plus the others' unpaid shares that it's jointly liable for.
  refund: Money,       // What the claimant must return to it.
}

// What one defendant owes another.
pub data Reimbursement { from: Text, to: Text, amount: Money }

pub fn outcome_of(case: Case, ruling: Ruling, stage: Stage, as_of: Date) -> Outcome {
  proved require is_valid(case, as_of) and is_valid_ruling(ruling, case)

  claim if succeeds { keeps_within_award(result, case, ruling) }
  claim if succeeds { takes_off_no_more(result.award, case, ruling) }
  claim if succeeds { owes_all_not_released(result.award, case, ruling) }
  claim if succeeds { owes_the_awarded_shares(result) }
  claim if succeeds { charges_only_the_liable(result, case, ruling) }
  claim if succeeds { accounts_for_every_cent(result, case, as_of) }
  claim if succeeds { earns_the_rates(result.ledger, case, ruling) }
  claim if succeeds {
    keeps_no_interest_on_held_money(result.ledger, case, ruling, as_of)
  }

  claim if succeeds { has_added_interest(result.ledger, case, ruling, as_of) }
  claim if succeeds { divides_interest_at_entry(result, case, ruling, as_of) }
  claim if succeeds { is_credited_when_paid(result.ledger, case.payments) }
  claim if succeeds { has_grounds_for_repayments(result.ledger, case, ruling) }
  claim if succeeds { has_one_cover_a_day(result.ledger.repayments) }
  claim if succeeds { dues_match_the_debts(result, case, ruling) }
  claim if succeeds { dues_add_up(result) }
  claim if succeeds { claimant_gets_the_judgment(result, case) }
  claim if succeeds { each_bears_its_own(result, case) }

  award = Award(case, ruling)
  ledger = Ledger(case, ruling, stage, award, as_of)
  require_rates(ledger.shares)
  require_rates(ledger.repayments)
  positions = case.defendants.map(defendant => position_of(case, ruling, ledger, defendant))
  reimbursements = reimbursements_in(case, ledger)
  interest = ledger.shares.sum(debt => debt.interest)
  prejudgment_interest = if ruling.entry is some(entry) and entry.date < as_of {
    interest_by(entry.date, ledger.shares)
  } else {
    interest
  }

  proof interest_is_simple_until_entry(ledger, case, ruling, as_of)
  prove every position in positions { bears_its_own(position, reimbursements, ledger, case) } by {
    defendant_bears_its_own(position, reimbursements, ledger, case, ruling)
  }

  proof claimant_gains_the_shares(ledger, case, ruling)
  proof positions_add_up(positions, ledger, case, ruling)
  proof repayments_add_nothing(ledger.repayments, case)
  Outcome {
    net_award: award.categories.sum(category => category.net_award()),
    not_sued_share: award.categories.sum(category => Money(category.not_sued_share)),
    judgment: ledger.shares.sum(debt => debt.terms.amount),
    interest,
    prejudgment_interest,
    post_judgment_interest: interest - prejudgment_interest,
    received: case.payments.sum(payment => -payment.cost_to(case.claimant)),
    refund_interest: ledger.repayments.sum(debt => {
      if debt.terms.debtor == case.claimant { debt.interest } else { 0 }
    }),
    still_owed: balance(ledger, terms => terms.creditor == case.claimant),
    must_return: balance(ledger, terms => terms.debtor == case.claimant) + award.settlement_surplus,
    positions,
    reimbursements,
    award,
    ledger,
  }
}

// Otherwise the days before the first rate would silently earn nothing. It takes the ledger to
// tell, since an overpayment starts a debt of its own.
fn require_rates(debts: [Debt]) {
  for debt in debts {
    start = debt.terms.interest_from
    if start < debt.as_of and debt.schedule.starts_after(start) { fail Problem.no_rate_on(start) }
  }
}

fn interest_by(date: Date, shares: [Debt]) -> Money {
  claim result.units == shares.sum(debt => simple_interest_by(debt, date))

  shares.sum(debt => debt.interest_by(date))
}

// Adds up what's unpaid on the debts that match.
fn balance(ledger: Ledger, matches: pure fn(Terms) -> Bool) -> Money {
  claim result.units
    == ledger.shares.sum(debt => if matches(debt.terms) { unpaid(debt) } else { 0 })
      + ledger.repayments.sum(debt => if matches(debt.terms) { unpaid(debt) } else { 0 })

  ledger.shares.sum(debt => if matches(debt.terms) { debt.balance() } else { 0 })
    + ledger.repayments.sum(debt => if matches(debt.terms) { debt.balance() } else { 0 })
}

fn balance_between(ledger: Ledger, debtor: Str, creditor: Str) -> Money {
  claim result.units == owed_in(ledger, debtor, creditor)

  balance(ledger, terms => terms.debtor == debtor and terms.creditor == creditor)
}

fn position_of(case: Case, ruling: Ruling, ledger: Ledger, defendant: Str) -> Position {
  proved require every debt in ledger.shares { is_awarded(debt.terms, case, ruling) }
  proved require every debt in ledger.repayments { is_repayment(debt, case) }

  claim result.defendant == defendant and is_position_in(result, ledger, case, ruling)
  claim if is_only_severally_liable(case, ruling, defendant) { result.collectible == result.owes }

  prove if is_only_severally_liable(case, ruling, defendant) {
    every debt in ledger.shares {
      is_liable(case.rules, ruling, defendant, debt.terms) == (debt.terms.debtor == defendant)
    }
  }

  prove every debt in ledger.shares {
    is_liable(case.rules, ruling, defendant, debt.terms)
      == (debt.terms.debtor == defendant or is_joint_for(debt.terms, defendant, case, ruling))
  }

  prove ledger.repayments.sum(
    debt => if debt.terms.creditor == case.claimant
        and is_liable(case.rules, ruling, defendant, debt.terms) {
      unpaid(debt)
    } else {
      0
    }
  ) == owed_on(ledger.repayments, defendant, case.claimant)
  prove ledger.shares.sum(
    debt => if debt.terms.creditor == case.claimant
        and is_liable(case.rules, ruling, defendant, debt.terms) {
      unpaid(debt)
    } else {
      0
    }
  )
    == owed_on(ledger.shares, defendant, case.claimant)
      + ledger.shares.sum(debt => if is_joint_for(debt.terms, defendant, case, ruling) {
        unpaid(debt)
      } else {
        0
      })

  own = ledger.shares.filter(debt => debt.terms.debtor == defendant)
  with_claimant = case.payments.filter(payment => {
    payment.from == case.claimant or payment.to == case.claimant
  })

  Position {
    defendant,
    fault: ruling.fault_of(defendant),
    share: own.sum(debt => debt.terms.amount),
    interest: own.sum(debt => debt.interest),
    paid: with_claimant.sum(payment => payment.cost_to(defendant)),
    owes: balance_between(ledger, defendant, case.claimant),
    collectible: balance(ledger, terms => {
      terms.creditor == case.claimant and is_liable(case.rules, ruling, defendant, terms)
    }),
    refund: balance_between(ledger, case.claimant, defendant),
  }
}

fn reimbursements_in(case: Case, ledger: Ledger) -> List<Reimbursement> {
  proved require has_valid_parties(case)

  claim are_reimbursements_in(result, ledger, case)

  var reimbursements = List<Reimbursement>()
  for row, from in case.defendants {
    own = debts_of(ledger, from)
    for column, to in case.defendants {
      invariant are_listed_up_to(reimbursements, ledger, case, row, column)

      amount = balance_between(own, from, to)
      if amount > 0 { reimbursements.push(Reimbursement { from, to, amount }) }
    }
  }

  reimbursements
}

// Many joint defendants have too many debts to search them all for each pair.
fn debts_of(ledger: Ledger, debtor: Str) -> Ledger {
  claim every creditor: Text {
    owed_in(result, debtor, creditor) == owed_in(ledger, debtor, creditor)
  }

  Ledger {
    shares: ledger.shares.filter(debt => debt.terms.debtor == debtor),
    repayments: ledger.repayments.filter(debt => debt.terms.debtor == debtor),
  }
}
