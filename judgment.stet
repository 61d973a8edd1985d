// Recomputes a partly paid judgment after an appeal. Build a Case or read one with `read_case`, and
// pass it to `recompute`.
pub module

import json
import time { Date }
import ./src/award { owes_all_not_released, takes_off_no_more }
import ./src/case { is_valid }
import ./src/debt
import ./src/ledger {
  earns_the_rates, has_added_interest, has_grounds_for_repayments, has_one_cover_a_day,
  is_credited_when_paid, keeps_no_interest_on_held_money,
}
import ./src/money
import ./src/outcome {
  accounts_for_every_cent, charges_only_the_liable, claimant_gets_the_judgment,
  divides_interest_at_entry, dues_add_up, dues_match_the_debts, each_bears_its_own,
  keeps_within_award, outcome_of, owes_the_awarded_shares,
}
import ./src/rates

// What a caller supplies.
pub type Case = case.Case
pub type Name = case.Name
pub type Ruling = case.Ruling
pub type Entry = case.Entry
pub type Damages = case.Damages
pub type Settlement = case.Settlement
pub type Payment = case.Payment
pub type Rules = case.Rules
pub type Liability = case.Liability
pub type SettlementCredit = case.SettlementCredit
pub type PaymentOrder = case.PaymentOrder
pub type AddInterest = case.AddInterest
pub type Rate = rates.Rate
pub type Money = money.Money
pub type NonNegative = money.NonNegative
pub type Amount = money.Amount
pub type Percentage = money.Percentage
pub type Percent = money.Percent

// What it gets back.
pub type Outcome = outcome.Outcome
pub type Position = outcome.Position
pub type Reimbursement = outcome.Reimbursement
pub type Award = award.Award
pub type Category = award.Category
pub type Share = award.Share
pub type Ledger = ledger.Ledger
pub type Debt = debt.Debt
pub type Terms = debt.Terms
pub type Basis = debt.Basis
pub type Credit = debt.Credit
pub type Addition = debt.Addition
pub type Part = debt.Part
pub type Schedule = rates.Schedule
pub type Problem = case.Problem
pub type Stage = case.Stage

pub data Statement {
  as_of: Date,
  revised: Outcome,
  original: Outcome,  // Where the same payments would have left things without the appeal.
}

// Reads a case from JSON. An unknown field is an error, so a misspelled rule isn't ignored.
pub fn read_case(text: [u8]) -> Case fails json.Error { json.decode_strict<Case>(text) }

// Works out who owes what on `as_of`, counting the payments made on that day, and interest up to
// it. Fails with a Problem if the case is inconsistent.
pub fn recompute(case: Case, as_of: Date) -> Statement fails Problem {
  claim if succeeds { is_valid(case, as_of) and result.as_of == as_of }
  claim if succeeds { keeps_the_rules(result.revised, case, case.revised, as_of) }
  claim if succeeds { keeps_the_rules(result.original, case, case.original, as_of) }

  case.validate(as_of)
  Statement {
    as_of,
    revised: outcome_of(case, case.revised, :revised, as_of),
    original: outcome_of(case, case.original, :original, as_of),
  }
}

// README.md gives these in plain words.
spec fn keeps_the_rules(outcome: Outcome, case: Case, ruling: Ruling, as_of: Date) -> Bool {
  keeps_within_award(outcome, case, ruling)
    and takes_off_no_more(outcome.award, case, ruling)
    and owes_all_not_released(outcome.award, case, ruling)
    and owes_the_awarded_shares(outcome)
    and charges_only_the_liable(outcome, case, ruling)
    and accounts_for_every_cent(outcome, case, as_of)
    and earns_the_rates(outcome.ledger, case, ruling)
    and keeps_no_interest_on_held_money(outcome.ledger, case, ruling, as_of)
    and has_added_interest(outcome.ledger, case, ruling, as_of)
    and divides_interest_at_entry(outcome, case, ruling, as_of)
    and is_credited_when_paid(outcome.ledger, case.payments)
    and has_grounds_for_repayments(outcome.ledger, case, ruling)
    and has_one_cover_a_day(outcome.ledger.repayments)
    and dues_match_the_debts(outcome, case, ruling)
    and dues_add_up(outcome)
    and claimant_gets_the_judgment(outcome, case)
    and each_bears_its_own(outcome, case)
}
