// Tries each rule in NOTES.md on generated cases, using only what a caller of the library sees.
import random
import ./case { AddInterest, Case, Name, Payment }
import ./generated {
  covering_case, freeing_case, generated_case, last_day, outcome_on, interest_free_refunds_case,
  refund_percent_case,
}
import /judgment { Outcome, recompute }
import ./money { Money, Percent }
import ./samples { day, entered, payment, refund_interest_of }

fn each_kind_of_case(seed: u64) -> List<Case> {
  [
    generated_case(seed),
    covering_case(seed),
    freeing_case(seed),
    interest_free_refunds_case(seed),
    refund_percent_case(seed),
  ]
}

// Returns the case once everyone has paid what's due on the last day, in an order that the seed
// chooses.
fn paid_in_full(case: Case, seed: u64) -> Case {
  outcome = outcome_on(case)
  var payments = List<Payment>(), rng = random.new(seed)
  for each in outcome.positions {
    payments.push(payment(last_day, each.defendant, "Rivera", each.owes))
    payments.push(payment(last_day, "Rivera", each.defendant, each.refund))
  }

  for each in outcome.reimbursements {
    payments.push(payment(last_day, each.from, each.to, each.amount))
  }

  rng.shuffle(edit payments)
  Case { ..case, payments: case.payments + payments }
}

fn out_of_pocket(case: Case, party: Str) -> Money {
  case.payments.filter(each => each.from == party).sum(each => Money(each.amount))
    - case.payments.filter(each => each.to == party).sum(each => Money(each.amount))
}

test "refund_percent changes neither the judgment nor any share" (seed: u64, percent: Percent) {
  for drawn in each_kind_of_case(seed) {
    var case = copy drawn
    (case.rules.refunds_earn_interest, case.rules.refund_percent) = (true, none)
    before = recompute(case, day(last_day))
    case.rules.refund_percent = percent
    after = recompute(case, day(last_day))
    for (one, other) in [(before.original, after.original), (before.revised, after.revised)] {
      expect one.judgment == other.judgment and one.award == other.award
      expect one.positions.map(each => each.share) == other.positions.map(each => each.share)
    }
  }
}

test "the claimant ends up with no more than the award plus interest" (seed: u64) {
  case = paid_in_full(generated_case(seed), seed)
  outcome = outcome_on(case)
  settled = case.settlements.sum(each => Money(each.amount))
  kept = settled - out_of_pocket(case, "Rivera") - outcome.must_return
  expect kept <= outcome.net_award + outcome.interest
}

test "a claimant that has held the whole judgment from the start keeps no interest" (seed: u64) {
  for drawn in each_kind_of_case(seed) {
    // Any defendants pay it, liable or not, before interest starts, and none of it is returned.
    var case = copy drawn, rng = random.new(seed)
    case.payments.retain(each => each.from != "Rivera")
    weights = case.defendants.map(_ => 1 + rng.below(2) * rng.below(1000))
    for at, part in money.split(outcome_on(case).judgment, weights) {
      case.payments.insert(0, payment(0, case.defendants[at], "Rivera", part))
    }

    outcome = outcome_on(case)
    refunds = outcome.ledger.repayments.count(debt => debt.terms.debtor == "Rivera")
    expect outcome.interest - outcome.refund_interest <= Money.units(refunds)
  }
}

test "jointly liable defendants owe the whole award if the claimant released nobody" (seed: u64) {
  var case = generated_case(seed)
  for settlement in replace(edit case.settlements, []) {
    case.not_sued.push_unique(settlement.party)
  }

  case.rules.liability = :joint
  case.rules.liability_by_category.clear()
  outcome = outcome_on(case)
  is_anyone_liable = outcome.positions.any(position => position.fault > 0)
  expect outcome.judgment == if is_anyone_liable { outcome.net_award } else { 0 }
}

// Whether refunds earn less in their own right than the revised shares do, at some rate.
fn may_top_up_refunds(case: Case) -> Bool {
  percent = case.rules.refund_percent else return not case.rules.refunds_earn_interest
  case.rates_for(case.revised).any(rate => rate.percent > percent)
}

test "a severally liable defendant's bill ignores what the others pay" (seed: u64) {
  var case = generated_case(seed)
  case.rules.liability = :several
  case.rules.liability_by_category.clear()
  outcome = outcome_on(case)
  for at, position in outcome.positions {
    name = position.defendant
    payments = case.payments.filter(each => each.from == name or each.to == name)
    alone = outcome_on(Case { ..case, payments })
    var expected = copy alone.positions[at]
    if may_top_up_refunds(case) {
      // The one exception: its refunds earn more while the others leave their shares unpaid.
      gain = refund_interest_of(outcome, name) - refund_interest_of(alone, name)
      balance = expected.owes - expected.refund - gain
      expected.owes = max(balance, 0)
      expected.collectible = expected.owes
      expected.refund = max(-balance, 0)
    }

    expect position == expected
    expect position.collectible == position.owes
  }
}

test "paying what's due closes the case, and no more interest ever runs" (seed: u64) {
  for case in each_kind_of_case(seed) {
    // The original ruling's debts would stay open, and could compound past the limit.
    closed = Case { ..paid_in_full(case, seed), original: case.revised }
    later = outcome_on(closed, last_day + 5000)
    expect later.still_owed == 0 and later.reimbursements == []
    expect later.must_return == later.award.settlement_surplus
    expect later.interest == outcome_on(case).interest
  }
}

// The case with entries on the last day, which keep its rates.
fn entered_on_last_day(case: Case, rule: AddInterest) -> Case {
  var changed = entered(case, "{day(last_day)}")
  changed.rules.add_interest = rule
  changed
}

test "adding interest changes nobody's balance on that day" (seed: u64) {
  for drawn in each_kind_of_case(seed) {
    var case = copy drawn
    case.payments.retain(each => each.date < day(last_day))
    added = outcome_on(entered_on_last_day(case, each(AddInterest.at_entry, :yearly)))
    simple = outcome_on(entered_on_last_day(case, :never))
    expect Outcome { ..added, ledger: simple.ledger } == simple
    expect (added.ledger.shares + added.ledger.repayments).all(debt => debt.due(:interest) == 0)
  }
}

test "until the entry, a case has the ledger that it would have without one" (seed: u64) {
  var case = entered(generated_case(seed), "{day(last_day + 1)}")
  with_entry = outcome_on(case)
  (case.original.entry, case.revised.entry) = (none, none)
  case.rules.add_interest = :at_entry
  expect with_entry == outcome_on(case)
}

// Has the claimant collect from one defendant after another, up to what the statement allows.
fn expect_collections_to_count(case: Case, seed: i128) {
  var collected = copy case, rng = random.new(seed)
  for _ in 0..6 {
    at = rng.below(case.defendants.size)
    before = outcome_on(collected)
    most = before.positions[at].collectible
    amount = if rng.below(2) == 0 { most } else { Money.units(rng.below(most.units + 1)) }
    collected.payments.push(payment(last_day, case.defendants[at], "Rivera", amount))
    after = outcome_on(collected)
    expect after.still_owed == before.still_owed - amount
    expect after.must_return == before.must_return
  }
}

test "all that's collected from a liable defendant comes off the judgment" (seed: u64) {
  for case in each_kind_of_case(seed) { expect_collections_to_count(case, seed) }
}

test "in the end, each defendant has borne just its own share and that share's interest" (
  seed: u64,
) {
  var case = generated_case(seed)
  case.rules.refunds_earn_interest = false
  case.rules.refund_percent = none
  case.rules.reimbursements_earn_interest = false
  closed = paid_in_full(case, seed)
  outcome = outcome_on(closed)
  for each in outcome.positions {
    expect out_of_pocket(closed, each.defendant)
      == each.share + each.interest - refund_interest_of(outcome, each.defendant)
  }
}

test "no two parties owe each other at once" (seed: u64) {
  for outcome in [outcome_on(generated_case(seed)), outcome_on(covering_case(seed))] {
    expect outcome.positions.all(each => each.owes == 0 or each.refund == 0)
    for one in outcome.reimbursements {
      expect not outcome.reimbursements.any(other => other.from == one.to and other.to == one.from)
    }
  }
}

test "the order of rates, and of payments on different days, doesn't matter" (seed: u64) {
  case = generated_case(seed)
  var days =
    case.payments.sorted_by(each => each.date).chunks_by(each => each.date).map(same => copy same)
  var shuffled = copy case, rng = random.new(seed)
  rng.shuffle(edit days)
  shuffled.payments = days.flat_map(same => copy same)
  rng.shuffle(edit shuffled.rates)
  expect recompute(shuffled, day(last_day)) == recompute(case, day(last_day))
}

// The totals, and then each of those defendants' amounts.
fn amounts_in(outcome: Outcome, names: [Name]) -> List<Money> {
  var amounts: List<Money> = [
    outcome.judgment,
    outcome.interest,
    outcome.still_owed,
    outcome.must_return,
  ]
  for name in names {
    position =
      outcome.positions.first_where(each => each.defendant == name) else panic("has a position")
    amounts += [position.share, position.owes, position.collectible, position.refund]
    owed = outcome.reimbursements.filter(each => each.from == name)
    amounts += names.map(to => owed.filter(each => each.to == to).sum(each => each.amount))
  }

  amounts
}

fn expect_same_amounts(case: Case, defendants: List<Name>) {
  before = amounts_in(outcome_on(case), case.defendants)
  after = amounts_in(outcome_on(Case { ..case, defendants }), case.defendants)

  // Each category and each payment is divided among the defendants, in whole cents. By the last
  // day, interest can have tripled an odd cent.
  odd_cents = (case.revised.damages.size + case.payments.size) * defendants.size
  for at, amount in after { expect (amount - before[at]).units.abs() <= 3 * odd_cents }
}

test "the order of defendants changes no amount, except by rounding" (seed: u64) {
  for case in each_kind_of_case(seed) {
    var defendants = copy case.defendants, rng = random.new(seed)
    rng.shuffle(edit defendants)
    expect_same_amounts(case, defendants)
  }
}

test "that holds where two defendants tie for odd cents that earn 100%" {
  case = generated_case(15_089)
  expect_same_amounts(case, case.defendants.reversed())
}
