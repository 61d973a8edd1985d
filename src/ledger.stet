// Rebuilds each debt under one ruling, and applies the payments to them again, in order.
part ledger/additions, ledger/covers, ledger/freeing, ledger/shares, ledger/top_ups
part ledger/addition_specs, ledger/cover_specs, ledger/freeing_specs, ledger/held_money_specs
part ledger/history_specs, ledger/interest_specs, ledger/ledger_specs, ledger/repayment_specs
part ledger/share_specs, ledger/top_up_lemmas, ledger/top_up_specs

import time { Date }
import ./award { Award, is_award_of, is_jointly_liable, judgment_in, meets_joint_rule, total_of }
import ./case {
  Case, Payment, PaymentOrder, Problem, Rules, Ruling, Stage, has_valid_parties, is_addition_day,
  is_defendant, is_party, is_valid, is_valid_ruling, rates_under, refund_percent_replaces_the_rates,
  refund_rates_under,
}
import ./debt {
  Basis, Debt, Part, Terms, credited_on, daily_interest, earned_by, has_only_added, has_only_earned,
  has_same_additions_before, has_same_history, has_same_past, has_same_terms_before, paid_or_added,
  is_paid_off, passed_on_to, payoff, principal_on, unpaid_interest, unpaid_principal, unrounded_by,
  unrounded_interest,
}
import ./money { Money, NonNegative }
import ./rates { Schedule, days_before, follows_rates, is_steady, rate_on, rates_between }

pub data Ledger {
  shares: List<Debt>,      // What the ruling makes each defendant owe the claimant, oldest first.
  repayments: List<Debt>,  // What's owed back because someone paid too much, oldest first.
}

// All that stays the same while the payments are applied.
type Context {
  case: read Case,
  ruling: read Ruling,
  schedule: Frozen<Schedule>,
  refund_schedule: Frozen<Schedule>,  // What refunds earn in their own right.
}
  claim has_valid_parties(@case) and is_valid_ruling(@ruling, @case)
  claim follows_rates(@schedule, rates_under(@case, @ruling))
  claim follows_rates(@refund_schedule, refund_rates_under(@case, @ruling))

// Nothing has earned interest by the calendar's first day, so there's none to add on it.
const opened = Date { year: 0, month: 1, day: 1 }

// The part of a payment that hasn't been applied yet.
data Funds { date: Date, from: Text, to: Text, amount: NonNegative }

fn Funds.of(self, amount: NonNegative) -> Funds { Funds { ..self, amount } }

internal fn Ledger.new(case: Case, ruling: Ruling, award: Award, as_of: Date) -> Ledger {
  proved require is_valid(case, as_of) and is_valid_ruling(ruling, case)
  proved require is_award_of(award, case, ruling)

  // No cent that was paid is lost or counted twice, for any party.
  claim if succeeds {
    every party: Text { cash_of(result, party) == paid_out(case.payments, party) }
  }

  claim if succeeds { is_credited_when_paid(result, case.payments) }
  claim if succeeds { principal_of(result.shares) == judgment_in(award.categories) }
  claim if succeeds { has_no_repeats(result.shares) }
  claim if succeeds {
    every debt in result.shares { is_share_in(debt.terms, award) }
  }

  claim if succeeds {
    every debt in result.shares {
      debt.as_of == as_of
        and is_awarded(debt.terms, case, ruling)
        and is_fairly_paid(debt, case, ruling)
    }
  }

  claim if succeeds {
    every debt in result.repayments { debt.as_of == as_of and is_repayment(debt, case) }
  }

  claim if succeeds { earns_the_rates(result, case, ruling) }
  claim if succeeds { keeps_no_interest_on_held_money(result, case, ruling, as_of) }
  claim if succeeds { has_grounds_for_repayments(result, case, ruling) }
  claim if succeeds { has_one_cover_a_day(result.repayments) }
  claim if succeeds { has_added_interest(result, case, ruling, as_of) }
  claim if succeeds {
    every debt in result.shares { follows_rates(debt.schedule, rates_under(case, ruling)) }
  }

  context = Context {
    case,
    ruling,
    schedule: Frozen.of(Schedule(case.rates_for(ruling))),
    refund_schedule: Frozen.of(Schedule(case.refund_rates_for(ruling))),
  }

  payments = case.payments.sorted_by(payment => payment.date)
  var ledger = Ledger { shares: open_shares(context, award, opened), repayments: [] }
  var today = opened
  spec at_first = ledger.shares
  proof nothing_is_added_at_first(ledger, case, ruling)
  for at, payment in payments {
    invariant is_later(ledger.shares, at_first, context)
      and are_repayments(ledger.repayments, context)
    invariant every party: Text { cash_of(ledger, party) == paid_out(payments[..at], party) }
    invariant is_credited_when_paid(ledger, payments[..at])

    // Interest is passed on before each payment, while the debts still show what was unpaid.
    invariant has_passed_on(ledger, case, ruling, today) and is_no_later_than(ledger, today)

    // A day's additions come before its payments.
    invariant has_added_interest(ledger, case, ruling, today)

    ledger.pass_time(context, today, payment.date)
    today = payment.date
    spec unpaid = ledger
    ledger.post(context, payment)
    proof past_stays_passed_on(ledger, unpaid, case, ruling, today)
    proof paying_keeps_additions(ledger, unpaid, case, ruling, today, today.day_number() + 1)
  }

  ledger.pass_time(context, today, as_of)
  spec behind = ledger
  advance_all(edit ledger.shares, context, as_of)
  advance_all(edit ledger.repayments, context, as_of)
  proof paying_keeps_additions(ledger, behind, case, ruling, as_of, as_of.day_number() + 1)
  proof schedules_give_the_rates(ledger, context, as_of)
  proof held_money_earns_the_claimant_nothing(ledger, case, ruling, as_of)
  ledger
}

fn advance_all(edit debts: List<Debt>, context: Context, date: Date) {
  claim is_later(debts, old debts, context) and every debt in debts { debt.as_of == date }
  claim keeps_the_past(debts, old debts, date)
  claim every at, debt in debts { debt.credits == (old debts)[at].credits }
  claim every party: Text { cash_in(debts, party) == cash_in(old debts, party) }
  claim every party: Text, day: Date {
    cash_dated(debts, party, day) == cash_dated(old debts, party, day)
  }

  for edit debt in debts { debt.advance(date) }
}

// Takes the ledger from one day's payments to a later day's. It adds interest to principal on each
// day that the rules say, after `from` and up to and including `until`.
fn Ledger.pass_time(edit self, context: Context, from: Date, until: Date) {
  require from <= until
  proved require is_brought_up_to(self, context, from)

  claim if succeeds { is_brought_up_to(self, context, until) }
  claim if succeeds { has_moved_no_cash(self, old self, context) }

  var today = from
  while context.case.next_addition(context.ruling, today) is some(next) and next <= until {
    invariant today <= until and has_moved_no_cash(self, old self, context)
    invariant is_brought_up_to(self, context, today)

    spec earlier = self
    @pass_on_interest(context, today, next)
    proof earning_moves_no_cash(self, earlier, context)
    proof earning_keeps_additions(self, earlier, context.case, context.ruling, next.day_number())
    today = next
    @add_interest(context, today)
    @limit_added_interest(context, today)
  }

  spec end = until.day_number() + 1
  proof other_days_add_nothing(self, context.case, context.ruling, today, end)
  spec added = self
  @pass_on_interest(context, today, until)
  proof earning_moves_no_cash(self, added, context)
}

// A payment never changes how an earlier one was applied, so paying what a statement says always
// closes the case.
fn Ledger.post(edit self, context: Context, payment: Payment) {
  proved require is_between_parties(payment.from, payment.to, context.case)
  proved require context.case.payments.has(payment) and are_owed_to_claimant(@shares, context)

  claim has_applied(
    self,
    old self,
    context,
    payment.date,
    payment.from,
    payment.to,
    payment.amount.units,
  )

  Payment { date, from, to, amount } = payment
  var funds = Funds { date, from, to, amount }
  if to != context.case.claimant { return transfer(edit @repayments, context, funds) }

  funds.amount -= @pay_own_debts(context, funds)
  funds.amount -= @replace_covers(context, funds)
  funds.amount -= @cover_others(context, funds)

  // If anything is left, the payer is liable for nothing more, so no cover is held back this time.
  funds.amount -= @replace_covers(context, funds)
  transfer(edit @repayments, context, funds)
}

// Returns how much of the funds that took.
fn Ledger.pay_own_debts(edit self, context: Context, funds: Funds) -> NonNegative {
  proved require is_paid_to_claimant(funds, context) and are_owed_to_claimant(@shares, context)

  claim result == funds.amount or has_paid_off(funds.from, @shares, funds.date)
  claim has_applied(self, old self, context, funds.date, funds.from, funds.to, result.units)

  taken = pay_down(edit @shares, context, funds, funds.from)
  taken + pay_down(edit @repayments, context, funds.of(funds.amount - taken), funds.from)
}

// Whether the party can be made to pay the debt.
pub fn is_liable(rules: Rules, ruling: Ruling, party: Str, terms: Terms) -> Bool {
  party == terms.debtor
    or terms.basis is :share(category)
      and is_jointly_liable(rules, category, ruling.fault_of(party))
}

// Whether the funds can go to the debt, when they're meant for what `debtor` owes their payee.
fn is_payable(terms: Terms, context: Context, funds: Funds, debtor: Str, only: Basis?) -> Bool {
  terms.debtor == debtor
    and terms.creditor == funds.to
    and (only is none or only == terms.basis)
    and is_liable(context.case.rules, context.ruling, funds.from, terms)
}

// Returns the most that `pay_down` could take.
fn owed(debts: [Debt], context: Context, funds: Funds, debtor: Str, only: Basis? = none) -> Money {
  claim result.units == total_payoff(debts, context, funds, debtor, only)
  claim every debt in debts {
    not is_payable(debt.terms, context, funds, debtor, only) or debt.as_of <= funds.date
  }

  debts.sum(debt => {
    if is_payable(debt.terms, context, funds, debtor, only) {
      debt.balance_on(funds.date)
    } else {
      0
    }
  })
}

table parts_in(order: PaymentOrder) -> [Part; 2] {
  :interest_first  => [:interest, :principal]
  :principal_first => [:principal, :interest]
}

// Applies the funds to what `debtor` owes the payee, as far as the payer is liable for that, and
// returns how much it took.
fn pay_down(
  edit debts: List<Debt>,
  context: Context,
  funds: Funds,
  debtor: Str,
  only: Basis? = none,
) -> NonNegative {
  claim result <= funds.amount and is_later(debts, old debts, context)
  claim has_moved(debts, old debts, funds.date, debtor, funds.to, result.units)

  claim total_payoff(debts, context, funds, debtor, only)
    == total_payoff(old debts, context, funds, debtor, only) - result.units
  claim result.units
    == min(funds.amount.units, total_payoff(old debts, context, funds, debtor, only))
  claim every at, debt in debts {
    if is_payable(debt.terms, context, funds, debtor, only) {
      debt.as_of == funds.date
    } else {
      debt == (old debts)[at]
    }
  }

  // It takes nothing unless something is due, and leaves nothing over until all is paid.
  claim result == 0 or has_due(old debts, context, funds, debtor, only)
  claim result == funds.amount or every debt in debts {
    not is_payable(debt.terms, context, funds, debtor, only) or is_paid_off_by(debt, funds.date)
  }

  var left = funds.amount
  parts = parts_in(context.case.rules.apply_payments)
  for round, part in parts {
    invariant left <= funds.amount and is_later(debts, old debts, context)
    invariant has_moved(debts, old debts, funds.date, debtor, funds.to, (funds.amount - left).units)
    invariant left == funds.amount or has_due(old debts, context, funds, debtor, only)
    invariant total_payoff(debts, context, funds, debtor, only)
      == total_payoff(old debts, context, funds, debtor, only) - (funds.amount - left).units
    invariant every at, debt in debts {
      if is_payable(debt.terms, context, funds, debtor, only) {
        round == 0 or debt.as_of == funds.date
      } else {
        debt == (old debts)[at]
      }
    }

    invariant left == 0 or every debt in debts {
      not is_payable(debt.terms, context, funds, debtor, only)
        or is_cleared(debt, parts[..round], funds.date)
    }

    for at, edit debt in debts {
      invariant left <= funds.amount and is_later(debts, old debts, context)
      invariant has_moved(
        debts,
        old debts,
        funds.date,
        debtor,
        funds.to,
        (funds.amount - left).units,
      )
      invariant total_payoff(debts, context, funds, debtor, only)
        == total_payoff(old debts, context, funds, debtor, only) - (funds.amount - left).units
      invariant every index, each in debts {
        if is_payable(each.terms, context, funds, debtor, only) {
          round == 0 and index >= at or each.as_of == funds.date
        } else {
          each == (old debts)[index]
        }
      }

      invariant left == 0 or every index, each in debts {
        not is_payable(each.terms, context, funds, debtor, only)
          or is_cleared(each, parts[..if index < at { round + 1 } else { round }], funds.date)
      }

      if not is_payable(debt.terms, context, funds, debtor, only) { continue }
      debt.advance(funds.date)
      left -= debt.pay(funds.from, part, left)
    }
  }

  funds.amount - left
}

// Repays what the payer owes the payee, who then owes the rest back.
fn transfer(edit repayments: List<Debt>, context: Context, funds: Funds) {
  proved require is_between_parties(funds.from, funds.to, context.case)

  claim has_transferred(repayments, old repayments, context, funds, :overpayment)

  excess = funds.amount - pay_down(edit repayments, context, funds, funds.from)
  if excess > 0 {
    repayments.push(repayment_of(context, funds.of(excess), :overpayment))
  }
}

// Returns a debt for the payee to pay the funds back.
fn repayment_of(context: Context, funds: Funds, basis: Basis) -> Debt {
  terms = Terms {
    debtor: funds.to,
    creditor: funds.from,
    basis,
    amount: funds.amount,
    interest_from: funds.date,
  }

  Debt(terms, schedule_for(context, terms), funds.date)
}

fn schedule_for(context: Context, repayment: Terms) -> Frozen<Schedule> {
  if repayment.debtor == context.case.claimant { return context.refund_schedule }

  // If the claimant returned too much, that money had been paid, so its interest has stopped.
  earns_interest =
    repayment.creditor != context.case.claimant and context.case.rules.reimbursements_earn_interest
  if earns_interest { context.schedule } else { Frozen.of(Schedule([])) }
}
