// Rebuilds each debt under one ruling, and applies the payments to them again, in order.
part ledger/additions, ledger/covers, ledger/freeing, ledger/payments, ledger/repayments
part ledger/shares, ledger/top_ups
part ledger/addition_specs, ledger/cash_specs, ledger/cover_specs, ledger/freeing_specs
part ledger/held_money_specs, ledger/history_specs, ledger/interest_specs, ledger/payment_specs
part ledger/repayment_specs, ledger/share_specs, ledger/step_specs, ledger/top_up_lemmas
part ledger/top_up_specs

import time { Date }
import ./award { Award, is_award_of, is_jointly_liable, judgment_in, meets_joint_rule, total_of }
import ./calendar { days_before, first_date }
import ./case {
  Case, Payment, PaymentOrder, Problem, Rules, Ruling, Stage, has_valid_parties, is_addition_day,
  is_defendant, is_party, is_valid, is_valid_ruling, rates_under, refund_percent_replaces_the_rates,
  refund_rates_under,
}
import ./debt {
  Basis, Debt, Part, Terms, credited_on, daily_interest, earned_by, has_only_added, has_only_earned,
  has_same_additions_before, has_same_history, has_same_past, has_same_terms_before, paid_or_added,
  is_paid_off, top_ups_of, payoff, principal_on, unpaid_interest, unpaid_principal, unrounded_by,
}
import ./money { Money, NonNegative }
import ./rates { Schedule, follows_rates, is_steady, rate_on, rates_between }

pub data Ledger {
  shares: List<Debt>,      // What the ruling makes each defendant owe the claimant, oldest first.
  repayments: List<Debt>,  // What's owed back because someone paid too much, oldest first.
}

// All that stays the same while the payments are applied.
type Context {
  case: read Case,
  ruling: read Ruling,
  stage: Stage,  // Which ruling that is, for a refusal to name.
  schedule: Frozen<Schedule>,
  refund_schedule: Frozen<Schedule>,  // What refunds earn in their own right.
}
  claim has_valid_parties(@case) and is_valid_ruling(@ruling, @case)
  claim follows_rates(@schedule, rates_under(@case, @ruling))
  claim follows_rates(@refund_schedule, refund_rates_under(@case, @ruling))

internal fn Ledger.new(
  case: Case,
  ruling: Ruling,
  stage: Stage,
  award: Award,
  as_of: Date,
) -> Ledger {
  proved require is_valid(case, as_of) and is_valid_ruling(ruling, case)
  proved require is_award_of(award, case, ruling)

  // No cent that was paid is lost or counted twice, for any party.
  claim if succeeds {
    every party: Text { cash_of(result, party) == paid_out(case.payments, party) }
  }

  claim if succeeds { is_credited_when_paid(result, case.payments) }
  claim if succeeds { principal_of(result.shares) == judgment_in(award.categories) }
  claim if succeeds { has_no_repeats(result.shares) }
  claim if succeeds {
    every debt in result.shares { is_share_in(debt.terms, award) }
  }

  claim if succeeds {
    every debt in result.shares {
      debt.as_of == as_of
        and is_awarded(debt.terms, case, ruling)
        and is_fairly_paid(debt, case, ruling)
    }
  }

  claim if succeeds {
    every debt in result.repayments { debt.as_of == as_of and is_repayment(debt, case) }
  }

  claim if succeeds { earns_the_rates(result, case, ruling) }
  claim if succeeds { keeps_no_interest_on_held_money(result, case, ruling, as_of) }
  claim if succeeds { has_grounds_for_repayments(result, case, ruling) }
  claim if succeeds { has_one_cover_a_day(result.repayments) }
  claim if succeeds { has_added_interest(result, case, ruling, as_of) }
  claim if succeeds {
    every debt in result.shares { follows_rates(debt.schedule, rates_under(case, ruling)) }
  }

  context = Context {
    case,
    ruling,
    stage,
    schedule: Frozen.of(Schedule(case.rates_for(ruling))),
    refund_schedule: Frozen.of(Schedule(case.refund_rates_for(ruling))),
  }

  payments = case.payments.sorted_by(payment => payment.date)

  // It opens on the calendar's first day, which no payment or entry can be before. Nothing has
  // earned interest by then, so there's none to add on that day.
  var ledger = Ledger { shares: open_shares(context, award, first_date), repayments: [] }
  var today = first_date
  spec at_first = ledger.shares
  proof nothing_is_added_at_first(ledger, case, ruling)
  for at, payment in payments {
    invariant is_later(ledger.shares, at_first, context)
      and are_repayments(ledger.repayments, context)
    invariant every party: Text { cash_of(ledger, party) == paid_out(payments[..at], party) }
    invariant is_credited_when_paid(ledger, payments[..at])

    // Refunds are topped up before each payment, while the debts still show what was unpaid.
    invariant is_topped_up(ledger, case, ruling, today) and is_no_later_than(ledger, today)

    // A day's additions come before its payments.
    invariant has_added_interest(ledger, case, ruling, today)

    ledger.pass_time(context, today, payment.date)
    today = payment.date
    spec unpaid = ledger
    ledger.post(context, payment)
    proof paying_keeps_top_ups(ledger, unpaid, case, ruling, today)
    proof paying_keeps_additions(ledger, unpaid, case, ruling, today, today.day_number() + 1)
  }

  ledger.pass_time(context, today, as_of)
  spec behind = ledger
  advance_all(edit ledger.shares, context, as_of)
  advance_all(edit ledger.repayments, context, as_of)
  proof paying_keeps_additions(ledger, behind, case, ruling, as_of, as_of.day_number() + 1)
  proof schedules_give_the_rates(ledger, context, as_of)
  proof held_money_earns_the_claimant_nothing(ledger, case, ruling, as_of)
  ledger
}

fn advance_all(edit debts: List<Debt>, context: Context, date: Date) {
  claim is_later(debts, old debts, context) and every debt in debts { debt.as_of == date }
  claim keeps_the_past(debts, old debts, date)
  claim every at, debt in debts { debt.credits == (old debts)[at].credits }
  claim every party: Text { cash_in(debts, party) == cash_in(old debts, party) }
  claim every party: Text, day: Date {
    cash_dated(debts, party, day) == cash_dated(old debts, party, day)
  }

  for edit debt in debts { debt.advance(date) }
}

// Takes the ledger from one day's payments to a later day's. It adds interest to principal on each
// day that the rules say, after `from` and up to and including `until`.
fn Ledger.pass_time(edit self, context: Context, from: Date, until: Date) {
  require from <= until
  proved require is_brought_up_to(self, context, from)

  claim if succeeds { is_brought_up_to(self, context, until) }
  claim if succeeds { has_moved_no_cash(self, old self, context) }

  var today = from
  while context.case.next_addition(context.ruling, today) is some(next) and next <= until {
    invariant today <= until and has_moved_no_cash(self, old self, context)
    invariant is_brought_up_to(self, context, today)

    spec earlier = self
    @top_up_refunds(context, today, next)
    proof earning_moves_no_cash(self, earlier, context)
    proof earning_keeps_additions(self, earlier, context.case, context.ruling, next.day_number())
    today = next
    @add_interest(context, today)
    @limit_added_interest(context, today)
  }

  spec end = until.day_number() + 1
  proof other_days_add_nothing(self, context.case, context.ruling, today, end)
  spec added = self
  @top_up_refunds(context, today, until)
  proof earning_moves_no_cash(self, added, context)
}
