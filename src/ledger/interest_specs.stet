// Which rates each kind of debt earns, and then the lemma that ties its schedule to that. None of
// this is compiled.
part of ledger

// Whether every debt's interest is just what its rates give, a day at a time.
pub spec fn earns_the_rates(ledger: Ledger, case: Case, ruling: Ruling) -> Bool {
  (every debt in ledger.shares {
    debt.interest.units == daily_interest(debt, rates_under(case, ruling))
  })
    and every at, debt in ledger.repayments {
      debt.interest.units
        == if is_refund(debt, case) {
          refund_interest_by(ledger, case, ruling, at, debt.as_of)
        } else if is_earning_reimbursement(debt.terms, case) {
          daily_interest(debt, rates_under(case, ruling))
        } else {
          0
        }
    }
}

// What a refund has earned by the date, at its own rates and in top-ups, rounded down once.
spec fn refund_interest_by(
  ledger: Ledger,
  case: Case,
  ruling: Ruling,
  at: Int,
  until: Date,
) -> Int {
  debt = ledger.repayments.get(at) else return 0
  own = unrounded_by(debt, refund_rates_under(case, ruling), until)
  (own + top_ups_by(ledger, case, ruling, at, until)) / (365 * 1_000_000)
}

// This doesn't call `schedule_for`, or a slip there would change the rule along with the code.
spec fn is_earning_reimbursement(repayment: Terms, case: Case) -> Bool {
  repayment.debtor != case.claimant
    and repayment.creditor != case.claimant
    and case.rules.reimbursements_earn_interest
}

// Whether each debt has the rates that the rules give it.
spec fn has_schedules(ledger: Ledger, context: Context) -> Bool {
  are_repayments(ledger.repayments, context)
    and every debt in ledger.shares { debt.schedule == context.schedule and top_ups_of(debt) == 0 }
}

proof fn schedules_give_the_rates(ledger: Ledger, context: Context, as_of: Date) {
  require every debt in ledger.shares {
    debt.schedule == context.schedule and top_ups_of(debt) == 0
  }

  require are_repayments(ledger.repayments, context),
    is_topped_up(ledger, context.case, context.ruling, as_of)
  require every debt in ledger.repayments { debt.as_of == as_of }

  claim earns_the_rates(ledger, context.case, context.ruling)

  prove every each in ledger.shares + ledger.repayments {
    if each.schedule == context.schedule and top_ups_of(each) == 0 {
      each.interest.units == daily_interest(each, rates_under(context.case, context.ruling))
    }
  } by {
    debt.interest_is_daily(each, rates_under(context.case, context.ruling))
  }

  prove every at, each in ledger.repayments {
    if is_refund(each, context.case) {
      each.interest.units == refund_interest_by(ledger, context.case, context.ruling, at, as_of)
    }
  } by {
    debt.interest_is_daily(each, refund_rates_under(context.case, context.ruling))
    top_ups_without_a_percent(ledger, context.case, context.ruling, at, as_of)
  }
}
