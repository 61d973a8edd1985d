// When interest is added to principal and how much, and then the lemmas for that. None of this is
// compiled.
part of ledger

// Interest is added only on the days that the rules say. On each of those up to that date, every
// debt has just so much added that all it has earned has been paid or added, once.
pub spec fn has_added_interest(ledger: Ledger, case: Case, ruling: Ruling, until: Date) -> Bool {
  has_added_before(ledger, case, ruling, until.day_number() + 1)
}

spec fn has_added_before(ledger: Ledger, case: Case, ruling: Ruling, end: Int) -> Bool {
  opaque
  adds_only_when_due(ledger.shares, case, ruling)
    and adds_only_when_due(ledger.repayments, case, ruling)
    and every date: Date {
      if date.day_number() < end and is_addition_day(case, ruling, date) {
        has_added_all(ledger, case, ruling, date)
      }
    }
}

spec fn adds_only_when_due(debts: [Debt], case: Case, ruling: Ruling) -> Bool {
  every debt in debts {
    every addition in debt.additions { is_addition_day(case, ruling, addition.date) }
  }
}

spec fn has_added_all(ledger: Ledger, case: Case, ruling: Ruling, date: Date) -> Bool {
  opaque
  (every debt in ledger.shares {
    paid_or_added(debt, date) == earned_by(debt, rates_under(case, ruling), date)
  })
    and every at, debt in ledger.repayments {
      paid_or_added(debt, date)
        == if is_refund(debt, case) {
          refund_interest_by(ledger, case, ruling, at, date)
        } else if is_earning_reimbursement(debt.terms, case) {
          earned_by(debt, rates_under(case, ruling), date)
        } else {
          0
        }
    }
}

spec fn have_only_added(after: [Debt], before: [Debt]) -> Bool {
  after.size == before.size and every at, debt in after { has_only_added(debt, before[at]) }
}

proof fn nothing_is_added_at_first(ledger: Ledger, case: Case, ruling: Ruling) {
  require ledger.repayments.is_empty()
  require every debt in ledger.shares { debt.credits.is_empty() and debt.additions.is_empty() }

  claim has_added_interest(ledger, case, ruling, first_date)
}

proof fn history_decides_additions(
  after: Ledger,
  before: Ledger,
  case: Case,
  ruling: Ruling,
  date: Date,
) {
  require has_added_all(before, case, ruling, date), after.shares.size == before.shares.size
  require have_same_history(after.shares, before.shares, date)
  require have_same_history(after.repayments, before.repayments, date)

  claim has_added_all(after, case, ruling, date)

  in_force = rates_under(case, ruling)
  prove every at, each in after.shares {
    earned_by(each, in_force, date) == earned_by(before.shares[at], in_force, date)
  }

  prove every at, each in after.repayments {
    earned_by(each, in_force, date)
      == if at < before.repayments.size {
        earned_by(before.repayments[at], in_force, date)
      } else {
        0
      }
  }

  own = refund_rates_under(case, ruling)
  prove every at, each in after.repayments {
    unrounded_by(each, own, date)
      == if at < before.repayments.size {
        unrounded_by(before.repayments[at], own, date)
      } else {
        0
      }
  }

  prove every at in 0..after.repayments.size {
    top_ups_by(after, case, ruling, at, date) == top_ups_by(before, case, ruling, at, date)
  } by {
    prove every day in days_before(date.day_number()) {
      top_up_on_day(after, case, ruling, at, day) == top_up_on_day(before, case, ruling, at, day)
    } by {
      principal_decides_top_up(after, before, case, ruling, at, day)
    }
  }
}

proof fn history_keeps_additions(
  after: Ledger,
  before: Ledger,
  case: Case,
  ruling: Ruling,
  end: Int,
) {
  require has_added_before(before, case, ruling, end), after.shares.size == before.shares.size
  require adds_only_when_due(after.shares, case, ruling)
  require adds_only_when_due(after.repayments, case, ruling)
  require every date: Date {
    if date.day_number() < end {
      have_same_history(after.shares, before.shares, date)
        and have_same_history(after.repayments, before.repayments, date)
    }
  }

  claim has_added_before(after, case, ruling, end)

  prove every date: Date {
    if date.day_number() < end and is_addition_day(case, ruling, date) {
      has_added_all(after, case, ruling, date)
    }
  } by {
    history_decides_additions(after, before, case, ruling, date)
  }
}

proof fn paying_keeps_additions(
  after: Ledger,
  before: Ledger,
  case: Case,
  ruling: Ruling,
  today: Date,
  end: Int,
) {
  require has_added_before(before, case, ruling, end), end <= today.day_number() + 1
  require after.shares.size == before.shares.size
  require keeps_the_past(after.shares, before.shares, today)
  require keeps_the_past(after.repayments, before.repayments, today)

  claim has_added_before(after, case, ruling, end)

  prove every date: Date {
    if date.day_number() < end {
      have_same_history(after.shares, before.shares, date)
        and have_same_history(after.repayments, before.repayments, date)
    }
  } by {
    past_is_same_history(after.shares, before.shares, today, date)
  }

  history_keeps_additions(after, before, case, ruling, end)
}

proof fn earning_keeps_additions(
  after: Ledger,
  before: Ledger,
  case: Case,
  ruling: Ruling,
  end: Int,
) {
  require has_added_before(before, case, ruling, end), after.shares == before.shares
  require have_only_earned(after.repayments, before.repayments, case)

  claim has_added_before(after, case, ruling, end)

  history_keeps_additions(after, before, case, ruling, end)
}

proof fn adding_keeps_additions(
  after: Ledger,
  before: Ledger,
  case: Case,
  ruling: Ruling,
  today: Date,
) {
  require has_added_before(before, case, ruling, today.day_number()),
    is_addition_day(case, ruling, today)
  require have_only_added(after.shares, before.shares)
  require have_only_added(after.repayments, before.repayments)
  require every debt in before.shares { debt.as_of == today }
  require every debt in before.repayments { debt.as_of == today }

  claim has_added_before(after, case, ruling, today.day_number())

  prove every date: Date {
    if date.day_number() < today.day_number() {
      have_same_history(after.shares, before.shares, date)
        and have_same_history(after.repayments, before.repayments, date)
    }
  } by {
    adding_is_same_history(after.shares, before.shares, today, date)
  }

  history_keeps_additions(after, before, case, ruling, today.day_number())
}

proof fn today_is_added(ledger: Ledger, case: Case, ruling: Ruling, today: Date) {
  require has_added_before(ledger, case, ruling, today.day_number()),
    earns_the_rates(ledger, case, ruling)
  require has_no_credits_from(ledger.shares, today), has_no_credits_from(ledger.repayments, today)
  require every debt in ledger.shares { debt.as_of == today and unpaid_interest(debt) == 0 }
  require every debt in ledger.repayments { debt.as_of == today and unpaid_interest(debt) == 0 }

  claim has_added_interest(ledger, case, ruling, today)

  in_force = rates_under(case, ruling)
  prove every each in ledger.shares + ledger.repayments {
    paid_or_added(each, today) == each.interest.units
      and earned_by(each, in_force, today) == daily_interest(each, in_force)
  } by {
    debt.all_is_paid_or_added(each)
    debt.interest_is_rounded_down(each, in_force)
  }

  prove has_added_all(ledger, case, ruling, today)
}

proof fn other_days_add_nothing(ledger: Ledger, case: Case, ruling: Ruling, today: Date, end: Int) {
  require has_added_interest(ledger, case, ruling, today)
  require every date: Date {
    if date > today and is_addition_day(case, ruling, date) { date.day_number() >= end }
  }

  claim has_added_before(ledger, case, ruling, end)
}
