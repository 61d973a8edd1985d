// How far in time the debts have been brought, and what it means to leave their past alone, and
// then the lemmas for that. None of this is compiled.
part of ledger

// Whether all that time does to the debts has been done, up to that day's payments.
spec fn is_brought_up_to(ledger: Ledger, context: Context, today: Date) -> Bool {
  has_schedules(ledger, context)
    and is_no_later_than(ledger, today)
    and is_topped_up(ledger, context.case, context.ruling, today)
    and has_added_interest(ledger, context.case, context.ruling, today)
}

// Whether the ledger shows nothing that happened after that date.
spec fn is_no_later_than(ledger: Ledger, date: Date) -> Bool {
  (every debt in ledger.shares { debt.as_of <= date })
    and every debt in ledger.repayments { debt.as_of <= date and debt.terms.interest_from <= date }
}

spec fn is_earlier_than(ledger: Ledger, date: Date) -> Bool {
  (every debt in ledger.shares { debt.as_of < date })
    and every debt in ledger.repayments { debt.as_of < date }
}

spec fn has_no_credits_from(debts: [Debt], date: Date) -> Bool {
  every debt in debts {
    every credit in debt.credits { credit.date < date }
  }
}

// Whether nothing changed but on that date, which is when any new debts start.
spec fn keeps_the_past(after: [Debt], before: [Debt], date: Date) -> Bool {
  after.size >= before.size and every at, debt in after {
    if at < before.size {
      has_same_past(debt, before[at], date)
    } else {
      debt.terms.interest_from == date
        and debt.as_of == date
        and top_ups_of(debt) == 0
        and debt.additions.is_empty()
    }
  }
}

// Whether the lists agree on all that happened before that day's payments.
spec fn have_same_history(after: [Debt], before: [Debt], date: Date) -> Bool {
  after.size >= before.size and every at, debt in after {
    if at < before.size {
      has_same_history(debt, before[at], date)
    } else {
      debt.terms.interest_from >= date and paid_or_added(debt, date) == 0
    }
  }
}

proof fn past_is_same_history(after: [Debt], before: [Debt], today: Date, date: Date) {
  require keeps_the_past(after, before, today), date <= today

  claim have_same_history(after, before, date)

  prove every at in 0..before.size { has_same_history(after[at], before[at], date) } by {
    debt.paying_keeps_history(after[at], before[at], today, date)
  }
}

proof fn adding_is_same_history(after: [Debt], before: [Debt], today: Date, date: Date) {
  require have_only_added(after, before), date < today, every debt in before { debt.as_of == today }

  claim have_same_history(after, before, date)

  prove every at, each in after { has_same_history(each, before[at], date) } by {
    debt.adding_keeps_history(each, before[at], date)
  }
}
