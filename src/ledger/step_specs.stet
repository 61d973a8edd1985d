// What one step may do to the whole ledger, whether it applies money or lets time pass, and then
// the lemmas for that. None of this is compiled.
part of ledger

// Whether the only change is that interest has run, or liable parties have paid.
spec fn is_later(after: [Debt], before: [Debt], context: Context) -> Bool {
  after.size == before.size and every at, debt in after {
    debt.terms == before[at].terms
      and debt.schedule == before[at].schedule
      and top_ups_of(debt) == top_ups_of(before[at])
      and (not is_paid_off(before[at]) or is_paid_off(debt) and debt.credits == before[at].credits)
      and (is_fairly_paid(debt, context.case, context.ruling)
        or not is_fairly_paid(before[at], context.case, context.ruling))
  }
}

// Whether the shares have only earned or been fairly paid, and each rule about the repayments that
// held before still does.
spec fn stays_sound(after: Ledger, before: Ledger, context: Context) -> Bool {
  is_later(after.shares, before.shares, context)
    and (are_repayments(after.repayments, context)
      or not are_repayments(before.repayments, context))
    and (has_grounds_for_repayments(after, context.case, context.ruling)
      or not has_grounds_for_repayments(before, context.case, context.ruling))
    and (has_one_cover_a_day(after.repayments) or not has_one_cover_a_day(before.repayments))
}

// Whether the ledger went from `before` to `after` by payments on that day that keep the rules.
spec fn has_only_paid(after: Ledger, before: Ledger, context: Context, paid_on: Date) -> Bool {
  stays_sound(after, before, context)
    and keeps_the_past(after.shares, before.shares, paid_on)
    and keeps_the_past(after.repayments, before.repayments, paid_on)
}

// Whether the ledger went from `before` to `after` by applying that many cents of a payment.
spec fn has_applied(
  after: Ledger,
  before: Ledger,
  context: Context,
  paid_on: Date,
  from: Str,
  to: Str,
  cents: Int,
) -> Bool {
  has_only_paid(after, before, context, paid_on)
    and has_cost(after, before, paid_on, party => cost_to(party, from, to, cents))
}

// Whether the ledger went from `before` to `after` with no payment. For a cost of 0, any day will
// do.
spec fn has_moved_no_cash(after: Ledger, before: Ledger, context: Context) -> Bool {
  stays_sound(after, before, context) and has_cost(after, before, first_date, _ => 0)
}

proof fn earning_moves_no_cash(after: Ledger, before: Ledger, context: Context) {
  require after.shares == before.shares
  require have_only_earned(after.repayments, before.repayments, context.case)

  claim has_moved_no_cash(after, before, context)

  prove every party: Text { cash_of(after, party) == cash_of(before, party) }
  prove every party: Text, date: Date {
    cash_dated(after.repayments, party, date) == cash_dated(before.repayments, party, date)
  }
}

proof fn adding_moves_no_cash(after: Ledger, before: Ledger, context: Context) {
  require have_only_added(after.shares, before.shares)
  require have_only_added(after.repayments, before.repayments)

  claim has_moved_no_cash(after, before, context)

  prove is_later(after.shares, before.shares, context)
  prove every party: Text { cash_of(after, party) == cash_of(before, party) }
  prove every party: Text, date: Date {
    cash_dated(after.shares, party, date) == cash_dated(before.shares, party, date)
      and cash_dated(after.repayments, party, date) == cash_dated(before.repayments, party, date)
  }
}
