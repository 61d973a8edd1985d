// Adds unpaid interest to principal, and refuses a case that adds too much.
part of ledger

// Adds every debt's unpaid interest to its principal.
fn Ledger.add_interest(edit self, context: Context, today: Date) {
  proved require is_addition_day(context.case, context.ruling, today)
  proved require is_topped_up(self, context.case, context.ruling, today)
  proved require has_added_before(self, context.case, context.ruling, today.day_number())
  proved require has_schedules(self, context)
    and is_no_later_than(self, today)
    and is_earlier_than(self, today)

  claim is_brought_up_to(self, context, today) and has_moved_no_cash(self, old self, context)

  advance_all(edit @shares, context, today)
  advance_all(edit @repayments, context, today)
  proof paying_keeps_top_ups(self, old self, context.case, context.ruling, today)
  proof paying_keeps_additions(
    self,
    old self,
    context.case,
    context.ruling,
    today,
    today.day_number(),
  )
  prove has_moved_no_cash(self, old self, context)
  spec before = self
  add_interest_to_all(edit @shares)
  add_interest_to_all(edit @repayments)
  proof adding_moves_no_cash(self, before, context)
  proof adding_keeps_top_ups(self, before, context.case, context.ruling, today)
  proof adding_keeps_additions(self, before, context.case, context.ruling, today)
  proof schedules_give_the_rates(self, context, today)
  proof today_is_added(self, context.case, context.ruling, today)
}

fn add_interest_to_all(edit debts: List<Debt>) {
  claim have_only_added(debts, old debts) and every debt in debts { unpaid_interest(debt) == 0 }

  for edit debt in debts { debt.add_interest() }
}

// This is checked after each day's additions, or interest on them could overflow.
fn Ledger.limit_added_interest(self, context: Context, today: Date) {
  added = @shares.sum(debt => debt.interest_added) + @repayments.sum(debt => debt.interest_added)
  if added > money.max_amount { fail Problem.too_much_interest_added(context.stage, today) }
}
