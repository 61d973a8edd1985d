// The terms for paying other defendants' shares, and then the lemmas for that. None of this is
// compiled.
part of ledger

// Whether all that one defendant came to owe another on one day, for paying its shares, is one
// debt. Each debt's interest is rounded down, so every further one could cost the creditor a cent.
pub spec fn has_one_cover_a_day(repayments: [Debt]) -> Bool {
  opaque
  every at, one in repayments {
    every index, other in repayments {
      at == index or not are_covers_of_one_day(one.terms, other.terms)
    }
  }
}

spec fn are_covers_of_one_day(one: Terms, other: Terms) -> Bool {
  one.basis is :cover
    and other.basis is :cover
    and one.debtor == other.debtor
    and one.creditor == other.creditor
    and one.interest_from == other.interest_from
}

// Whether that's the position of the debtor's cover by the funds, or none if it has none.
spec fn finds_cover(position: Int?, repayments: [Debt], funds: Funds, debtor: Str) -> Bool {
  if position is some(at) {
    0 <= at < repayments.size
      and repayments[at].terms.debtor == debtor
      and is_cover_by(repayments[at].terms, funds.from, funds.date)
  } else {
    every debt in repayments {
      debt.terms.debtor != debtor or not is_cover_by(debt.terms, funds.from, funds.date)
    }
  }
}

// Whether all the shares that the defendant is jointly liable for are paid off.
spec fn has_covered_all(
  defendant: Str,
  shares: [Debt],
  date: Date,
  case: Case,
  ruling: Ruling,
) -> Bool {
  every debt in shares {
    if debt.terms.basis is :share(category)
        and meets_joint_rule(case.rules, category, ruling.fault_of(defendant)) {
      is_paid_off_by(debt, date)
    }
  }
}

proof fn nothing_is_left_to_cover(shares: [Debt], context: Context, funds: Funds) {
  require is_paid_to_claimant(funds, context), are_owed_to_claimant(shares, context)
  require every debtor in context.case.defendants {
    total_payoff(shares, context, funds.toward(debtor), funds.date) == 0
  }

  require every debt in shares {
    not is_selected(debt.terms, context, funds.toward(debt.terms.debtor))
      or debt.as_of <= funds.date
  }

  claim has_covered_all(funds.from, shares, funds.date, context.case, context.ruling)
}

// Paying one debtor's shares leaves as much to pay on each other's.
proof fn only_the_debtor_is_paid(
  after: [Debt],
  before: [Debt],
  context: Context,
  funds: Funds,
  debtor: Str,
) {
  require after.size == before.size and every at, debt in after {
    debt.terms == before[at].terms and (debt.terms.debtor == debtor or debt == before[at])
  }

  claim every other: Text {
    other == debtor
      or total_payoff(after, context, funds.toward(other), funds.date)
        == total_payoff(before, context, funds.toward(other), funds.date)
  }
}

// Something was due on a share that isn't the payer's own, so the payer is jointly liable for it.
proof fn covering_keeps_grounds(
  after: Ledger,
  before: Ledger,
  context: Context,
  funds: Funds,
  paid: Funds,
) {
  require paid.from == funds.from, paid.to != context.case.claimant
  require has_paid_off(funds.from, before.shares, funds.date)
  require paid.amount == 0 or has_due(before.shares, context, funds.toward(paid.to))
  require is_later(after.shares, before.shares, context)
  require adds_only(after.repayments, before.repayments, paid, :cover)

  claim if has_grounds_for_repayments(before, context.case, context.ruling) {
    has_grounds_for_repayments(after, context.case, context.ruling)
  }
}
