// When money may be owed back, and not go to its payer's shares. None of this is compiled.
part of ledger

pub spec fn has_grounds_for_repayments(ledger: Ledger, case: Case, ruling: Ruling) -> Bool {
  every debt in ledger.repayments { has_grounds(debt.terms, ledger.shares, case, ruling) }
}

spec fn has_grounds(repayment: Terms, shares: [Debt], case: Case, ruling: Ruling) -> Bool {
  payer = repayment.creditor
  if repayment.debtor == case.claimant {
    // Otherwise a share that the payer is liable for would go on earning interest after it had
    // paid.
    has_paid_off(payer, shares, repayment.interest_from)
      and has_covered_all(payer, shares, repayment.interest_from, case, ruling)
  } else if repayment.basis is :cover {
    // Otherwise the payer's money would have gone to a share that it isn't liable for.
    any debt in shares {
      debt.terms.debtor == repayment.debtor
        and debt.terms.basis is :share(category)
        and meets_joint_rule(case.rules, category, ruling.fault_of(payer))
    }
  } else {
    any payment in case.payments {
      payment.from == payer
        and payment.to == repayment.debtor
        and payment.date == repayment.interest_from
    }
  }
}

// Whether all that one defendant came to owe another on one day, for paying its shares, is one
// debt. Each debt's interest is rounded down, so every further one could cost the creditor a cent.
pub spec fn has_one_cover_a_day(repayments: [Debt]) -> Bool {
  opaque
  every at, one in repayments {
    every index, other in repayments {
      at == index or not are_covers_of_one_day(one.terms, other.terms)
    }
  }
}

spec fn are_covers_of_one_day(one: Terms, other: Terms) -> Bool {
  one.basis is :cover
    and other.basis is :cover
    and one.debtor == other.debtor
    and one.creditor == other.creditor
    and one.interest_from == other.interest_from
}

// Whether `covers` has the position of that debtor's cover by the funds, if it has one.
spec fn finds_cover(covers: Map<Text, Int>, repayments: [Debt], funds: Funds, debtor: Str) -> Bool {
  if covers.get(debtor) is some(at) {
    0 <= at < repayments.size
      and repayments[at].terms.debtor == debtor
      and is_cover_by(repayments[at].terms, funds.from, funds.date)
  } else {
    every debt in repayments {
      debt.terms.debtor != debtor or not is_cover_by(debt.terms, funds.from, funds.date)
    }
  }
}

spec fn has_paid_off(defendant: Str, shares: [Debt], date: Date) -> Bool {
  every debt in shares { debt.terms.debtor != defendant or is_paid_off_by(debt, date) }
}

// Whether all the shares that the defendant is jointly liable for are paid off.
spec fn has_covered_all(
  defendant: Str,
  shares: [Debt],
  date: Date,
  case: Case,
  ruling: Ruling,
) -> Bool {
  every debt in shares {
    if debt.terms.basis is :share(category)
        and meets_joint_rule(case.rules, category, ruling.fault_of(defendant)) {
      is_paid_off_by(debt, date)
    }
  }
}

spec fn is_paid_off_by(debt: Debt, date: Date) -> Bool {
  is_paid_off(debt) and every credit in debt.credits { credit.date <= date }
}

// Whether the debts show the funds to have been paid, and any new one has that basis.
spec fn has_transferred(
  after: [Debt],
  before: [Debt],
  context: Context,
  funds: Funds,
  basis: Basis,
) -> Bool {
  (are_repayments(after, context) or not are_repayments(before, context))
    and (has_one_cover_a_day(after) or not has_one_cover_a_day(before))
    and adds_only(after, before, funds, basis)
    and has_moved(after, before, funds.date, funds.from, funds.to, funds.amount.units)
}

// Whether the list has the same debts, and any others are owed back by the funds' payee.
spec fn adds_only(after: [Debt], before: [Debt], funds: Funds, basis: Basis) -> Bool {
  after.size >= before.size and every at, debt in after {
    if at < before.size {
      has_same_terms_before(debt.terms, before[at].terms, funds.date)
    } else {
      funds.amount > 0
        and debt.terms == Terms {
          debtor: funds.to,
          creditor: funds.from,
          basis,
          amount: debt.terms.amount,
          interest_from: funds.date,
        }
    }
  }
}

// Whether something is due on a debt that `pay_down` would apply the funds to.
spec fn has_due(debts: [Debt], context: Context, funds: Funds, debtor: Str, only: Basis?) -> Bool {
  any debt in debts {
    is_payable(debt.terms, context, funds, debtor, only) and not is_paid_off(debt)
  }
}

// What it would take to pay off the debts that `pay_down` would apply the funds to.
spec fn total_payoff(
  debts: [Debt],
  context: Context,
  funds: Funds,
  debtor: Str,
  only: Basis?,
) -> Int {
  debts.sum(debt => {
    if is_payable(debt.terms, context, funds, debtor, only) { payoff(debt, funds.date) } else { 0 }
  })
}

// Whether nothing is due on that date on any of those parts of the debt.
spec fn is_cleared(debt: Debt, parts: [Part], date: Date) -> Bool {
  every part in parts { debt.as_of == date and debt.due(part) == 0 }
}

proof fn nothing_is_left_to_cover(shares: [Debt], context: Context, funds: Funds) {
  require is_paid_to_claimant(funds, context), are_owed_to_claimant(shares, context)
  require every debtor in context.case.defendants {
    total_payoff(shares, context, funds, debtor, none) == 0
  }

  require every debt in shares {
    not is_payable(debt.terms, context, funds, debt.terms.debtor, none) or debt.as_of <= funds.date
  }

  claim has_covered_all(funds.from, shares, funds.date, context.case, context.ruling)
}

// What's left to pay off after `pay_down` has applied that portion of the funds.
proof fn only_the_debtor_is_paid(
  after: [Debt],
  before: [Debt],
  context: Context,
  funds: Funds,
  portion: NonNegative,
  debtor: Str,
) {
  require after.size == before.size and every at, debt in after {
    debt.terms == before[at].terms and (debt.terms.debtor == debtor or debt == before[at])
  }

  claim every other: Text {
    other == debtor
      or total_payoff(after, context, funds, other, none)
        == total_payoff(before, context, funds, other, none)
  }

  claim total_payoff(after, context, funds.of(portion), debtor, none)
    == total_payoff(after, context, funds, debtor, none)
  claim total_payoff(before, context, funds.of(portion), debtor, none)
    == total_payoff(before, context, funds, debtor, none)
}

// Something was due on a share that isn't the payer's own, so the payer is jointly liable for it.
proof fn covering_keeps_grounds(
  after: Ledger,
  before: Ledger,
  context: Context,
  funds: Funds,
  paid: Funds,
) {
  require paid.from == funds.from, paid.to != context.case.claimant
  require has_paid_off(funds.from, before.shares, funds.date)
  require paid.amount == 0 or has_due(before.shares, context, funds, paid.to, none)
  require is_later(after.shares, before.shares, context)
  require adds_only(after.repayments, before.repayments, paid, :cover)

  claim if has_grounds_for_repayments(before, context.case, context.ruling) {
    has_grounds_for_repayments(after, context.case, context.ruling)
  }
}
