// What ties the ledger's shares to the ruling and its award. None of this is compiled.
part of ledger

// Whether the terms are those of a share that the ruling awards. If its debtor is liable only for
// its own share, the amount is no more than its fault's part of those damages.
pub spec fn is_awarded(terms: Terms, case: Case, ruling: Ruling) -> Bool {
  fault = ruling.fault_of(terms.debtor)
  is_defendant(terms.debtor, case)
    and terms.creditor == case.claimant
    and any damages in ruling.damages {
      terms.basis == :share(damages.category)
        and terms.interest_from == damages.interest_from
        and (meets_joint_rule(case.rules, damages.category, fault)
          or money.is_within_share(terms.amount, damages.amount, fault.units, money.whole))
    }
}

// Whether the award gives the debtor just that amount of that category.
pub spec fn is_share_in(terms: Terms, award: Award) -> Bool {
  any category in award.categories {
    terms.basis == :share(category.damages.category) and any share in category.shares {
      share.defendant == terms.debtor and share.amount == terms.amount
    }
  }
}

// Whether each defendant has at most one share of each category.
pub spec fn has_no_repeats(shares: [Debt]) -> Bool {
  shares.all_distinct(debt => (debt.terms.debtor, debt.terms.basis))
}

pub spec fn principal_of(debts: [Debt]) -> Int { debts.sum(debt => debt.terms.amount.units) }

spec fn are_owed_to_claimant(shares: [Debt], context: Context) -> Bool {
  every debt in shares {
    debt.terms.creditor == context.case.claimant and is_defendant(debt.terms.debtor, context.case)
  }
}

spec fn is_new_share(debt: Debt, context: Context, as_of: Date) -> Bool {
  debt.credits.is_empty()
    and debt.additions.is_empty()
    and debt.as_of == as_of
    and top_ups_of(debt) == 0
    and debt.schedule == context.schedule
    and is_awarded(debt.terms, context.case, context.ruling)
}
