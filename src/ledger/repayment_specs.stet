// What a repayment is, when one may arise, and what recording one does. None of this is compiled.
part of ledger

// Whether the debt is between the parties, isn't a share, and can't add to what the claimant keeps.
pub spec fn is_repayment(debt: Debt, case: Case) -> Bool {
  debt.terms.basis is not :share(_)
    and is_between_parties(debt.terms.debtor, debt.terms.creditor, case)
    and (debt.terms.creditor != case.claimant
      or rates.is_interest_free(debt.schedule) and top_ups_of(debt) == 0)
}

spec fn is_refund(repayment: Debt, case: Case) -> Bool { repayment.terms.debtor == case.claimant }

spec fn are_repayments(debts: [Debt], context: Context) -> Bool {
  every debt in debts {
    is_repayment(debt, context.case)
      and if is_refund(debt, context.case) {
        debt.schedule == context.refund_schedule
      } else if is_earning_reimbursement(debt.terms, context.case) {
        debt.schedule == context.schedule
      } else {
        rates.is_interest_free(debt.schedule)
      }
  }
}

pub spec fn has_grounds_for_repayments(ledger: Ledger, case: Case, ruling: Ruling) -> Bool {
  every debt in ledger.repayments { has_grounds(debt.terms, ledger.shares, case, ruling) }
}

spec fn has_grounds(repayment: Terms, shares: [Debt], case: Case, ruling: Ruling) -> Bool {
  payer = repayment.creditor
  if repayment.debtor == case.claimant {
    // Otherwise a share that the payer is liable for would go on earning interest after it had
    // paid.
    has_paid_off(payer, shares, repayment.interest_from)
      and has_covered_all(payer, shares, repayment.interest_from, case, ruling)
  } else if repayment.basis is :cover {
    // Otherwise the payer's money would have gone to a share that it isn't liable for.
    any debt in shares {
      debt.terms.debtor == repayment.debtor
        and debt.terms.basis is :share(category)
        and meets_joint_rule(case.rules, category, ruling.fault_of(payer))
    }
  } else {
    any payment in case.payments {
      payment.from == payer
        and payment.to == repayment.debtor
        and payment.date == repayment.interest_from
    }
  }
}

// Whether the debts show the funds to have been paid, and any new one has that basis.
spec fn has_transferred(
  after: [Debt],
  before: [Debt],
  context: Context,
  funds: Funds,
  basis: Basis,
) -> Bool {
  (are_repayments(after, context) or not are_repayments(before, context))
    and (has_one_cover_a_day(after) or not has_one_cover_a_day(before))
    and adds_only(after, before, funds, basis)
    and has_moved(after, before, funds.date, funds.from, funds.to, funds.amount.units)
}

// Whether the list has the same debts, and any others are owed back by the funds' payee.
spec fn adds_only(after: [Debt], before: [Debt], funds: Funds, basis: Basis) -> Bool {
  after.size >= before.size and every at, debt in after {
    if at < before.size {
      has_same_terms_before(debt.terms, before[at].terms, funds.date)
    } else {
      funds.amount > 0
        and debt.terms == Terms {
          debtor: funds.to,
          creditor: funds.from,
          basis,
          amount: debt.terms.amount,
          interest_from: funds.date,
        }
    }
  }
}
