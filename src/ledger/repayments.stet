// Records what's owed back: refunds, reimbursements, and what the claimant returned needlessly.
part of ledger

// Repays what the payer owes the payee, who then owes the rest back, on that basis. That's a new
// debt, unless `add_to` is the position of one to enlarge. A caller that knows that the payer owes
// the payee nothing can say so, to save a search.
fn transfer(
  edit repayments: List<Debt>,
  context: Context,
  funds: Funds,
  basis: Basis,
  add_to: Int? = none,
  may_owe_payee: Bool = true,
) {
  proved require is_between_parties(funds.from, funds.to, context.case)
  proved require if basis is :cover {
    finds_cover(add_to, repayments, funds, funds.to)
  } else {
    basis is :overpayment and add_to is none
  }

  claim has_transferred(repayments, old repayments, context, funds, basis)

  if funds.amount == 0 { return }

  var excess = funds.amount
  if may_owe_payee {
    own = own_debts(funds.from, funds.to)
    excess -= pay_down(edit repayments, context, own, funds.date, funds.amount)
  }

  if excess == 0 { return }

  if add_to is some(at) {
    repayments[at].enlarge(excess)
  } else {
    repayments.push(repayment_of(context, funds.of(excess), basis))
  }
}

// Returns a debt for the payee to pay the funds back.
fn repayment_of(context: Context, funds: Funds, basis: Basis) -> Debt {
  terms = Terms {
    debtor: funds.to,
    creditor: funds.from,
    basis,
    amount: funds.amount,
    interest_from: funds.date,
  }

  Debt(terms, schedule_for(context, terms), funds.date)
}

fn schedule_for(context: Context, repayment: Terms) -> Frozen<Schedule> {
  if repayment.debtor == context.case.claimant { return context.refund_schedule }

  // If the claimant returned too much, that money had been paid, so its interest has stopped.
  earns_interest =
    repayment.creditor != context.case.claimant and context.case.rules.reimbursements_earn_interest
  if earns_interest { context.schedule } else { Frozen.of(Schedule([])) }
}
