// Where the cash stands while money is being freed, and then the lemma for that. None of this is
// compiled.
part of ledger

// Whether it's a defendant's money that the funds could have freed.
spec fn is_freed_by(freed: Funds, funds: Funds, context: Context) -> Bool {
  is_paid_to_claimant(freed, context) and freed.date == funds.date
}

// Whether that many cents of the funds have been applied, and all that they freed but `leftovers`.
spec fn has_applied_all_but(
  after: Ledger,
  before: Ledger,
  context: Context,
  funds: Funds,
  cents: Int,
  leftovers: [Funds],
) -> Bool {
  has_only_paid(after, before, context, funds.date)
    and has_cost(after, before, funds.date, party => {
      cost_to(party, funds.from, funds.to, cents) - cost_of(leftovers, party)
    })
}

spec fn cost_of(leftovers: [Funds], party: Str) -> Int {
  leftovers.sum(leftover => cost_to(party, leftover.from, leftover.to, leftover.amount.units))
}

// One more owner is repaid `taken`, and has all of that applied but `leftover`.
proof fn one_more_is_freed(
  after: Ledger,
  repaid: Ledger,
  before: Ledger,
  first: Ledger,
  context: Context,
  funds: Funds,
  cents: Int,
  taken: Int,
  earlier: [Funds],
  leftover: Funds,
) {
  require leftover.to == funds.to
  require has_applied_all_but(before, first, context, funds, cents, earlier)
  require has_applied(repaid, before, context, funds.date, funds.from, leftover.from, taken)
  require has_applied(
    after,
    repaid,
    context,
    funds.date,
    leftover.from,
    funds.to,
    taken - leftover.amount.units,
  )

  claim has_applied_all_but(after, first, context, funds, cents + taken, earlier + [leftover])

  prove has_only_paid(repaid, first, context, funds.date)
  prove has_only_paid(after, first, context, funds.date)
}
