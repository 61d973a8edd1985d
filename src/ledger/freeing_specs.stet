// Where the cash stands while money is being freed, and then the lemma for that. None of this is
// compiled.
part of ledger

// Whether it's a defendant's money that the funds could free.
spec fn is_offer_of(offer: Funds, funds: Funds, context: Context) -> Bool {
  is_paid_to_claimant(offer, context) and offer.date == funds.date
}

// The same, but the usable parts of `early` have been applied too, ahead of the funds that free
// them.
spec fn has_applied_with(
  after: Ledger,
  before: Ledger,
  context: Context,
  funds: Funds,
  cents: Int,
  early: [Freed],
) -> Bool {
  has_only_paid(after, before, context, funds.date)
    and every party: Text {
      cash_of(after, party)
        == cash_of(before, party)
          + cost_to(party, funds.from, funds.to, cents)
          + usable_cost(early, party)
    }
    and every party: Text, date: Date {
      cash_dated(after.shares, party, date) + cash_dated(after.repayments, party, date)
        == cash_dated(before.shares, party, date)
          + cash_dated(before.repayments, party, date)
          + if date == funds.date {
            cost_to(party, funds.from, funds.to, cents) + usable_cost(early, party)
          } else {
            0
          }
    }
}

spec fn usable_cost(parts: [Freed], party: Str) -> Int {
  parts.sum(part => cost_to(party, part.offer.from, part.offer.to, part.usable.units))
}

// The first of `early` has that much of its cover repaid, and then the rest of that applied.
proof fn one_more_is_freed(
  after: Ledger,
  repaid: Ledger,
  before: Ledger,
  first: Ledger,
  context: Context,
  funds: Funds,
  cents: Int,
  taken: Int,
  early: [Freed],
) {
  require early.size > 0, early[0].offer.to == funds.to
  require has_applied_with(before, first, context, funds, cents, early)
  require has_applied(repaid, before, context, funds.date, funds.from, early[0].offer.from, taken)
  require has_applied(
    after,
    repaid,
    context,
    funds.date,
    early[0].offer.from,
    funds.to,
    taken - early[0].usable.units,
  )

  claim has_applied_with(after, first, context, funds, cents + taken, early[1..])

  prove has_only_paid(repaid, first, context, funds.date)
  prove has_only_paid(after, first, context, funds.date)
}
