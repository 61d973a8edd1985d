// Frees the money of the defendants that had covered a payer's shares.
part of ledger

// The most that one payment may free of `owner`'s money.
data Offer { owner: Text, amount: NonNegative }

// Where other defendants have covered the payer's share, the funds take the place of their money,
// which is then applied again as theirs. Otherwise the payer could get a refund while they were
// still paying for its share. Returns how much of the funds that took.
fn Ledger.replace_covers(edit self, context: Context, funds: Funds) -> NonNegative {
  proved require is_paid_to_claimant(funds, context) and are_owed_to_claimant(@shares, context)
  proved require funds.amount == 0 or has_paid_off(funds.from, @shares, funds.date)

  claim has_applied(self, old self, context, funds.date, funds.from, funds.to, result.units)

  if funds.amount == 0 { return 0 }

  defendants = context.case.defendants
  limits = defendants.map(creditor => {
    owed(@repayments, context, own_debts(funds.from, creditor, only_covers: true), funds.date)
  })

  var offers = List<Offer>()
  for at, amount in money.spread(funds.amount, limits) {
    invariant every offer in offers { is_defendant(offer.owner, context.case) }

    if amount > 0 { offers.push(Offer { owner: defendants[at], amount }) }
  }

  // Those liable for the fewest categories go first, since their money can pay the fewest shares.
  offers.sort_by(offer => joint_category_count(context, offer.owner))
  var replaced: Money = 0
  for group in offers.chunks_by(offer => joint_category_count(context, offer.owner)) {
    invariant has_applied(self, old self, context, funds.date, funds.from, funds.to, replaced.units)

    replaced += @free_together(context, funds, group)
  }

  replaced
}

// More fault never makes a defendant liable for less, so two with the same count are jointly liable
// for the same categories. Nobody is liable for one that was struck.
fn joint_category_count(context: Context, defendant: Str) -> Int {
  fault = context.ruling.fault_of(defendant)
  context.ruling.damages.count(damages => {
    damages.amount > 0 and is_jointly_liable(context.case.rules, damages.category, fault)
  })
}

// Frees the money of defendants that are jointly liable for the same categories, up to each one's
// offer, and applies it again. Returns how much of the funds that took.
fn Ledger.free_together(edit self, context: Context, funds: Funds, offers: [Offer]) -> NonNegative {
  proved require is_paid_to_claimant(funds, context) and are_owed_to_claimant(@shares, context)
  proved require every offer in offers { is_defendant(offer.owner, context.case) }

  claim has_applied(self, old self, context, funds.date, funds.from, funds.to, result.units)

  usable = @usable_amounts(context, offers, funds.date)

  // Whatever else is freed gets refunded. So it's held back if the payer is liable for a share that
  // the owners can't pay, or that share would go on earning after the claimant had collected it.
  is_liable_for_more = @shares.any(debt => {
    not is_collectible(debt, context, offers[0].owner) and is_collectible(debt, context, funds.from)
  })

  var replaced: Money = 0, leftovers = List<Funds>()
  for at, offer in offers {
    // Until its leftover is applied, an owner looks as if it had been paid that much.
    invariant has_applied_all_but(self, old self, context, funds, replaced.units, leftovers)
    invariant every leftover in leftovers { is_freed_by(leftover, funds, context) }

    amount = if is_liable_for_more { usable[at] } else { offer.amount }
    spec before = self
    taken = @repay_cover(context, Funds { ..funds, to: offer.owner, amount })
    spec repaid = self
    freed = Funds { ..funds, from: offer.owner, amount: taken }
    @apply_freed(context, freed.of(usable[at]))
    leftover = freed.of(taken - usable[at])
    proof one_more_is_freed(
      self,
      repaid,
      before,
      old self,
      context,
      funds,
      replaced.units,
      taken.units,
      leftovers,
      leftover,
    )
    leftovers.push(leftover)
    replaced += taken
  }

  // The leftovers have no debt to pay, so they become refunds. Those arise in the order of the
  // owners' names, since an earlier refund can earn more, and the order of `defendants` mustn't
  // matter.
  leftovers.sort_by(leftover => leftover.from[..])
  for at, leftover in leftovers {
    invariant has_applied_all_but(self, old self, context, funds, replaced.units, leftovers[at..])

    @apply_freed(context, leftover)
  }

  replaced
}

// Returns how much of each offer would pay debts to the claimant. Each goes to its owner's own
// debts, and then they divide the unpaid shares in proportion to what each has left. The owners
// have to be liable for the same unpaid shares.
fn Ledger.usable_amounts(self, context: Context, offers: [Offer], date: Date) -> List<NonNegative> {
  claim result.size == offers.size

  for_own_debts = offers.map(offer => {
    own = own_debts(offer.owner, context.case.claimant)
    min(offer.amount, owed(@repayments, context, own, date))
  })

  left = List.filled_by(offers.size, at => offers[at].amount - for_own_debts[at])
  unpaid = @shares.sum(debt => {
    if is_collectible(debt, context, offers[0].owner) { debt.balance_on(date) } else { 0 }
  })

  for_shares = money.spread(unpaid, left)
  List.filled_by(offers.size, at => for_own_debts[at] + for_shares[at])
}

fn is_collectible(share: Debt, context: Context, from: Str) -> Bool {
  share.balance() > 0 and is_liable(context.case.rules, context.ruling, from, share.terms)
}

// Returns how much of the funds that took.
fn Ledger.repay_cover(edit self, context: Context, funds: Funds) -> NonNegative {
  claim has_applied(self, old self, context, funds.date, funds.from, funds.to, result.units)

  covers = own_debts(funds.from, funds.to, only_covers: true)
  pay_down(edit @repayments, context, covers, funds.date, funds.amount)
}

// Applies freed money as a payment by its owner, except that it replaces no cover in turn.
fn Ledger.apply_freed(edit self, context: Context, funds: Funds) {
  proved require is_paid_to_claimant(funds, context) and are_owed_to_claimant(@shares, context)

  claim has_applied(self, old self, context, funds.date, funds.from, funds.to, funds.amount.units)

  if funds.amount == 0 { return }

  var left = funds.of(funds.amount - @pay_own_debts(context, funds))
  left.amount -= @cover_others(context, left)
  transfer(edit @repayments, context, left, :overpayment)
}
