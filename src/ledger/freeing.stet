// Frees the money of the defendants that had covered a payer's shares.
part of ledger

// Where other defendants have covered the payer's share, the funds take the place of their money,
// which is then applied again as theirs. Otherwise the payer could get a refund while they were
// still paying for its share. Returns how much of the funds that took.
fn Ledger.replace_covers(edit self, context: Context, funds: Funds) -> NonNegative {
  proved require is_paid_to_claimant(funds, context) and are_owed_to_claimant(@shares, context)
  proved require funds.amount == 0 or has_paid_off(funds.from, @shares, funds.date)

  claim has_applied(self, old self, context, funds.date, funds.from, funds.to, result.units)

  if funds.amount == 0 { return 0 }

  defendants = context.case.defendants
  limits = defendants.map(creditor => {
    owed(@repayments, context, own_debts(funds.from, creditor, only_covers: true), funds.date)
  })

  var offers = List<Funds>()
  for at, amount in money.spread(funds.amount, limits) {
    invariant every offer in offers { is_offer_of(offer, funds, context) }

    if amount > 0 { offers.push(Funds { ..funds, from: defendants[at], amount }) }
  }

  offers.sort_by(offer => joint_category_count(context, offer.from))
  var replaced: Money = 0
  for group in offers.chunks_by(offer => joint_category_count(context, offer.from)) {
    invariant has_applied(self, old self, context, funds.date, funds.from, funds.to, replaced.units)

    replaced += @free_together(context, funds, group)
  }

  replaced
}

// More fault never makes a defendant liable for less, so two with the same count are jointly liable
// for the same categories. Nobody is liable for one that was struck.
fn joint_category_count(context: Context, defendant: Str) -> Int {
  fault = context.ruling.fault_of(defendant)
  context.ruling.damages.count(damages => {
    damages.amount > 0 and is_jointly_liable(context.case.rules, damages.category, fault)
  })
}

// Frees up to that much of the money of defendants that are jointly liable for the same categories,
// and applies it again. Returns how much of the funds that took.
fn Ledger.free_together(edit self, context: Context, funds: Funds, offers: [Funds]) -> NonNegative {
  proved require is_paid_to_claimant(funds, context) and are_owed_to_claimant(@shares, context)
  proved require every offer in offers { is_offer_of(offer, funds, context) }

  claim has_applied(self, old self, context, funds.date, funds.from, funds.to, result.units)

  var parts = @usable_parts(context, offers)
  for at, part in parts {
    invariant has_applied_with(self, old self, context, funds, 0, parts[..at])

    @apply_freed(context, part.offer.of(part.usable))
  }

  // The rest would be refunded. While the payer is liable for an unpaid share, that would leave the
  // share earning interest after the claimant had collected it.
  is_liable_for_more = @shares.any(debt => {
    debt.balance() > 0 and is_liable(context.case.rules, context.ruling, funds.from, debt.terms)
  })

  // Refunds arise in the order of the names. Each cover is repaid only now, to show as one credit.
  parts.sort_by(part => part.offer.from[..])
  var replaced: Money = 0
  for at, part in parts {
    invariant has_applied_with(self, old self, context, funds, replaced.units, parts[at..])

    amount = if is_liable_for_more { part.usable } else { part.offer.amount }
    spec before = self
    taken = @repay_cover(context, Funds { ..funds, to: part.offer.from, amount })
    spec repaid = self
    @apply_freed(context, part.offer.of(taken - part.usable))
    proof one_more_is_freed(
      self,
      repaid,
      before,
      old self,
      context,
      funds,
      replaced.units,
      taken.units,
      parts[at..],
    )
    replaced += taken
  }

  replaced
}

// Returns how much of the funds that took.
fn Ledger.repay_cover(edit self, context: Context, funds: Funds) -> NonNegative {
  claim has_applied(self, old self, context, funds.date, funds.from, funds.to, result.units)

  covers = own_debts(funds.from, funds.to, only_covers: true)
  pay_down(edit @repayments, context, covers, funds.date, funds.amount)
}

// Money that a payment could free, and how much of that would pay debts to the claimant.
data Freed { offer: Funds, usable: NonNegative }

// Each offer goes to its owner's own debts, and then they divide the unpaid shares in proportion to
// what each has left. Their owners have to be liable for the same unpaid shares.
fn Ledger.usable_parts(self, context: Context, offers: [Funds]) -> List<Freed> {
  claim result.size == offers.size and every at, part in result { part.offer == offers[at] }

  own = offers.map(offer => {
    min(offer.amount, owed(@repayments, context, own_debts(offer.from, offer.to), offer.date))
  })

  left = List.filled_by(offers.size, at => offers[at].amount - own[at])
  first = offers[0]
  unpaid = @shares.sum(debt => {
    is_due =
      debt.balance() > 0 and is_liable(context.case.rules, context.ruling, first.from, debt.terms)
    if is_due { debt.balance_on(first.date) } else { 0 }
  })

  for_shares = money.spread(unpaid, left)
  List.filled_by(offers.size, at => Freed { offer: offers[at], usable: own[at] + for_shares[at] })
}

// Applies freed money as a payment by its owner, except that it replaces no cover in turn.
fn Ledger.apply_freed(edit self, context: Context, funds: Funds) {
  proved require is_paid_to_claimant(funds, context) and are_owed_to_claimant(@shares, context)

  claim has_applied(self, old self, context, funds.date, funds.from, funds.to, funds.amount.units)

  if funds.amount == 0 { return }

  var left = funds.of(funds.amount - @pay_own_debts(context, funds))
  left.amount -= @cover_others(context, left)
  transfer(edit @repayments, context, left)
}
