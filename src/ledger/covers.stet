// Pays other defendants' shares. A cover is the debt that each then has to the payer.
part of ledger

// Spreads the funds over the other defendants, in proportion to how much of their shares the payer
// is liable for. Each then owes the payer what was paid for it. Returns how much of the funds that
// took.
fn Ledger.cover_others(edit self, context: Context, funds: Funds) -> NonNegative {
  proved require is_paid_to_claimant(funds, context) and are_owed_to_claimant(@shares, context)
  proved require funds.amount == 0 or has_paid_off(funds.from, @shares, funds.date)

  claim has_applied(self, old self, context, funds.date, funds.from, funds.to, result.units)
  claim result == funds.amount
    or has_covered_all(funds.from, @shares, funds.date, context.case, context.ruling)

  if funds.amount == 0 { return 0 }

  defendants = context.case.defendants
  limits = defendants.map(debtor => owed(@shares, context, funds.toward(debtor), funds.date))

  portions = money.spread(funds.amount, limits)
  dealings = dealings_of(@repayments, funds)
  var covered: Money = 0
  for at, portion in portions {
    invariant covered.units == portions[..at].sum(part => part.units)
    invariant every index, debtor in defendants {
      total_payoff(@shares, context, funds.toward(debtor), funds.date)
        == limits[index].units - if index < at { portions[index].units } else { 0 }
    }

    invariant every index in at..defendants.size {
      finds_cover(dealings.covers.get(defendants[index]), @repayments, funds, defendants[index])
    }

    invariant has_applied(self, old self, context, funds.date, funds.from, funds.to, covered.units)

    if portion == 0 { continue }
    spec unpaid = @shares
    taken = @cover(context, funds.of(portion), defendants[at], dealings)
    proof only_the_debtor_is_paid(@shares, unpaid, context, funds, defendants[at])
    prove taken == portion
    covered += taken
  }

  prove if covered != funds.amount {
    has_covered_all(funds.from, @shares, funds.date, context.case, context.ruling)
  } by {
    nothing_is_left_to_cover(@shares, context, funds)
  }

  covered
}

// The debts of that debtor that the funds can go to.
fn Funds.toward(self, debtor: Str) -> Selection {
  Selection { payer: @from, debtor, creditor: @to }
}

// Pays the debtor's shares, so that it owes the payer that much. Returns how much that took.
fn Ledger.cover(
  edit self,
  context: Context,
  funds: Funds,
  debtor: Str,
  dealings: Dealings,
) -> NonNegative {
  proved require is_paid_to_claimant(funds, context) and is_defendant(debtor, context.case)
  proved require has_paid_off(funds.from, @shares, funds.date)
  proved require finds_cover(dealings.covers.get(debtor), @repayments, funds, debtor)

  claim has_applied(self, old self, context, funds.date, funds.from, funds.to, result.units)
  claim result.units
    == min(funds.amount.units, total_payoff(old @shares, context, funds.toward(debtor), funds.date))
  claim total_payoff(@shares, context, funds.toward(debtor), funds.date)
    == total_payoff(old @shares, context, funds.toward(debtor), funds.date) - result.units
  claim every at, debt in @shares { debt.terms.debtor == debtor or debt == (old @shares)[at] }
  claim every other: Text {
    if other != debtor and finds_cover(dealings.covers.get(other), old @repayments, funds, other) {
      finds_cover(dealings.covers.get(other), @repayments, funds, other)
    }
  }

  taken = pay_down(edit @shares, context, funds.toward(debtor), funds.date, funds.amount)
  paid = Funds { ..funds, to: debtor, amount: taken }
  owes_debtor = dealings.creditors.has(debtor)

  // A day's covers are one debt, so that their interest is rounded down once.
  todays_cover = dealings.covers.get(debtor)
  transfer(edit @repayments, context, paid, :cover, todays_cover, owes_debtor)
  proof covering_keeps_grounds(self, old self, context, funds, paid)
  taken
}

// What `cover` needs to know of one payer's repayments. It's gathered once for all the shares that
// the funds cover, since many joint defendants have too many debts to search for each.
data Dealings {
  creditors: Set<Text>,    // Those that the payer owes anything.
  covers: Map<Text, Int>,  // The position of each debtor's cover from that day.
}

fn dealings_of(repayments: [Debt], funds: Funds) -> Dealings {
  claim every debtor: Text {
    finds_cover(result.covers.get(debtor), repayments, funds, debtor)
  }

  var creditors = Set<Text>(), covers = Map<Text, Int>()
  for at, debt in repayments {
    if debt.terms.debtor == funds.from and debt.balance() > 0 { creditors.add(debt.terms.creditor) }
    if is_cover_by(debt.terms, funds.from, funds.date) { covers[debt.terms.debtor] = at }
  }

  Dealings { creditors, covers }
}

fn is_cover_by(terms: Terms, payer: Str, date: Date) -> Bool {
  terms.basis is :cover and terms.interest_from == date and terms.creditor == payer
}
