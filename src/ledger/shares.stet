// Opens a debt for each share of the award.
part of ledger

fn open_shares(context: Context, award: Award, as_of: Date) -> List<Debt> {
  proved require is_award_of(award, context.case, context.ruling)

  claim principal_of(result) == judgment_in(award.categories) and has_no_repeats(result)
  claim every debt in result {
    is_new_share(debt, context, as_of) and is_share_in(debt.terms, award)
  }

  claim every party: Text { cash_in(result, party) == 0 }
  claim every party: Text, date: Date { cash_dated(result, party, date) == 0 }

  var debts = List<Debt>()
  for at, category in award.categories {
    invariant principal_of(debts) == judgment_in(award.categories[..at])
    invariant every debt in debts {
      is_new_share(debt, context, as_of) and is_share_in(debt.terms, award)
    }

    invariant has_no_repeats(debts) and every debt in debts {
      any done in 0..at {
        debt.terms.basis == :share(context.ruling.damages[done].category)
      }
    }

    for index, share in category.shares {
      invariant principal_of(debts)
        == judgment_in(award.categories[..at]) + total_of(category.shares[..index])
      invariant every debt in debts {
        is_new_share(debt, context, as_of) and is_share_in(debt.terms, award)
      }

      invariant has_no_repeats(debts) and every debt in debts {
        (any done in 0..at {
          debt.terms.basis == :share(context.ruling.damages[done].category)
        })
          or debt.terms.basis == :share(context.ruling.damages[at].category)
            and any done in 0..index { debt.terms.debtor == context.case.defendants[done] }
      }

      if share.amount == 0 { continue }
      terms = Terms {
        debtor: share.defendant,
        creditor: context.case.claimant,
        basis: :share(category.damages.category),
        amount: share.amount,
        interest_from: category.damages.interest_from,
      }

      debts.push(Debt(terms, context.schedule, as_of))
    }
  }

  debts.sort_by(debt => debt.terms.interest_from)
  debts
}
