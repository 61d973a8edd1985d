# Notes

## Open questions
SPEC.md is a short brief, so each of these was decided without the owner.

1. **Does settlement money count toward what the claimant "keeps"?** We take it that it does, since
   the brief says "never". So a settlement that's above the settling party's share always reduces
   what the defendants owe, even where a local rule would leave the claimant that windfall. If the
   settlements alone are above the award, the surplus is shown as money to return, on a line of its
   own. Most courts wouldn't reopen a settlement, so an attorney should look at that line.
2. **Does the settled part of the award earn interest until it's settled?** We take "earlier" to mean
   that the judgment is entered net of settlements, so that part earns none.
3. **Is interest ever compounded, or different for each defendant?** We take it to be simple, on a
   365-day year, with one schedule of rates for the whole case.
4. **What if a defendant can't pay?** The brief doesn't mention it, so its share isn't reallocated.
   Whoever pays that share has a claim against that defendant alone.
5. **Does one defendant's overpayment stop the interest on another's share?** Only if the payer is
   jointly liable for that share under the revised ruling. Otherwise the money is refunded and the
   share keeps earning, even if the payer was jointly liable when it paid.
6. **Should a payment go first to the categories that fewer defendants are liable for?** We send it
   to the oldest share, and a payment can't name a category. So if a defendant that's liable for
   everything pays off a category that a second is also liable for, the second's later excess is
   refunded, while another category is unpaid and keeps earning. Had the second paid first, even on
   the same day, both payments would have counted. The alternative changes which interest stops first.
7. **May a defendant be charged more interest because another paid its share?** We say yes: the
   reimbursement earns from the day of that payment, on all of it. If the appeal moves the share's
   interest start date to a year after it was paid, a share of 40,000 costs 44,000 at 10%, where the
   claimant could have asked only 40,000. The alternative is to limit it to what the share would earn.
8. **Who bears the fault of a party that was never sued?** It's entered as settling for 0, so under
   `fault_share` the claimant does, even where the defendants are jointly liable. The alternative is
   a separate list of such parties, whose part always falls on the jointly liable defendants.

## Rules that must always hold
1. The claimant never keeps more than the revised award plus interest, to the cent.
2. A defendant that's liable only for its own share is never charged another's.
3. Interest stops on any principal from the day it was paid.
4. No cent that was paid is lost or counted twice. Once everyone pays what the statement says, each
   defendant has borne just its own debts and their interest.
5. Paying what the statement says, on its date, leaves nothing owed to or by any defendant.
6. All that the claimant collects from a defendant, up to its Collectible figure, comes off what the
   claimant is still owed. None of it leads to a refund.

## Other rules
- Interest counts its start date, and not the day of the payment or the statement.
- Odd cents go to the shares that rounding cut the most. A tie goes against the claimant, then the
  parties that settled, and then the defendant that's listed first.
- A defendant with no fault is never jointly liable. A threshold is compared with its percentage as
  the ruling gives it.
- The claimant's own fault reduces the award in proportion, and never bars it.
- Settlements are added together, and spread over the categories in proportion to what each awards.
- A settlement surplus earns no interest. To record its return, lower the settlement's amount.
- Payments are applied by date, and those of one day in the order listed.
- A payment to the claimant goes to these, in order:
  1. The payer's own shares, and then anything else that it owes the claimant.
  2. What other defendants have paid toward those shares. That frees their money, which is applied
     again as theirs on that day, by steps 1, 3 and 5, in the order that the defendants are listed.
     None is freed for a refund while the payer is liable for an unpaid share.
  3. The other shares that it's jointly liable for, in proportion to what each defendant still owes.
     Each then owes the payer that much, from that day.
  4. The rest of step 2.
  5. A refund, which the claimant owes from that day.
- Freed money skips step 2, so a defendant can be due a refund while it still owes a reimbursement.
- Among one party's debts, the one whose interest starts first is paid first, and on a tie the one
  that the ruling lists first. `apply_payments` runs through all their interest, or principal, first.
- A refund or a reimbursement is a new debt, at the case's rates. So it earns interest on all that
  was paid, including any part that went to interest.
- What two defendants owe each other is set off. A refund to one defendant is never set off against
  what another owes the claimant.
- If the claimant returns more than it had to, that's owed to it again, without interest.
- A case is refused if a payment is dated after the statement, or if, under either ruling, a debt
  that earns interest starts before both the first rate and the statement. That holds even if the
  debt was paid off at once.
