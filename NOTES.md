# Notes

## Rules that must always hold
In all of these, interest that's been added to principal counts as principal.

1. The claimant never keeps more than the revised award plus interest, to the cent.
2. A defendant that's liable only for its own share is never charged another's.
3. Interest stops on any principal from the day it was paid.
4. No cent that was paid is lost or counted twice. Once everyone pays what the statement says, each
   defendant has borne just its own debts and their interest.
5. Paying what the statement says, on its date, leaves nothing owed to or by any defendant.
6. All that the claimant collects from a defendant, up to its Collectible figure, comes off what the
   claimant is still owed. None of it leads to a refund.
7. Whatever the local rules, the claimant keeps no interest on money that it already holds, beyond a
   cent of rounding for each refund.
8. A defendant that's liable only for its own share bears none of the fault of a party never sued.
9. Adding interest to principal changes nobody's balance on that day. No cent of interest is added
   twice, or after it was paid.
10. A debt's unpaid interest earns nothing until a day on which the rules add it.
11. The order of `defendants` changes no amount, except by rounding.

## Other rules
- Interest is on a 365-day year, and is simple between the days on which it's added to principal.
- Each ruling has one schedule of rates for all its debts, but for refunds under `refund_percent`.
  An entry's percent replaces `rates` from the entry date on, including any rate that starts later.
- With `refund_percent`, a refund earns that from the day it arose, under both rulings, in place of
  `rates` and any entry's percent. It never changes the judgment or a share. It's refused, even as
  0, if `refunds_earn_interest` is false.
- On a day when `refund_percent` gives the refunds, all together, less than the shares earn, they
  get the difference too. Rule 7 doesn't give way to a low `refund_percent`, even 0, and all of the
  refunds' interest counts toward it. The difference goes first to the refund that arose first, and
  takes none above that day's rate on the shares.
- On each day that the rules add interest, up to and including the statement's, every share, refund
  and reimbursement has its unpaid interest, in whole cents, added to its own principal. That comes
  before the day's payments. A debt with no whole cent of unpaid interest shows no addition.
- Added interest earns, is paid and is held as principal, and those liable for the debt are liable
  for it. In every total it's still interest. It doesn't change which debt is paid first.
- A debt's interest is rounded down once over its whole life, so fractions of a cent carry forward.
- Odd cents that were added to principal earn like any other principal. So where rounding leaves the
  shares a few cents above the refunds, the claimant keeps the interest on those cents.
- Whatever earns no interest still earns none after entry, and a category earns only from its own
  `interest_from`.
- Prejudgment interest is rounded down share by share, and post-judgment interest is the rest.
  Without entries, the library gives all interest as prejudgment interest.
- Interest counts its start date, and not the day of the payment or the statement.
- Odd cents go to the shares that rounding cut the most. A tie goes against the claimant, then the
  parties that settled, then those not sued, and then the defendant that's listed first.
- A defendant with no fault is never jointly liable. A threshold is compared with its percentage as
  the ruling gives it.
- The claimant's own fault reduces the award in proportion, and never bars it.
- Settlements are added together, and spread over the categories in proportion to what each awards.
  So one party's high settlement can make up for another's low one.
- Settlement money counts toward what the claimant keeps. So a settlement that's above the settling
  party's share is credited in full, whatever the local rules. In each category, the excess goes
  first to the part of the parties not sued, and then lowers the defendants' shares. If the
  settlements alone are above the award, the surplus is shown as money to return, on a line of its
  own.
- The parties not sued have one part of each category between them. Under `amount_paid`, what's left
  of it and the settlements' gap are divided among the jointly liable defendants as one sum.
- A name in `not_sued` is refused if it's listed twice, or is also the claimant, a defendant or a
  party that settled. A payment can't name one.
- The judgment is entered net of settlements, so the settled part of the award earns no interest.
- A settlement surplus earns no interest. To record its return, lower the settlement's amount.
- The share of a defendant that can't pay isn't reallocated. Whoever pays that share has a claim
  against that defendant alone.
- Payments are applied by date, and those of one day in the order listed.
- A payment to the claimant goes to these, in order:
  1. The payer's own shares, and then anything else that it owes the claimant.
  2. What other defendants have paid toward those shares. That frees their money, which is applied
     again as theirs on that day, by steps 1, 3 and 5. None is freed for a refund while the payer is
     liable for an unpaid share.
  3. The other shares that it's jointly liable for, in proportion to what each defendant still owes.
     Each then owes the payer that much, from that day.
  4. The rest of step 2.
  5. A refund, which the claimant owes from that day.
- When one payment frees the money of several defendants, those jointly liable for the fewest
  categories have theirs applied first. A category of 0 isn't counted, but one that's been paid is.
- Those jointly liable for the same categories go together. Each pays its own debts to the claimant.
  Then they pay the unpaid shares in proportion to what each has left, and the rest is refunded.
  Their refunds arise in the order of their names, by code point, so "D10" comes before "D2", and
  "Zeta" before "acme".
- Freed money skips step 2, so a defendant can be due a refund while it still owes a reimbursement.
- Among one party's debts, the one whose interest starts first is paid first, and on a tie the one
  that the ruling lists first. `apply_payments` runs through all their interest, or principal, first.
- A payment can't name a category, and doesn't favor those that fewer defendants are liable for. So
  the order of two payments, even on one day, can decide whether the second is refunded.
- A refund or a reimbursement is a new debt. So it earns interest on all that was paid, including
  any part that went to interest.
- All that one defendant comes to owe another on one day, for paying its shares, is one debt. Debts
  from different days stay apart, and each can lose a fraction of a cent.
- A day's debt for paying another's shares keeps the place where it first arose, and grows even if
  it was repaid earlier that day. Each refund, and each sum paid directly, stays a debt of its own.
- An overpayment stops the interest on another defendant's share only if its payer is jointly liable
  for that share under the revised ruling. Otherwise it's refunded, and the share keeps earning.
- The money that the claimant "holds" is the refunds' unpaid principal. Their unpaid interest isn't
  counted until it's added to principal.
- Where refunds earn only as the shares do, and the shares don't reach them all, the refund that
  arose first earns first, even within one day. Each refund's interest is rounded down once.
- A reimbursement earns from the day of the payment, even if the share that was paid wouldn't have
  earned until later. So a defendant can owe more interest than the claimant could have asked.
- Money that one defendant pays another is owed back as a reimbursement, even if the other passed it
  on to the claimant. So where refunds and reimbursements earn differently, either of the two can
  bear interest on money that it didn't hold.
- What two defendants owe each other is set off. A refund to one defendant is never set off against
  what another owes the claimant.
- If the claimant returns more than it had to, that's owed to it again, without interest.
- A case is refused if a payment is dated after the statement, or if, under either ruling, a debt
  that earns interest starts before both the first rate and the statement. That holds even if the
  debt was paid off at once. A refund that earns `refund_percent`, or only as the shares do, needs
  no other rate.
- An entry's percent counts as a rate for that. So `rates` may be an empty list if both entries have
  a percent.
- The limit of a trillion on added interest counts every debt's additions under one ruling, even
  those that were later paid.
