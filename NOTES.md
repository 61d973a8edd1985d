# Notes

These are the rules that must always hold, and then those that neither [SPEC.md](SPEC.md) nor
[README.md](README.md) gives. README.md explains the terms.

## Rules that must always hold
In all of these, interest that's been added to principal counts as principal.

1. The claimant never keeps more than the revised award plus interest, to the cent.
2. A defendant that's liable only for its own share is never charged another's.
3. Interest stops on any principal from the day it was paid.
4. No cent that was paid is lost or counted twice. Once everyone pays what the statement says, each
   defendant has borne just its own debts and their interest.
5. Paying what the statement says, on its date, leaves nothing owed to or by any defendant.
6. All that the claimant collects from a defendant, up to its Collectible figure, comes off what the
   claimant is still owed. None of it leads to a refund.
7. Whatever the local rules, the claimant keeps no interest on money that it already holds, beyond a
   cent of rounding for each refund.
8. A defendant that's liable only for its own share bears none of the fault of a party never sued.
9. Adding interest to principal changes nobody's balance on that day. No cent of interest is added
   twice, or after it was paid.
10. A debt's unpaid interest earns nothing until a day on which the rules add it.
11. The order of `defendants` changes no amount, except by rounding.

## Fault and liability
- The claimant's own fault reduces the award in proportion, and never bars it.
- A defendant with no fault is never jointly liable. A threshold is compared with its percentage as
  the ruling gives it.
- The share of a defendant that can't pay isn't reallocated. Whoever pays that share has a claim
  against that defendant alone.

## Settlements and parties not sued
- Settlements are added together, and spread over the categories in proportion to what each awards.
  So one party's high settlement can make up for another's low one.
- Settlement money that's above the settling parties' share is credited in full, whatever the local
  rules. In each category, the excess goes first to the part of the parties not sued, and then
  lowers the defendants' shares.
- If the settlements alone are above the award, the surplus is shown as money to return, on a line
  of its own. To record its return, lower the settlement's amount.
- The parties not sued have one part of each category between them. Under `amount_paid`, what's left
  of it and the settlements' gap are divided among the jointly liable defendants as one sum.

## Applying payments
- Payments are applied by date, and those of one day in the order listed.
- A payment to the claimant goes to these, in order:
  1. The payer's own shares, and then anything else that it owes the claimant.
  2. What other defendants have paid toward those shares. That frees their money, as below. None is
     freed for a refund while the payer is liable for an unpaid share.
  3. The other shares that it's jointly liable for under that ruling, in proportion to what each
     defendant still owes. Each then owes the payer that much, from that day.
  4. The rest of step 2.
  5. A refund, which the claimant owes from that day. Any share that the payer isn't liable for
     keeps earning.
- Among one party's debts, the one whose interest starts first is paid first, and on a tie the one
  that the ruling lists first. `apply_payments` runs through all their interest, or principal, first.
- A payment can't name a category, and doesn't favor those that fewer defendants are liable for. So
  the order of two payments, even on one day, can decide whether the second is refunded.

## Freed money
- Freed money is applied again as its owner's on that day, by steps 1, 3 and 5. It skips step 2, so
  a defendant can be due a refund while it still owes a reimbursement.
- When one payment frees the money of several defendants, those jointly liable for the fewest
  categories have theirs applied first. A struck category, which is listed as 0, isn't counted, but
  one that's been paid is.
- Those jointly liable for the same categories go together. Each pays its own debts to the claimant.
  Then they pay the unpaid shares in proportion to what each has left, and the rest is refunded.
  Their refunds arise in the order of their names, by code point, so "D10" comes before "D2", and
  "Zeta" before "acme".

## Refunds and reimbursements
- A refund or a reimbursement is a new debt. It earns from the day of the payment on all that was
  paid, even what went to interest, or to a share that wouldn't have earned until later. So a
  defendant can owe more interest than the claimant could have asked.
- A day's one debt for paying another's shares keeps the place where it first arose, and grows even
  if it was repaid earlier that day. Those of different days stay apart. Each refund, and each sum
  paid directly, is a debt of its own.
- Money that one defendant pays another is owed back even if the other passed it on to the claimant.
  So where refunds and reimbursements earn differently, either of the two can bear interest on money
  that it didn't hold.
- What two defendants owe each other is set off. A refund to one defendant is never set off against
  what another owes the claimant.
- The money that the claimant "holds" is the refunds' unpaid principal. Their unpaid interest isn't
  counted until it's added to principal.
- Top-ups go first to the refund that arose first, even within one day.

## Interest
- Interest counts its start date, and not the day of the payment or the statement.
- An entry's percent replaces even a rate that starts after it, but an entry starts no interest. A
  category still earns only from its own `interest_from`, and whatever earned none still earns none.
- The judgment is entered net of settlements, so the settled part of the award earns no interest.
  Nor does a settlement surplus.
- Interest is added to principal before that day's payments, even on the statement's own day. Only
  whole cents are added, and a debt with none shows no addition.
- Added interest is paid as principal of its own debt, by those liable for that debt. It doesn't
  change which debt is paid first.
- Without entries, the library gives all interest as prejudgment interest.

## Rounding
- Interest is rounded down once over each debt's whole life, top-ups included. So fractions of a
  cent carry forward within a debt, but never from one debt to another.
- Odd cents go to the shares that rounding cut the most. A tie goes against the claimant, then the
  parties that settled, then those not sued, and then the defendant that's listed first.
- Odd cents that were added to principal earn like any other principal. So where rounding leaves the
  shares a few cents above the refunds, the claimant keeps the interest on those cents.

## Refusals
- A name in `not_sued` is refused if it's listed twice, or is also the claimant, a defendant or a
  party that settled. A payment can't name one.
- A case is refused if a payment is dated after the statement.
- A case is refused if, under either ruling, a debt that earns interest starts before both the first
  rate and the statement, even if it was paid off at once. An entry's percent counts as a rate. A
  refund that earns `refund_percent`, or only top-ups, needs no other rate.
