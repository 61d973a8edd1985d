# Notes

## Open questions
SPEC.md is a short brief, so each of these was decided without the owner.

1. **Does settlement money count toward what the claimant "keeps"?** We take it that it does, since
   the brief says "never". So a settlement that's above the settling party's share always reduces
   what the defendants owe, even where a local rule would leave the claimant that windfall. If the
   settlements alone are above the award, the surplus is shown as money to return, on a line of its
   own. Most courts wouldn't reopen a settlement, so an attorney should look at that line.
2. **Does the settled part of the award earn interest until it's settled?** We take "earlier" to mean
   that the judgment is entered net of settlements, so that part earns none.
3. **Is interest ever compounded, or different for each defendant?** We take it to be simple, on a
   365-day year, with one schedule of rates for the whole case.
4. **What if a defendant can't pay?** The brief doesn't mention it, so its share isn't reallocated.
   Whoever pays that share has a claim against that defendant alone.

## Rules that must always hold
1. The claimant never keeps more than the revised award plus interest, to the cent.
2. A defendant that's liable only for its own share is never charged another's.
3. Interest stops on any principal from the day it was paid.
4. No cent that was paid is lost or counted twice. Once everyone pays what the statement says, each
   defendant has borne just its own debts and their interest.
5. Paying what the statement says, on its date, leaves nobody owing anything.
