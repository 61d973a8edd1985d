# Judgment Revised on Appeal

This is a library, with a small command, that recomputes a partly paid court award after an appeal
changes the damages or the division of fault. It rebuilds each debt from the day that its interest
starts, and applies the payments again. It then shows what the claimant is still owed or must
return, and what the defendants owe one another.

## A first case

A case gives the parties, both rulings, the payments, the interest rates and the local rules. In
this one, a court awarded Rivera 1,000,000, and City paid 550,000. The appeal then cut the damages
to 600,000, and City's fault from 80% to 50%. It's saved as
[examples/small.json](examples/small.json).

```json
{
  "claimant": "Rivera",
  "defendants": ["City", "Acme"],
  "original": {
    "damages": [{"category": "injury", "amount": 1000000, "interest_from": "2021-01-01"}],
    "fault": {"City": 80, "Acme": 20}
  },
  "revised": {
    "damages": [{"category": "injury", "amount": 600000, "interest_from": "2021-01-01"}],
    "fault": {"City": 50, "Acme": 50}
  },
  "payments": [{"date": "2022-01-01", "from": "City", "to": "Rivera", "amount": 550000}],
  "rates": [{"from": "2021-01-01", "percent": 10}],
  "rules": {"liability": "joint", "settlement_credit": "fault_share"}
}
```

From this folder, build the command, and ask what's due on 2023-01-01:

```sh
stet build src/judgment/main.stet -o tmp/judgment
tmp/judgment examples/small.json --as-of 2023-01-01
```

It prints this statement:

```text
Due on 2023-01-01 under the revised ruling
  Acme owes Rivera  121,000.00
  Acme owes City    242,000.00

The award
                                   Original      Revised       Change
  injury                       1,000,000.00   600,000.00  -400,000.00
  Less the claimant's fault            0.00         0.00         0.00
  Less credit for settlements          0.00         0.00         0.00
  Judgment                     1,000,000.00   600,000.00  -400,000.00
  Interest                       153,000.00    71,000.00   -82,000.00
  Less payments received        -550,000.00  -550,000.00         0.00
  Less interest on refunds             0.00         0.00         0.00
  Less settlement surplus              0.00         0.00         0.00
  The claimant is still owed     603,000.00   121,000.00  -482,000.00
  The claimant must return             0.00         0.00         0.00

Each defendant and the claimant, under the revised ruling
        Fault       Share   Interest        Paid        Owes  Collectible
  City    50%  300,000.00  30,000.00  550,000.00        0.00   121,000.00
  Acme    50%  300,000.00  41,000.00        0.00  121,000.00   121,000.00
```

## Reading the statement

- A **share** is the part of a category of damages that a ruling gives one defendant to bear. City
  and Acme each have a share of 300,000, which had grown to 330,000 with interest when City paid.
- A defendant is **jointly liable** if it can be made to pay the others' shares as well as its own.
  In this case both are, so the other 220,000 of City's payment went to Acme's share.
- A **reimbursement** is what one defendant owes another that paid part of its share, or that paid
  it directly. Acme owes City that 220,000, and a year's interest on it.
- A **refund** is what the claimant must return to a defendant whose money had nothing left to pay.
  Had City paid more than 660,000, the statement would say "Rivera must return to City".
- **Collectible** is what the claimant can collect from a defendant: what it owes the claimant
  itself, plus the others' unpaid shares that it's jointly liable for. City owes nothing itself, but
  Rivera can collect the 121,000 that's left of Acme's share from either of them.

Before you rely on a figure, read the warnings below, and the finer rules in [NOTES.md](NOTES.md).

## Warnings

**A defendant that pays its whole Collectible figure may still be liable for more.** If another
defendant had paid part of its share, the payment takes the place of that money before it goes to
anyone else's share. The money that's freed can then go to a category that the payer isn't jointly
liable for, and leave unpaid a share that it is liable for.

**If a payment bounced, leave out both it and its return,** or the claimant will come out short. A
case can't say why money came back. So a payment that the claimant hands back still stops interest,
and still counts as paying any other defendants' shares that it went to. Whenever the claimant paid
a defendant more than it then had to return, the excess is owed to it again, and this follows the
"Due" section:

    Returned needlessly under the revised ruling
      Rivera to City on 2021-01-02  1,000,000.00
      This earns no interest. If a payment bounced, leave out both it and its return.

It has a line for each such payment's excess, in the order applied, even if that has been repaid.

## The command

The command takes a case's file, or `-` for standard input, and the date of the statement in
`--as-of`. With `--workings`, it also lists each debt with its interest and payments.

It exits with 1 if it refuses the case, with 2 for a wrong option or a file that it can't read, and
with 3 if it can't write the statement. A closed pipe ends it quietly with 141.

## Writing a case

A case has these fields. [examples/rivera.json](examples/rivera.json) uses most of them, with three
defendants, two categories and a settlement. [Its statement](examples/rivera.txt) is as of
2027-01-07.

| Field | Holds |
|-|-|
| `claimant`, `defendants` | Names, which have to be spelled the same way throughout. |
| `not_sued` | Optional. The names of any who may be at fault, but were neither sued nor released, such as a driver who fled. |
| `original`, `revised` | Each ruling's `damages`, with a `category`, an `amount` and an `interest_from` date, and its `fault` in percent, which adds up to 100. The claimant, parties that settled and those not sued may have fault. A category that was struck is listed as 0. |
| `entry`, in a ruling | Optional. The `date` when its post-judgment interest starts, and optionally a `percent` that replaces `rates` from then on, for every debt under that ruling but a refund that earns `refund_percent`. Both rulings have one or neither does, and the revised one can't be earlier. If the appeal keeps the first date, give it in both. It may be after the statement. |
| `settlements` | Optional. The `party` and `amount` of each settlement before the judgment. A settlement for 0 is a release like any other. A case that lists a party twice is refused, so give its total once. |
| `payments` | Optional. Each one's `date`, `from`, `to` and `amount`. It may go to the claimant, back from the claimant, or between defendants. |
| `rates` | Each yearly `percent`, and the date that it applies `from`. The list may be empty if both entries have a `percent`, and no debt that needs a rate starts before its entry. |
| `rules` | The local rules, below. |

### The local rules

| Rule | Choices |
|-|-|
| `liability` | With `"several"`, each defendant is liable only for its own share, and with `"joint"`, each is jointly liable. With `{"joint_above": 50}` or `{"joint_at_least": 25}`, it's jointly liable only from that percent of fault. |
| `liability_by_category` | Optional. Another of those for any category. |
| `settlement_credit` | Says who bears the gap if a party settled for less than its share. With `"fault_share"`, the claimant does. With `"amount_paid"`, the jointly liable defendants do, or the claimant if there are none. |
| `apply_payments` | Says what a payment goes to: `"interest_first"`, the default, or `"principal_first"`. |
| `add_interest` | When each debt's unpaid interest is added to its principal, if the rulings have entries. `"at_entry"`, the default, adds it on the entry date. `"yearly"` adds it then and on each anniversary, and needs entries. February 29's falls on February 28 in other years. With `"never"`, interest stays simple. |
| `refunds_earn_interest` | Whether what the claimant must return to defendants earns interest. True by default. If false, it still gets a top-up: each day's rate, but only up to the unpaid principal of the shares that earn on that day. So that interest goes to the defendant whose money the claimant held. |
| `refund_percent` | Optional. A yearly percent, such as `4`, that what the claimant must return to a defendant earns from the day that the refund arose, under both rulings. It takes the place of `rates` and of any entry's `percent`, and may be above or below them, with the one exception below. It's refused, even as 0, if `refunds_earn_interest` is false. |
| `reimbursements_earn_interest` | Whether what defendants owe one another earns interest. True by default. |

A low `refund_percent` never lets the claimant keep interest on money that it holds. On a day when
it gives the refunds less in all than the unpaid shares earn on as much principal, they get the
difference as a top-up. So beside an unpaid share of 240,000 at 10%, a refund of 704,000 earns
28,160.00 a year at 4%, but 24,000.00 at 3%, and not 21,120.00.

The defendants that are jointly liable for a category bear the fault of the parties not sued, in
proportion to their own, under either `settlement_credit`. If there are none, the claimant bears it.
The statement shows that as "Less the fault of parties not sued".

### A case with entries

In [this case](examples/entered.json), the damages earn 10% from 2021-01-01, and the appeal cuts
them from 1,000,000 to 600,000. Each ruling says when it was entered, and at what rate:

    "original": {..., "entry": {"date": "2022-01-01", "percent": 5}},
    "revised": {..., "entry": {"date": "2023-01-01", "percent": 4}},

The unpaid interest is added to principal at entry, and the whole sum earns from then on. Run the
case with its workings:

    tmp/judgment examples/entered.json --as-of 2024-01-01 --workings

In [the statement](examples/entered.txt), "Interest" becomes two lines:

                                       Original     Revised       Change
      Judgment                     1,000,000.00  600,000.00  -400,000.00
      Prejudgment interest           100,000.00  120,000.00    20,000.00
      Post-judgment interest         110,000.00   28,800.00   -81,200.00

The first is what the shares had earned by that ruling's entry, paid or not, or by the statement if
that's earlier. Added interest still counts as interest, so "Judgment" and each "Share" don't grow.
The workings list each addition among the debt's payments. It changes no balance, so it has 0.00 in
the column:

    City to Rivera: injury
      Principal                                                600,000.00
      Interest from 2021-01-01                                 148,800.00
      Added 120,000.00 of interest to principal on 2023-01-01        0.00
      Balance                                                  748,800.00

## The library

Add this folder to your project with `stet add DIR city/judgment`, or with another scope in place
of `city`. A case can be read from JSON, or built from the types in [judgment.stet](judgment.stet).
`recompute` reads no files and no clock, and fails with a `Problem` if the case is inconsistent.

```stet
import io
import time { Date }
import city/judgment

fn main() {
  case = judgment.read_case(io.read("examples/rivera.json"))
  outcome = judgment.recompute(case, Date { year: 2027, month: 1, day: 7 }).revised
  Console.print("still owed {outcome.still_owed}, must return {outcome.must_return}")
  for each in outcome.reimbursements { Console.print("{each.from} owes {each.to} {each.amount}") }
}
```

The `Statement` that it returns has an `Outcome` for each ruling, whose `ledger` lists every debt.
An `Outcome` also gives `prejudgment_interest` and `post_judgment_interest`, and each `Debt` gives
its `additions` to principal. What the claimant bears for the parties not sued is `not_sued_share`,
in an `Outcome` and in each `Category`.

The library gives no warning of its own about money that was returned needlessly. Those sums are the
debts in the revised `Outcome`'s `ledger.repayments` whose `terms.creditor` is the claimant, in the
order that the command prints them. In their `terms`, `debtor` is the defendant, `interest_from` is
the day of the return, and `amount` is the excess.

## Limits

So that no sum can overflow, a rate is at most 100%, and the payments, the settlements and each
ruling's damages each add up to at most a trillion. So does the interest that's added to principal
under each ruling, counting all its debts, and even what was later paid.

## How long it takes

The time depends mostly on how many debts arise among jointly liable defendants, which can be one
for each pair on each day with a payment. In these cases, each defendant pays an equal share of one
category, once, and the appeal moves half of the first half's fault to the rest. The times were
measured on the built command.

| Joint defendants | All pay on one day | Each pays on a different day |
|-|-|-|
| 100 | 0.3 seconds | 5 to 8 seconds |
| 200 | 3 to 5 seconds | About 7 minutes |

With 20 joint defendants, 10 categories and each payment on a different day, 1,000 payments take
about a second, and 4,000 take about 25.

## What's proved

All of this holds for both rulings, in every statement that `recompute` returns. The proofs start at
a `Case` and stop at the `Statement`, so they don't cover reading JSON or printing.

### The three promises of [SPEC.md](SPEC.md)

1. **The claimant never keeps more than the revised award plus interest, to the cent.** What it
   keeps is what it has had, counting settlements, plus what it's still owed, less what it must
   return. The award is the damages less the claimant's own fault.
2. **A defendant that's liable only for its own share is never charged another's.** Its share of a
   category is no more than its percentage of those damages, rounded up to a cent, so it has none of
   the fault of a party not sued. The ledger shows it paying no other defendant's share, and its
   Collectible figure includes none.
3. **Interest stops on any principal from the day it was paid.** Each day, a debt earns only on the
   principal that's still unpaid. For each party and each day, the debts show exactly what it paid
   less what it received. Which debt a payment goes to, and whether to interest or principal, is
   only tested.

Each category is divided separately, in whole cents, so rounding can add a cent for each category to
the award or to a defendant's total.

### The claimant

- The defendants' shares make up all of a category but for three deductions. None is more than this,
  rounded up to a cent:
  - For the claimant's fault, its percentage.
  - For the parties not sued, their percentage.
  - For settlements, the settling parties' percentage or that category's part of their money,
    whichever is larger.
- If any defendant is jointly liable for a category, no more comes off it than the claimant's fault
  and that limit for settlements, whatever the fault of the parties not sued.
- Once the amounts due are paid, it has had from the defendants exactly the judgment and its
  interest, less the interest on refunds. The settlement money that it must return is exactly what's
  above the whole award.

### Each defendant

- It has at most one share of each category.
- The ledger shows it paying only its own shares, and those that it's jointly liable for under the
  case's rules and thresholds.
- Another defendant owes it money only if it paid that defendant directly, on the day that the debt
  starts, or is jointly liable for one of that defendant's shares.
- What another defendant owes it for paying that defendant's shares is at most one debt for each day.
- Once the amounts due are paid, it has borne exactly its own shares and their interest, give or
  take the interest on refunds and reimbursements. That interest can make a share cost more when
  another defendant pays it, even for a defendant that's liable only for its own share.

### Interest

Here a debt's principal includes the interest that's been added to it, from the day it was added.
The rate is the case's, or from the entry date, any `percent` of that ruling's entry.

- Each debt's interest is exactly the sum, for each day from its start date, of the rate on
  that day times the principal that's still unpaid, on a 365-day year and rounded down once. Refunds
  and reimbursements earn it only if the rules say so, and money that the claimant returned
  needlessly earns none. No debt is credited with more than is due.
- With `refunds_earn_interest` false, refunds are still topped up to each day's rate, but only on as
  much principal in all as is unpaid on the shares that earn on that day. The top-ups go to them in
  the order that the ledger lists them.
- With `refund_percent`, refunds earn that in place of the rate, and no other debt does. On a day
  when that's less in all than they'd get with `refunds_earn_interest` false, they're topped up by
  exactly the difference, in the same order. None ever earns more than the higher of the two rates.
- Under any rules, the claimant keeps no interest on money that it holds, beyond a cent for each
  refund. After the interest on refunds, it keeps at most each day's rate on as much of the shares'
  unpaid principal as is above the refunds'.
- Interest is added only on the days that `add_interest` says, so unpaid interest earns nothing
  until then. On each of those days up to the statement's, every debt has exactly this added: what
  it had earned by then, less the interest that was paid or added on earlier days.
- Adding interest leaves the debt's balance as it was. No cent of interest is added twice, or both
  added and paid.
- Prejudgment interest is exactly what the shares had earned by the entry, each rounded down, or all
  of their interest if the entry isn't before the statement. Post-judgment interest is the rest.
- A defendant's money becomes a refund only once its own shares, and all that it's jointly liable
  for, are paid off. So they never earn interest while the claimant holds that refund.

### The amounts due

- What a defendant owes the claimant, its refund and each reimbursement are exactly what's unpaid on
  the debts from that payer to that payee. None is left out or listed twice.
- The defendants' amounts add up to `still_owed`, and with any settlement surplus, their refunds add
  up to `must_return`.
- What the claimant can collect from a defendant is what it owes, plus just those unpaid shares of
  others that it's jointly liable for.

### Refusals

The checks on a case's parties, settlements, fault, categories, payments, totals, entries, list of
rates and `refund_percent` refuse just the cases that break one of the conditions in
src/case_specs.stet.

## What's only tested

- The exact size of each share is only tested, and so are the credit for a settlement, and what the
  claimant bears for parties not sued. The proofs would allow a category to be divided wrongly among
  jointly liable defendants, the wrong rule to be used for a settlement that's below its party's
  share, or one that's above it to lower the shares before the part of the parties not sued.
- Only tests check which debt a payment goes to, and whether to interest or principal. So the exact
  amount of each refund and reimbursement is only tested, and so is the payer that a credit names,
  and that the ledger lists the refunds in the order that they arose.
- Each position's `fault` and `paid` are only tested, and so are reading JSON and the printed
  statement, including its list of what was returned needlessly.

These rules are also tested, and not proved:

- The order of `defendants` changes no amount, except by rounding.
- `refund_percent` changes neither the judgment nor any share.
- Paying what a statement says, in any order, closes the case.
- All of a payment up to its payer's Collectible figure comes off what the claimant is still owed,
  and leads to no refund for anyone.
- A case is refused if interest would run before the first rate, or if more than a trillion is added
  to principal. Every other valid case gets a statement, with no overflow or panic.

Every balance under both rulings is compared with a separate day-by-day model, on generated cases
with up to 7 defendants, 6 categories and 36 payments, with and without entries. On the same kind of
cases, the printed "Due" lines are read back and paid, and the amounts, rates and dates are
stretched to their limits.

## Working on the code

A change has to pass `stet prove --thorough`, and then `stet test --thorough --scripts`.

`recompute`, in judgment.stet, checks the case (src/case.stet). For each ruling, it then divides the
damages (src/award.stet), applies the payments (src/ledger.stet) and adds up what's due
(src/outcome.stet). The ledger has a part in src/ledger/ for each of its jobs. Files that end in
_specs or _lemmas hold the terms and proofs for one subject, and aren't compiled.

The tests share the helpers in src/samples.tests, and the generated cases in src/generated.tests.
