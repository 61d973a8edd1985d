# Reviews

## 2027-01-07, at f033a86

One bug, of speed. I found no wrong amount, lost payment or panic.

### What I tried
- 6,000 random cases through the built command, with every rule, entries, settlements and parties
  not sued. Paying the "Due" lines in any order closed each case. Collecting up to a Collectible
  figure came off what's owed, with no refund. Paying never raised a share's interest, a payment of
  0 changed nothing, and neither ruling affected the other's figures.
- Odd JSON: repeated and misspelled fields, exponents, fractions of a cent, bad dates, a byte order
  mark, a file cut short or given twice, and names with control characters or in other scripts. Each
  was read rightly or refused with a reason.
- The gaps that NOTES.md names, by hand, and cases with 10 to 200 defendants.

### Bug: one payment from each of 100 or more joint defendants takes minutes
**Input.** Each defendant pays its original share once, and the appeal then moves fault from half of
them to the other half, as it might in a cleanup case. Save what this prints, and run it with
`--as-of 2027-01-07`.

```python
import json
n = 200
names = [f"D{i}" for i in range(1, n + 1)]
damages = [{"category": "cleanup", "amount": 10_000_000, "interest_from": "2020-01-01"}]
shifted = {d: (50 if i < n // 2 else 150) / n for i, d in enumerate(names)}
print(json.dumps({
    "claimant": "Rivera", "defendants": names,
    "original": {"damages": damages, "fault": {d: 100 / n for d in names}},
    "revised": {"damages": damages, "fault": shifted},
    "payments": [
        {"date": "2021-01-01", "from": d, "to": "Rivera", "amount": 10_000_000 / n} for d in names
    ],
    "rates": [{"from": "2020-01-01", "percent": 5}],
    "rules": {"liability": "joint", "settlement_credit": "fault_share"},
}))
```

**The right answer** is a statement within seconds. There's one category, one rate and one day of
payments. README.md gives about 45 seconds for 200 defendants and twice as many payments.

**What it did.** These are single runs, of a build from `stet build`.

| `n` | Time | Debts in the workings |
|-|-|-|
| 50 | 0.7 s | 10,775 |
| 80 | 16 s | 43,540 |
| 100 | 53 s | 84,675 |
| 200 | Stopped after 570 s, with no output | |

With the payments in reverse order, 200 was stopped after 570 s too. With `"several"` it takes 0.1 s.
Uneven revised shares are slow as well: 100 defendants with two payments each were stopped after
240 s, and 80 with twelve each took 76 s.

### For the owner to decide
Each of these follows NOTES.md, but could cost a party money. Unless it says otherwise, there's one
category of 1,000,000 at 10% from 2021-01-01, the rules are `"joint"` and `fault_share`, and the
statement is as of 2023-01-01.

1. **A payment that's handed back stops interest for good.** City has all the fault, pays 1,000,000
   on 2021-01-01, and Rivera returns it the next day. City owes 1,000,000.00, though it has had the
   money for two years, which would have earned about 200,000. Recording a bounced check that way
   gives no warning.
2. **A defendant that's liable only for its own share can owe more because another paid it.** The
   fault is City 60, Acme 40, under `{"joint_above": 50}`. Acme would owe Rivera 480,000.00, but
   if City pays 1,100,000 on 2022-01-01, it owes City 484,000.00. If interest starts only on
   2023-01-01, and City pays 1,000,000 on 2021-01-01, Acme owes City 480,000.00 for a share of
   400,000.00 that has earned nothing.
3. **The order in which one day's payments are listed changes who owes whom.** The fault is City 60,
   Acme 20, Bolt 20, with two categories of 1,000,000, the second under `{"joint_above": 50}`. On
   2021-01-01, City pays 1,400,000 and Acme 600,000. With City's listed first, Rivera must return
   240,000.00 to Acme, and collect as much from City or Bolt. With Acme's first, Rivera is paid in
   full, and Bolt owes Acme that sum.
4. **Odd cents add up over the categories.** With ten categories of 100.04 and 10% of the fault,
   Rivera is awarded 900.40, where 90% of the total is 900.36. With ten of 100.01, split evenly under
   `"several"`, City's share is 500.10 and Acme's 500.00. The spec says "to the cent".
5. **One high settlement hides a low one.** The fault is City 40, Dunn 30, Eads 30. Dunn settles for
   600,000 and Eads for 0. City's share stays 400,000.00, though Dunn's 300,000 above its share
   would lower it if each settlement were credited separately.
6. **A settlement surplus is to be returned, but to nobody.** If they settle for 900,000 and 600,000,
   Rivera "must return" 500,000.00, with no payee named, even though a settlement is usually final.
7. **A `refund_percent` of 0 can still earn 10%.** City pays 1,000,000 on 2021-01-01, and Acme has
   all the fault. As of 2022-01-01, Rivera must return 1,100,000.00. The ticket's words give
   1,000,000.00. This is the first open question in NOTES.md.

## 2027-01-07, second review, at e97a06d

I found no new bug. No code has changed since the review above, so its bug is still open.

### What I tried
- A day-by-day model in Python, of the rules in NOTES.md, against the built command on 5,000 random
  cases with every rule. Each "Due" line, and both rulings' judgment and interest, agreed to the
  cent. "The award" and each debt's workings added up. I had read the code before I wrote the model.
- The same cases with one thing changed. The order of the rates, or a rate that repeats the last,
  made no difference. The order of the defendants or the categories, or halving each payment,
  sometimes did. Paying each "Due" line in three shuffled parts always closed the case.
- The library from another project, with a case built from its types, written as JSON and read back.
- The command on links, a folder, a slow pipe, its own output, UTF-16, a full disk and closed
  streams, and on malformed rules and repeated keys in `fault` and `liability_by_category`.
- Cases that are large in other ways: 2,000 categories, 9,000 rates, 3,000 weekly payments, and 40
  joint defendants that pay 24 installments each. None took more than about a second. 1,000
  defendants under `"several"` took 6 s.

### For the owner to decide
NOTES.md rules none of these out, but each could cost a party money. The case is as in the list
above, and every payment is made on 2021-01-01.

8. **A defendant that paid through another can lose the interest on its money.** The fault is City
   60, Acme 40, under `{"joint_above": 50}`, and `reimbursements_earn_interest` is false. Acme pays
   City 400,000, and City pays Rivera 1,000,000. The appeal finds City 50, Acme 40, Rivera 10. Acme
   owes Rivera 480,000.00, and gets 400,000.00 back from City. So it bears 80,000 of interest on a
   share that it paid on the first day, and City keeps the 80,000 that its money earned as a refund.
9. **The defendant in the middle can lose it too.** Take the same payments, under `"joint"` with
   `refunds_earn_interest` false, and let the appeal strike the award. Rivera returns 1,000,000.00 to
   City, but City owes Acme 480,000.00. That's 80,000 of interest on money that only Rivera held.
10. **A payment that's handed back still counts as paying the others' shares.** This adds to item 1.
    The fault is City 60, Acme 40. City pays 1,000,000, and Rivera returns it that day. Rivera has
    had nothing, yet Acme's Collectible figure is 0.00. City owes Rivera 1,000,000.00 and Acme owes
    City 480,000.00, so City bears only 520,000 of its share of 600,000.
11. **The order of `defendants`, or paying by two checks, changes who gets a refund.** That matters
    if a defendant can't pay, and under `refund_percent` it changes the totals too. The fault is City
    40, Acme 30, Bolt 20, Dunn 10, listed in that order.
    - Dunn pays 300,000, Bolt 400,000 and City 1,000,000. Rivera must return 120,000.00 to Dunn and
      nothing to Bolt, which has only its claim on Acme. With the list reversed, they change places.
    - Dunn pays 350,000, Bolt 450,000 and Acme 450,000. Again Dunn gets 120,000.00 and Bolt nothing.
      If Acme pays 225,000 twice on that day, Dunn gets 75,000.00 and Bolt 45,000.00.
12. **Paying the whole Collectible figure may not clear it.** The fault is City 60, Acme 20, Bolt 20,
    with two categories of 1,000,000, the first under `{"joint_above": 50}`. City pays 1,400,000. As
    of 2021-01-01, Acme's Collectible figure is 500,000.00. If Acme pays that on the same day, the
    figure is still 100,000.00. So it isn't the most that Acme can be made to pay Rivera.
13. **A reimbursement is rounded down many times,** since the ledger holds it as many small debts.
    Fifty defendants with 2% each pay 20,000 each, in order. The appeal gives the first 25 of them 1%,
    and the rest 3%. Each of the first 25 is out 10,000, which is 12,000.00 with interest. The first
    gets 11,997.73, and together they're 27.42 short. With four defendants, it's a cent a line.
14. **A settlement that's listed twice counts twice, with no warning,** though a repeated defendant
    or name in `not_sued` is refused. The fault is City 70, Dunn 30, and Dunn settled for 300,000.
    City owes 840,000.00, or 480,000.00 if that line is repeated.
