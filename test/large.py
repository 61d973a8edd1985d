#!/usr/bin/env python3
"""Runs the built program, $PROGRAM, on very large cases and on the largest amounts and dates."""
import calendar
import datetime
import json
import os
import subprocess

TRILLION = 1_000_000_000_000
TRILLION_IN_CENTS = TRILLION * 100
FIRST_DATE = "0000-01-01"
LAST_DATE = "9999-12-31"
CALENDAR_DAYS = 3_652_424

# In cents, after it has earned 100% a year from the first date to the last.
TRILLION_WITH_INTEREST = TRILLION_IN_CENTS + TRILLION_IN_CENTS * CALENDAR_DAYS // 365


def statement(case, as_of):
    command = [os.environ["PROGRAM"], "-", "--as-of", as_of, "--workings"]
    return subprocess.run(
        command, input=json.dumps(case), stdout=subprocess.PIPE, text=True, check=True
    ).stdout


def cents(amount):
    return int(amount.replace(",", "").replace(".", ""))


def revised_cents(text, label):
    [line] = [line for line in text.splitlines() if line.strip().startswith(label + "  ")]
    return cents(line.split()[-2])


def case_of(defendants, damages, rates, payments, entry=None, **rules):
    ruling = {"damages": damages, "fault": {name: 100 / len(defendants) for name in defendants}}
    if entry:
        ruling["entry"] = entry
    return {
        "claimant": "Rivera",
        "defendants": defendants,
        "original": ruling,
        "revised": ruling,
        "payments": payments,
        "rates": rates,
        "rules": {"liability": "joint", "settlement_credit": "amount_paid", **rules},
    }


def day(number):
    return str(datetime.date(1990, 1, 1) + datetime.timedelta(days=number))


def trillion_case(defendants, *, is_awarded, is_paid, percent=100, entry=None, **rules):
    """A trillion may be awarded, and may be paid by City. All of it dates from the first date."""
    award = {"category": "all", "amount": TRILLION, "interest_from": FIRST_DATE}
    payment = {"date": FIRST_DATE, "from": "City", "to": "Rivera", "amount": TRILLION}
    damages = [award] if is_awarded else []
    payments = [payment] if is_paid else []
    rates = [{"from": FIRST_DATE, "percent": percent}]
    return case_of(defendants, damages, rates, payments, entry, **rules)


def check_largest_amounts():
    text = statement(trillion_case(["City"], is_awarded=True, is_paid=False), LAST_DATE)
    assert revised_cents(text, "The claimant is still owed") == TRILLION_WITH_INTEREST

    text = statement(trillion_case(["City"], is_awarded=False, is_paid=True), LAST_DATE)
    assert revised_cents(text, "The claimant must return") == TRILLION_WITH_INTEREST

    case = trillion_case(["City"], is_awarded=False, is_paid=True, percent=0, refund_percent=100)
    text = statement(case, LAST_DATE)
    assert revised_cents(text, "The claimant must return") == TRILLION_WITH_INTEREST


def check_largest_held_amount(**rules):
    """City pays it all, and is cleared. The claimant keeps none of Acme's interest."""
    case = trillion_case(["City", "Acme"], is_awarded=True, is_paid=True, **rules)
    case["not_sued"] = ["Driver"]
    case["revised"] = {**case["original"], "fault": {"Acme": 1, "Driver": 99}}
    text = statement(case, LAST_DATE)
    assert revised_cents(text, "The claimant is still owed") == TRILLION_WITH_INTEREST
    assert revised_cents(text, "The claimant must return") == TRILLION_WITH_INTEREST


def check_largest_addition():
    """A trillion is added at entry, and then both earn for the rest of the calendar."""
    case = trillion_case(["City"], is_awarded=True, is_paid=False, entry={"date": "0000-12-31"})
    text = statement(case, LAST_DATE)
    interest = 2 * TRILLION_IN_CENTS * (CALENDAR_DAYS - 365) // 365
    assert revised_cents(text, "Prejudgment interest") == TRILLION_IN_CENTS
    assert revised_cents(text, "Post-judgment interest") == interest
    assert revised_cents(text, "The claimant is still owed") == 2 * TRILLION_IN_CENTS + interest


def check_most_anniversaries():
    """Twenty shares have interest added in every year of the calendar but the first."""
    defendants = [f"Defendant {number}" for number in range(20)]
    damages = [{"category": "all", "amount": 20_000_000, "interest_from": "0000-01-01"}]
    entry = {"date": "0000-01-01", "percent": 0.1}
    case = case_of(defendants, damages, [], [], entry, add_interest="yearly")
    text = statement(case, "9999-01-01")
    assert text.count("of interest to principal") == 20 * 9999

    share, earned = 100_000_000, 0
    for year in range(9999):
        earned += (share + earned // 365_000) * (366 if calendar.isleap(year) else 365)
    assert revised_cents(text, "The claimant is still owed") == 20 * (share + earned // 365_000)


def check_long_case(payment_count, expected, entry=None, **rules):
    """Twenty defendants, one of which soon pays its own share and goes on paying."""
    defendants = [f"Defendant {number}" for number in range(20)]
    damages = [
        {"category": f"category {number}", "amount": 10_000_000, "interest_from": day(number)}
        for number in range(10)
    ]
    rates = [{"from": day(30 * month), "percent": 1 + month % 5} for month in range(360)]
    payments = [
        {
            "date": day(10_000 * number // payment_count),
            "from": defendants[0 if number % 2 else number // 2 % 20],
            "to": "Rivera",
            "amount": (300_000_000 if number % 2 else 50_000_000) // payment_count,
        }
        for number in range(payment_count)
    ]
    text = statement(case_of(defendants, damages, rates, payments, entry, **rules), "2027-01-07")
    assert expected in text

    interest = ["Prejudgment interest", "Post-judgment interest"] if entry else ["Interest"]
    added = ["Judgment", *interest, "Less payments received", "Less interest on refunds"]
    owed = revised_cents(text, "The claimant is still owed")
    returned = revised_cents(text, "The claimant must return")
    summary = text[: text.index("Each defendant")]
    assert sum(revised_cents(summary, label) for label in added) == owed - returned


def check_many_defendants(count, days_apart, most_seconds):
    """Each pays an equal share. The appeal moves half of the first half's fault to the rest."""
    names = [f"D{number + 1}" for number in range(count)]
    half = count // 2
    damages = [{"category": "all", "amount": 1_000_000, "interest_from": day(0)}]
    payments = [
        {"date": day(at * days_apart), "from": name, "to": "Rivera", "amount": 1_000_000 // count}
        for at, name in enumerate(names)
    ]
    case = case_of(names, damages, [{"from": day(0), "percent": 10}], payments)
    fault = {name: (50 if at < half else 150) / count for at, name in enumerate(names)}
    case["revised"] = {"damages": damages, "fault": fault}

    # This is processor time, so that a busy machine doesn't fail the test.
    start = os.times().children_user
    text = statement(case, day(730))
    seconds = os.times().children_user - start
    assert seconds < most_seconds, f"{count} defendants took {seconds:.0f} seconds"

    if days_apart == 0:
        due = text[: text.index("\n\n")].splitlines()[1:]
        assert len(due) == half * half
        owed = dict.fromkeys(names[:half], 0)
        for _, _, name, amount in map(str.split, due):
            owed[name] += cents(amount)
        exact = 60_000_000 // count
        assert all(exact - half <= total <= exact for total in owed.values())


check_largest_amounts()
check_largest_held_amount(refunds_earn_interest=False)
check_largest_held_amount(refund_percent=4)
check_largest_addition()
check_most_anniversaries()
check_long_case(1000, "paid on its behalf")
check_long_case(4000, "overpayment", liability="several", refunds_earn_interest=False)
check_long_case(4000, "overpayment", liability="several", refund_percent=1.5)
check_long_case(1000, "of interest to principal", {"date": day(700)}, add_interest="yearly")
check_many_defendants(100, days_apart=0, most_seconds=10)
check_many_defendants(200, days_apart=0, most_seconds=30)
check_many_defendants(100, days_apart=1, most_seconds=30)
