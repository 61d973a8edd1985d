// Stretches generated cases to the limits that README.md gives.
import time { Date }
import ./case { Case, Entry, Ruling }
import ./generated { generated_case }
import /judgment { Statement, recompute }
import ./money { Amount, Money, max_amount }
import ./report
import ./samples { date, day }

// The generated dates are from day -30 to day 699, and this spreads those over the whole calendar.
fn stretched(on: Date) -> Date {
  days = (on.day_number() - day(-30).day_number()) * 5000
  date("0000-01-01").plus_days(days) else panic("a generated date is out of range")
}

// Keeps the amounts in proportion, and has them add up to the most that's accepted.
fn enlarged(amounts: [Amount]) -> List<Money> {
  if amounts.is_empty() { return [] }
  money.split(max_amount, amounts.map(amount => amount.units + 1))
}

fn stretch_ruling(edit ruling: Ruling) {
  amounts = enlarged(ruling.damages.map(damages => damages.amount))
  for at, edit damages in ruling.damages {
    damages.amount = amounts[at]
    damages.interest_from = stretched(damages.interest_from)
  }
}

fn largest_case(seed: u64) -> Case {
  var case = generated_case(seed)
  (case.original.entry, case.revised.entry) = (none, none)
  case.rules.add_interest = :at_entry
  stretch_ruling(edit case.original)
  amounts = enlarged(case.payments.map(payment => payment.amount))
  for at, edit payment in case.payments {
    payment.amount = amounts[at]
    payment.date = stretched(payment.date)
  }

  for edit rate in case.rates {
    rate.from = stretched(rate.from)
    rate.percent = 100
  }

  // Half the time the appeal leaves little of the award, so that the payments are owed back.
  if seed % 2 == 0 {
    stretch_ruling(edit case.revised)
  } else {
    for edit damages in case.revised.damages {
      damages.interest_from = stretched(damages.interest_from)
    }
  }

  case
}

fn expect_to_add_up(case: Case, statement: Statement) {
  for outcome in [statement.original, statement.revised] {
    expect outcome.received
        + outcome.still_owed
        - outcome.must_return
        + outcome.award.settlement_surplus
      == outcome.judgment + outcome.interest - outcome.refund_interest
  }

  expect (report.summary(case, statement) + report.workings(statement)).starts_with(
    "Due on 9999-12-31"
  )
}

test "the largest amounts, at 100% over the whole calendar, are answered and printed" (seed: u64) {
  case = largest_case(seed)
  expect_to_add_up(case, recompute(case, date("9999-12-31")))
}

test "with entries, they're refused just where too much interest is added" (seed: u64, days: u8) {
  // The entry comes up to two years after some category's interest starts, or a payment is made.
  var case = largest_case(seed)
  starts = case.original.damages.map(damages => damages.interest_from)
    + case.payments.map(payment => payment.date)
  first = starts.min() else day(0)
  entry = Entry { date: first.plus_days(3 * Int(days)) else panic("is within the calendar") }
  (case.original.entry, case.revised.entry) = (entry, entry)

  // Simple interest shows what's unpaid when that day begins.
  var simple = Case { ..case, payments: case.payments.filter(payment => payment.date < entry.date) }
  simple.rules.add_interest = :never
  before = recompute(simple, entry.date)
  is_too_much = [before.original.ledger, before.revised.ledger].any(ledger => {
    (ledger.shares + ledger.repayments).sum(debt => debt.due(:interest)) > max_amount
  })

  if is_too_much {
    expect recompute(case, date("9999-12-31")) fails :too_much_interest_added(_, _)
  } else {
    expect_to_add_up(case, recompute(case, date("9999-12-31")))
  }
}
