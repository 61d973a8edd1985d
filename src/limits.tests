// Stretches generated cases to the limits that README.md gives.
import time { Date }
import ./case { Case, Ruling }
import ./generated { generated_case }
import /judgment { recompute }
import ./money { Amount, Money, max_amount }
import ./report
import ./samples { date, day }

// The generated dates are from day -30 to day 699, and this spreads those over the whole calendar.
fn stretched(on: Date) -> Date {
  days = (on.day_number() - day(-30).day_number()) * 5000
  date("0000-01-01").plus_days(days) else panic("a generated date is out of range")
}

// Keeps the amounts in proportion, and has them add up to the most that's accepted.
fn enlarged(amounts: [Amount]) -> List<Money> {
  if amounts.is_empty() { return [] }
  money.split(max_amount, amounts.map(amount => amount.units + 1))
}

fn stretch_ruling(edit ruling: Ruling) {
  amounts = enlarged(ruling.damages.map(damages => damages.amount))
  for at, edit damages in ruling.damages {
    damages.amount = amounts[at]
    damages.interest_from = stretched(damages.interest_from)
  }
}

fn largest_case(seed: u64) -> Case {
  var case = generated_case(seed)
  (case.original.entry, case.revised.entry) = (none, none)
  stretch_ruling(edit case.original)
  amounts = enlarged(case.payments.map(payment => payment.amount))
  for at, edit payment in case.payments {
    payment.amount = amounts[at]
    payment.date = stretched(payment.date)
  }

  for edit rate in case.rates {
    rate.from = stretched(rate.from)
    rate.percent = 100
  }

  // Half the time the appeal leaves little of the award, so that the payments are owed back.
  if seed % 2 == 0 {
    stretch_ruling(edit case.revised)
  } else {
    for edit damages in case.revised.damages {
      damages.interest_from = stretched(damages.interest_from)
    }
  }

  case
}

test "the largest amounts, at 100% over the whole calendar, are answered and printed" (seed: u64) {
  case = largest_case(seed)
  statement = recompute(case, date("9999-12-31"))
  for outcome in [statement.original, statement.revised] {
    expect outcome.received
        + outcome.still_owed
        - outcome.must_return
        + outcome.award.settlement_surplus
      == outcome.judgment + outcome.interest - outcome.refund_interest
  }

  expect (report.summary(case, statement) + report.workings(statement)).starts_with(
    "Due on 9999-12-31"
  )
}
