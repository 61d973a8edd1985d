// Helpers that the tests share.
import time { Date }
import ./case { Case, Damages, Entry, Liability, Name, Payment, Rules, Ruling }
import /judgment { Outcome, recompute }
import ./money { Amount, Money, Percent }
import ./rates { Rate }
import ./report

pub fn date(text: Str) -> Date { Date.read(text) else panic("a test has an invalid date") }

// Counts from the start of 2024, which is a leap year.
pub fn day(number: Int) -> Date {
  date("2024-01-01").plus_days(number) else panic("a test has an invalid day")
}

// Awards one category, "medical", with interest from day 0.
pub fn ruling(amount: Amount, fault: [(Text, Percent)]) -> Ruling {
  damages = Damages { category: "medical", amount, interest_from: day(0) }
  Ruling { damages: [damages], fault: Map.of_pairs(fault) }
}

pub fn payment(on: Int, from: Str, to: Str, amount: Amount) -> Payment {
  Payment { date: day(on), from, to, amount }
}

pub fn paid_on(on: Str, from: Str, to: Str, amount: Amount) -> Payment {
  Payment { date: date(on), from, to, amount }
}

// Under the revised ruling, City owes 36,500.00 and Acme and Bolt owe half of that each. At 10% a
// year, City's share earns 10.00 a day, and each of the others earns 5.00.
pub fn sample_case() -> Case {
  Case {
    claimant: "Rivera",
    defendants: ["City", "Acme", "Bolt"],
    original: ruling(100_000, [("City", 80), ("Acme", 20)]),
    revised: ruling(73_000, [("City", 50), ("Acme", 25), ("Bolt", 25)]),
    rates: [Rate { from: day(0), percent: 10 }],
    rules: Rules { liability: :several, settlement_credit: :fault_share },
  }
}

// Both rulings award 1,000,000.00 with that fault, and it earns 10% a year from 2021-01-01. The
// claimant bears a low settlement, and every optional rule has its default.
pub fn million_case(defendants: [Name], fault: [(Text, Percent)], liability: Liability) -> Case {
  start = date("2021-01-01")
  var both = ruling(1_000_000, fault)
  both.damages[0].interest_from = start
  Case {
    claimant: "Rivera",
    defendants: copy defendants,
    original: both,
    revised: both,
    rates: [Rate { from: start, percent: 10 }],
    rules: Rules { liability, settlement_credit: :fault_share },
  }
}

// The same, but those at fault are the defendants, and are all jointly liable.
pub fn joint_case(fault: [(Text, Percent)]) -> Case {
  million_case(fault.map(((name, _)) => Name(name)), fault, :joint)
}

// A `joint_case` in which those defendants pay Rivera, in that order, on 2021-01-01.
pub fn paid_at_once(fault: [(Text, Percent)], checks: [(Text, Amount)]) -> Case {
  payments = checks.map(((from, amount)) => paid_on("2021-01-01", from, "Rivera", amount))
  Case { ..joint_case(fault), payments }
}

// Gives both rulings a second category, "pain", with interest from the same day as their first.
pub fn with_pain(take case: Case, amount: Amount) -> Case {
  case.original.damages.push(Damages { ..case.original.damages[0], category: "pain", amount })
  case.revised.damages.push(Damages { ..case.revised.damages[0], category: "pain", amount })
  case
}

// Gives both rulings that entry.
pub fn entered(case: Case, on: Str, percent: Percent? = none) -> Case {
  entry = Entry { date: date(on), percent }
  Case {
    ..case,
    original: Ruling { ..case.original, entry },
    revised: Ruling { ..case.revised, entry },
  }
}

// Returns the printed statement's lines, with one space between words.
pub fn printed_lines(case: Case, as_of: Str) -> List<Text> {
  text = report.summary(case, recompute(case, date(as_of)))
  text.lines().map(line => line.words().list().join(" "))
}

pub fn due_lines(case: Case, as_of: Str) -> List<Text> {
  lines = printed_lines(case, as_of)
  copy lines[1..(lines.find("") else panic("a blank line ends the section"))]
}

pub fn workings(case: Case, as_of: Str) -> Text { report.workings(recompute(case, date(as_of))) }

pub fn refund_interest_of(outcome: Outcome, defendant: Str) -> Money {
  outcome.ledger.repayments
    .filter(debt => debt.terms.debtor == "Rivera" and debt.terms.creditor == defendant)
    .sum(debt => debt.interest)
}
