import ./case { Damages }
import ./samples { day, payment, ruling, sample_case }

// Lists each debt that's still open on that day, with its principal and its interest.
fn open_debts(case: Case, on: Int) -> List<Text> {
  ledger = Ledger(case, case.revised, :revised, Award(case, case.revised), day(on))
  (ledger.shares + ledger.repayments).filter(debt => debt.balance() > 0).map(debt => {
    "{debt.terms.debtor} to {debt.terms.creditor}: {debt.due(:principal)} + {debt.due(:interest)}"
  })
}

fn paid(payments: [Payment]) -> Case { Case { ..sample_case(), payments: copy payments } }

const untouched_on_day_20: List<Text> = [
  "Acme to Rivera: 18250.00 + 100.00",
  "Bolt to Rivera: 18250.00 + 100.00",
]

test "each share earns interest from its start date" {
  expect open_debts(sample_case(), 20)
    == ["City to Rivera: 36500.00 + 200.00"] + untouched_on_day_20
}

test "a payment goes to interest or to principal first, as the rules say" {
  var case = paid([payment(10, "City", "Rivera", 18_350)])
  expect open_debts(case, 20)[0] == "City to Rivera: 18250.00 + 50.00"
  case.rules.apply_payments = :principal_first
  expect open_debts(case, 20)[0] == "City to Rivera: 18150.00 + 149.72"
}

test "the oldest principal is paid first" {
  var case = paid([payment(5, "City", "Rivera", 36_550)])
  case.revised.damages.insert(0, Damages { category: "pain", amount: 7300, interest_from: day(10) })
  expect open_debts(case, 20).filter(line => line.starts_with("City"))
    == ["City to Rivera: 3650.00 + 10.00"]
}

test "what a severally liable defendant overpays comes back, and pays nobody else's share" {
  var case = paid([payment(10, "City", "Rivera", 36_600 + 3650)])
  expect open_debts(case, 20) == untouched_on_day_20 + ["Rivera to City: 3650.00 + 10.00"]

  // With no interest of its own, it earns only while the others' shares are unpaid.
  case.rules.refunds_earn_interest = false
  expect open_debts(case, 20) == untouched_on_day_20 + ["Rivera to City: 3650.00 + 10.00"]
  case.payments += [payment(10, "Acme", "Rivera", 18_300), payment(10, "Bolt", "Rivera", 18_300)]
  expect open_debts(case, 20) == ["Rivera to City: 3650.00 + 0.00"]
}

test "a refund that's been made is credited" {
  case = paid([payment(15, "Rivera", "City", 3655), payment(10, "City", "Rivera", 36_600 + 3650)])
  expect open_debts(case, 20) == untouched_on_day_20
}

test "what the claimant returns needlessly is owed again, without interest" {
  case = paid([payment(10, "City", "Rivera", 36_600), payment(15, "Rivera", "City", 3650)])
  expect open_debts(case, 20) == untouched_on_day_20 + ["City to Rivera: 3650.00 + 0.00"]
}

test "payments between two defendants are set off against each other" {
  var case = paid([payment(0, "Acme", "City", 3650), payment(10, "City", "Acme", 3660 + 7300)])
  expect open_debts(case, 20)[3..] == ["Acme to City: 7300.00 + 20.00"]
  case.rules.reimbursements_earn_interest = false
  expect open_debts(case, 20)[3..] == ["Acme to City: 7310.00 + 0.00"]
}

fn paid_jointly(payments: [Payment]) -> Case {
  var case = paid(payments)
  case.rules.liability = :joint
  case
}

test "a jointly liable defendant's excess pays the others' shares, and they owe it that" {
  case = paid_jointly([payment(10, "City", "Rivera", 36_600 + 7400)])
  expect open_debts(case, 20) == [
    "Acme to Rivera: 14600.00 + 40.00",
    "Bolt to Rivera: 14600.00 + 40.00",
    "Acme to City: 3700.00 + 10.13",
    "Bolt to City: 3700.00 + 10.13",
  ]
}

test "what's above the whole judgment comes back from the claimant" {
  case = paid_jointly([payment(0, "City", "Rivera", 100_000)])
  expect open_debts(case, 0) == [
    "Acme to City: 18250.00 + 0.00",
    "Bolt to City: 18250.00 + 0.00",
    "Rivera to City: 27000.00 + 0.00",
  ]
}

test "nobody is left covering a share that its debtor pays on the same day" {
  case = paid_jointly([payment(0, "Acme", "Rivera", 36_500), payment(0, "City", "Rivera", 36_500)])
  expect open_debts(case, 0) == ["Bolt to Acme: 18250.00 + 0.00"]
}

test "an excess pays only the categories that its payer is jointly liable for" {
  var case = paid_jointly([payment(0, "City", "Rivera", 73_000 + 500 + 1)])
  case.revised.damages.insert(0, Damages { category: "pain", amount: 1000, interest_from: day(0) })
  case.rules.liability_by_category["pain"] = :several
  expect open_debts(case, 0) == [
    "Acme to Rivera: 250.00 + 0.00",
    "Bolt to Rivera: 250.00 + 0.00",
    "Acme to City: 18250.00 + 0.00",
    "Bolt to City: 18250.00 + 0.00",
    "Rivera to City: 1.00 + 0.00",
  ]
}

test "a defendant that's cleared on appeal gets everything back" {
  var case = paid_jointly([payment(0, "City", "Rivera", 3650)])
  case.revised = ruling(7300, [("Acme", 100)])
  expect open_debts(case, 10)
    == ["Acme to Rivera: 7300.00 + 20.00", "Rivera to City: 3650.00 + 10.00"]
}

test "a reimbursement made under the original ruling is owed back if it's now too much" {
  case = paid_jointly([payment(0, "City", "Rivera", 73_000), payment(0, "Acme", "City", 20_000)])
  expect open_debts(case, 0) == ["Bolt to City: 18250.00 + 0.00", "City to Acme: 1750.00 + 0.00"]
}

test "a later payment replaces the money that covered its payer's share" {
  var case = paid_jointly([
    payment(0, "City", "Rivera", 60_000),
    payment(1, "Acme", "Rivera", 15_000),
    payment(2, "Bolt", "Rivera", 8000),
  ])
  case.rates[0].percent = 0
  expect open_debts(case, 2) == [
    "Acme to City: 3250.00 + 0.00",
    "Bolt to City: 3750.00 + 0.00",
    "Bolt to City: 6500.00 + 0.00",
    "Rivera to City: 2000.00 + 0.00",
    "Rivera to City: 8000.00 + 0.00",
  ]
}

test "paying the rest on the day of a cover leaves that cover as it was" {
  var case = paid([payment(20, "Acme", "Rivera", 18_350 * 2 + 36_700 + 18_350)])
  case.revised.damages.push(Damages { ..case.revised.damages[0], category: "pain" })
  case.rules.liability_by_category["medical"] = :joint
  case.payments += [payment(20, "City", "Rivera", 36_700), payment(20, "Bolt", "Rivera", 18_350)]
  expect open_debts(case, 20) == ["City to Acme: 36700.00 + 0.00", "Bolt to Acme: 18350.00 + 0.00"]
}

test "a payment to the claimant replaces a cover, and not what its payer was handed directly" {
  case = paid_jointly([
    payment(0, "City", "Acme", 1000),
    payment(0, "City", "Rivera", 73_000),
    payment(0, "Acme", "Rivera", 18_250),
    payment(0, "Acme", "Rivera", 500),
  ])
  expect open_debts(case, 0) == [
    "Acme to City: 1000.00 + 0.00",
    "Bolt to City: 18250.00 + 0.00",
    "Rivera to City: 18250.00 + 0.00",
    "Rivera to Acme: 500.00 + 0.00",
  ]
}

test "money that's freed from a cover pays its owner's debts before it covers another share" {
  case = paid_jointly([
    payment(0, "City", "Rivera", 36_500 + 10_000),
    payment(0, "Rivera", "City", 2000),
    payment(0, "Acme", "Rivera", 18_250),
  ])
  expect open_debts(case, 0) == ["Bolt to Rivera: 10250.00 + 0.00", "Bolt to City: 8000.00 + 0.00"]
}

test "a cover is replaced for a refund only once all that the payer is liable for is paid" {
  // Acme has covered half of the others' medical shares, and isn't liable for their pain shares.
  var case = paid_jointly([payment(0, "Acme", "Rivera", 36_500 + 27_375)])
  case.revised.damages.push(Damages { ..case.revised.damages[0], category: "pain" })
  case.rules.liability_by_category["pain"] = :joint_at_least(50)
  case.payments.push(payment(0, "City", "Rivera", 54_750 + 9125 + 18_250 + 100))
  expect open_debts(case, 0) == [
    "City to Acme: 9025.00 + 0.00",
    "Bolt to Acme: 18250.00 + 0.00",
    "Bolt to City: 18250.00 + 0.00",
    "Rivera to Acme: 100.00 + 0.00",
  ]
}
