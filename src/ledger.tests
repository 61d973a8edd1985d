import ./case { Damages }
import ./samples { day, payment, sample_case }

// Lists each debt that's still open on that day, with its principal and its interest.
fn open_debts(case: Case, on: Int) -> List<Text> {
  ledger = Ledger(case, case.revised, Award(case, case.revised), day(on))
  (ledger.shares + ledger.repayments).filter(debt => debt.balance() > 0).map(debt => {
    "{debt.terms.debtor} to {debt.terms.creditor}: {debt.due(:principal)} + {debt.due(:interest)}"
  })
}

fn paid(payments: [Payment]) -> Case { Case { ..sample_case(), payments: copy payments } }

const untouched_on_day_20: List<Text> = [
  "Acme to Rivera: 18250.00 + 100.00",
  "Bolt to Rivera: 18250.00 + 100.00",
]

test "each share earns interest from its start date" {
  expect open_debts(sample_case(), 20)
    == ["City to Rivera: 36500.00 + 200.00"] + untouched_on_day_20
}

test "a payment goes to interest or to principal first, as the rules say" {
  var case = paid([payment(10, "City", "Rivera", 18_350)])
  expect open_debts(case, 20)[0] == "City to Rivera: 18250.00 + 50.00"
  case.rules.apply_payments = :principal_first
  expect open_debts(case, 20)[0] == "City to Rivera: 18150.00 + 149.72"
}

test "the oldest principal is paid first" {
  var case = paid([payment(5, "City", "Rivera", 36_550)])
  case.revised.damages.insert(0, Damages { category: "pain", amount: 7300, interest_from: day(10) })
  expect open_debts(case, 20).filter(line => line.starts_with("City"))
    == ["City to Rivera: 3650.00 + 10.00"]
}

test "what a severally liable defendant overpays comes back, and pays nobody else's share" {
  var case = paid([payment(10, "City", "Rivera", 36_600 + 3650)])
  expect open_debts(case, 20) == untouched_on_day_20 + ["Rivera to City: 3650.00 + 10.00"]
  case.rules.refunds_earn_interest = false
  expect open_debts(case, 20) == untouched_on_day_20 + ["Rivera to City: 3650.00 + 0.00"]
}

test "a refund that's been made is credited" {
  case = paid([payment(15, "Rivera", "City", 3655), payment(10, "City", "Rivera", 36_600 + 3650)])
  expect open_debts(case, 20) == untouched_on_day_20
}

test "what the claimant returns needlessly is owed again, without interest" {
  case = paid([payment(10, "City", "Rivera", 36_600), payment(15, "Rivera", "City", 3650)])
  expect open_debts(case, 20) == untouched_on_day_20 + ["City to Rivera: 3650.00 + 0.00"]
}

test "payments between two defendants are set off against each other" {
  var case = paid([payment(0, "Acme", "City", 3650), payment(10, "City", "Acme", 3660 + 7300)])
  expect open_debts(case, 20)[3..] == ["Acme to City: 7300.00 + 20.00"]
  case.rules.reimbursements_earn_interest = false
  expect open_debts(case, 20)[3..] == ["Acme to City: 7310.00 + 0.00"]
}
