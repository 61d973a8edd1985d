// What a refund earns when the rules give it a rate of its own.
import ./case { Case, Payment, Rules, Settlement }
import /judgment { recompute }
import ./money { Amount, Percent }
import ./report
import ./samples { date, due_lines, entered, million_case, printed_lines }

fn Case.pay(edit self, on: Str, from: Str, to: Str, amount: Amount) {
  @payments.push(Payment { date: date(on), from, to, amount })
}

fn Case.dues(self, as_of: Str = "2023-01-01") -> List<Text> { due_lines(self, as_of) }

// City paid 1,000,000.00 and a year's interest at 10%, and the appeal cut the damages to
// 600,000.00. Refunds earn 4%.
fn cut_on_appeal(fault: [(Text, Percent)] = [("City", 100)]) -> Case {
  var case = million_case(["City", "Acme"], fault)
  case.revised.damages[0].amount = 600_000
  case.rules = Rules { liability: :joint, settlement_credit: :fault_share, refund_percent: 4 }
  case.pay("2022-01-01", "City", "Rivera", 1_100_000)
  case
}

test "a refund earns its own percent, above or below the judgment's" {
  var case = cut_on_appeal()
  expect case.dues() == ["Rivera must return to City 457,600.00"]
  expect printed_lines(case, "2023-01-01")
    .has("Less interest on refunds 0.00 -17,600.00 -17,600.00")
  case.rules.refund_percent = 12
  expect case.dues() == ["Rivera must return to City 492,800.00"]
  case.rules.refund_percent = 0
  expect case.dues() == ["Rivera must return to City 440,000.00"]
  case.rules.refund_percent = none
  expect case.dues() == ["Rivera must return to City 484,000.00"]
  case.rules.refund_percent = 4.125
  expect case.dues("2022-04-11") == ["Rivera must return to City 444,972.60"]
}

test "what's returned goes to that interest or to principal first, as the rules say" {
  var case = cut_on_appeal()
  case.pay("2023-01-01", "Rivera", "City", 117_600)
  expect case.dues("2024-01-01") == ["Rivera must return to City 353,600.00"]
  case.rules.apply_payments = :principal_first
  expect case.dues("2024-01-01") == ["Rivera must return to City 352,896.00"]
}

test "money that was returned needlessly earns nothing" {
  var case = cut_on_appeal()
  case.pay("2023-01-01", "Rivera", "City", 484_000)
  expect case.dues("2024-01-01") == ["City owes Rivera 26,400.00"]
}

test "a settlement surplus earns nothing" {
  case = Case { ..cut_on_appeal(), settlements: [Settlement { party: "Dunn", amount: 700_000 }] }
  expect case.dues() == [
    "Rivera must return to City 1,144,000.00",
    "Rivera must return settlement money above the award 100,000.00",
  ]
}

test "it replaces an entry's percent, and its interest is added to principal like any other" {
  var case = entered(cut_on_appeal(), "2022-01-01", 7)
  expect case.dues("2024-01-01") == ["Rivera must return to City 475,200.00"]
  case.rules.add_interest = :yearly
  expect case.dues("2024-01-01") == ["Rivera must return to City 475,904.00"]
  expect report.workings(recompute(case, date("2024-01-01"))).ends_with("""
    Rivera to City: overpayment
      Principal                                               440,000.00
      Interest from 2022-01-01                                 35,904.00
      Added 17,600.00 of interest to principal on 2023-01-01        0.00
      Added 18,304.00 of interest to principal on 2024-01-01        0.00
      Balance                                                 475,904.00

    """)
}

test "reimbursements and shares keep their rates" {
  var case = cut_on_appeal([("City", 60), ("Acme", 40)])
  expect case.dues() == ["Rivera must return to City 457,600.00", "Acme owes City 290,400.00"]
  case.rules.liability = :several
  case.rules.refund_percent = 12
  expect case.dues() == ["Acme owes Rivera 288,000.00", "Rivera must return to City 788,480.00"]
}

test "a refund under the original ruling earns it too" {
  var case = cut_on_appeal()
  swap(edit case.original, edit case.revised)
  expect case.dues() == ["Nobody owes anything."]
  expect printed_lines(case, "2023-01-01")
    .has("The claimant must return 457,600.00 0.00 -457,600.00")
}

test "such a refund needs no other rate" {
  var case = cut_on_appeal()
  case.payments[0].date = date("2020-10-20")
  expect case.dues() == ["Rivera must return to City 544,000.00"]
  case.rules.refund_percent = none
  expect case.dues() fails :no_rate_on(_)
}
