// What a refund earns when the rules give it a rate of its own.
import ./case { Case, Settlement }
import ./money { Percent }
import ./rates { Rate }
import ./samples { date, due_lines, entered, million_case, paid_on, printed_lines, workings }

// City paid 1,000,000.00 and a year's interest at 10%, and the appeal cut the damages to
// 600,000.00. Refunds earn 4%.
fn cut_on_appeal(fault: [(Text, Percent)] = [("City", 100)]) -> Case {
  var case = million_case(["City", "Acme"], fault, :joint)
  case.revised.damages[0].amount = 600_000
  case.rules.refund_percent = 4
  case.payments.push(paid_on("2022-01-01", "City", "Rivera", 1_100_000))
  case
}

test "a refund earns its own percent, above or below the judgment's" {
  var case = cut_on_appeal()
  expect due_lines(case, "2023-01-01") == ["Rivera must return to City 457,600.00"]
  expect printed_lines(case, "2023-01-01")
    .has("Less interest on refunds 0.00 -17,600.00 -17,600.00")
  case.rules.refund_percent = 12
  expect due_lines(case, "2023-01-01") == ["Rivera must return to City 492,800.00"]
  case.rules.refund_percent = 0
  expect due_lines(case, "2023-01-01") == ["Rivera must return to City 440,000.00"]
  case.rules.refund_percent = none
  expect due_lines(case, "2023-01-01") == ["Rivera must return to City 484,000.00"]
  case.rules.refund_percent = 4.125
  expect due_lines(case, "2022-04-11") == ["Rivera must return to City 444,972.60"]
}

test "what's returned goes to that interest or to principal first, as the rules say" {
  var case = cut_on_appeal()
  case.payments.push(paid_on("2023-01-01", "Rivera", "City", 117_600))
  expect due_lines(case, "2024-01-01") == ["Rivera must return to City 353,600.00"]
  case.rules.apply_payments = :principal_first
  expect due_lines(case, "2024-01-01") == ["Rivera must return to City 352,896.00"]
}

test "money that was returned needlessly earns nothing" {
  var case = cut_on_appeal()
  case.payments.push(paid_on("2023-01-01", "Rivera", "City", 484_000))
  expect due_lines(case, "2024-01-01") == ["City owes Rivera 26,400.00"]
}

test "a settlement surplus earns nothing" {
  case = Case { ..cut_on_appeal(), settlements: [Settlement { party: "Dunn", amount: 700_000 }] }
  expect due_lines(case, "2023-01-01") == [
    "Rivera must return to City 1,144,000.00",
    "Rivera must return settlement money above the award 100,000.00",
  ]
}

test "it replaces an entry's percent, and its interest is added to principal like any other" {
  var case = entered(cut_on_appeal(), "2022-01-01", 7)
  expect due_lines(case, "2024-01-01") == ["Rivera must return to City 475,200.00"]
  case.rules.add_interest = :yearly
  expect due_lines(case, "2024-01-01") == ["Rivera must return to City 475,904.00"]
  expect workings(case, "2024-01-01").ends_with("""
    Rivera to City: overpayment
      Principal                                               440,000.00
      Interest from 2022-01-01                                 35,904.00
      Added 17,600.00 of interest to principal on 2023-01-01        0.00
      Added 18,304.00 of interest to principal on 2024-01-01        0.00
      Balance                                                 475,904.00

    """)
}

test "reimbursements and shares keep their rates" {
  var case = cut_on_appeal([("City", 60), ("Acme", 40)])
  expect due_lines(case, "2023-01-01")
    == ["Rivera must return to City 457,600.00", "Acme owes City 290,400.00"]
  case.rules.liability = :several
  case.rules.refund_percent = 12
  expect due_lines(case, "2023-01-01")
    == ["Acme owes Rivera 288,000.00", "Rivera must return to City 788,480.00"]
}

test "a refund under the original ruling earns it too" {
  var case = cut_on_appeal()
  swap(edit case.original, edit case.revised)
  expect due_lines(case, "2023-01-01") == ["Nobody owes anything."]
  expect printed_lines(case, "2023-01-01")
    .has("The claimant must return 457,600.00 0.00 -457,600.00")
}

test "such a refund needs no other rate" {
  var case = cut_on_appeal()
  case.payments[0].date = date("2020-10-20")
  expect due_lines(case, "2023-01-01") == ["Rivera must return to City 544,000.00"]
  case.rules.refund_percent = none
  expect due_lines(case, "2023-01-01") fails :no_rate_on(_)
}

// Rivera holds 704,000.00 of City's from 2022-01-01, while Acme's share of 240,000.00 is unpaid.
fn beside_a_share() -> Case {
  var case = cut_on_appeal([("City", 60), ("Acme", 40)])
  case.rules.liability = :several
  case
}

test "a low percent never leaves the claimant interest on money that it holds" {
  var case = million_case(["City", "Acme"], [("City", 30), ("Acme", 70)], :several)
  case.rules.refund_percent = each(0, 4, 9.9999, 10)
  case.payments.push(paid_on("2021-01-01", "City", "Rivera", 1_000_000))
  expect due_lines(case, "2023-01-01")
    == ["Acme owes Rivera 840,000.00", "Rivera must return to City 840,000.00"]
}

test "a refund earns more than its percent only if that's less in all than the shares earn" {
  var case = beside_a_share()
  expect due_lines(case, "2023-01-01")
    == ["Acme owes Rivera 288,000.00", "Rivera must return to City 732,160.00"]
  case.rules.refund_percent = each(0, 3)
  expect due_lines(case, "2023-01-01")
    == ["Acme owes Rivera 288,000.00", "Rivera must return to City 728,000.00"]
}

test "that's decided for each day, by its own rate and unpaid shares" {
  // The refund earns its own 28,160.00, then the share's 48,000.00, and then its own again.
  var case = beside_a_share()
  case.rates.push(Rate { from: date("2023-01-01"), percent: 20 })
  case.payments.push(paid_on("2024-01-01", "Acme", "Rivera", 336_000))
  expect due_lines(case, "2024-12-31") == ["Rivera must return to City 808,320.00"]
}

test "the difference goes to the refund that arose first, up to the shares' rate" {
  // Each refund earns 12,000.00 a year on 300,000.00, and Acme's share earns 50,000.00.
  fault: List<(Text, Percent)> = [("City", 30), ("Bolt", 20), ("Acme", 50)]
  var case = million_case(["City", "Bolt", "Acme"], fault, :several)
  case.rules.refund_percent = 4
  case.payments.push(paid_on("2021-01-01", "City", "Rivera", 600_000))
  case.payments.push(paid_on("2021-01-01", "Bolt", "Rivera", 500_000))
  expect due_lines(case, "2022-01-01") == [
    "Acme owes Rivera 550,000.00",
    "Rivera must return to City 330,000.00",
    "Rivera must return to Bolt 320,000.00",
  ]
}
