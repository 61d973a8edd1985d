// What a refund earns when the rules give it no interest of its own.
import ./case { Case }
import ./money { Percent }
import ./samples { date, due_lines, million_case, paid_on }

// City paid it all on the day interest started, and the appeal left it liable only for its own 30%.
fn paid_by_city() -> Case {
  var case = million_case(["City", "Acme"], [("City", 30), ("Acme", 70)], :joint_above(50))
  case.rules.refunds_earn_interest = false
  case.original.fault = Map.of_pairs([("City", 60), ("Acme", 40)])
  case.payments.push(paid_on("2021-01-01", "City", "Rivera", 1_000_000))
  case
}

test "a share's interest goes to the defendant whose money the claimant held" {
  expect due_lines(paid_by_city(), "2024-01-01")
    == ["Acme owes Rivera 910,000.00", "Rivera must return to City 910,000.00"]
}

test "the part of a refund that's above the unpaid shares earns nothing" {
  var case = paid_by_city()
  case.revised.damages[0].amount = 600_000
  expect due_lines(case, "2024-01-01")
    == ["Acme owes Rivera 546,000.00", "Rivera must return to City 946,000.00"]
}

test "a refund stops earning when the share is paid" {
  var case = paid_by_city()
  case.payments.push(paid_on("2022-01-01", "Acme", "Rivera", 770_000))
  expect due_lines(case, "2024-01-01") == ["Rivera must return to City 770,000.00"]
}

test "a refund starts earning when the share does" {
  var case = paid_by_city()
  case.revised.damages[0].interest_from = date("2023-01-01")
  expect due_lines(case, "2024-01-01")
    == ["Acme owes Rivera 770,000.00", "Rivera must return to City 770,000.00"]
}

// The two refunds are 300,000.00 each, and Acme's share is 500,000.00.
fn overpaid_by_two() -> Case {
  fault: List<(Text, Percent)> = [("City", 30), ("Bolt", 20), ("Acme", 50)]
  var case = million_case(["City", "Bolt", "Acme"], fault, :joint_above(50))
  case.rules.refunds_earn_interest = false
  case.payments.push(paid_on("2021-01-01", "City", "Rivera", 600_000))
  case.payments.push(paid_on("2021-01-01", "Bolt", "Rivera", 500_000))
  case
}

test "the refund that arose first earns first" {
  var case = overpaid_by_two()
  expect due_lines(case, "2024-01-01") == [
    "Acme owes Rivera 650,000.00",
    "Rivera must return to City 390,000.00",
    "Rivera must return to Bolt 360,000.00",
  ]

  case.payments.reverse()
  expect due_lines(case, "2024-01-01")[1..]
    == ["Rivera must return to City 360,000.00", "Rivera must return to Bolt 390,000.00"]
}

test "once a refund is returned, the next one earns in its place" {
  var case = overpaid_by_two()
  case.payments.push(paid_on("2022-01-01", "Rivera", "City", 330_000))
  expect due_lines(case, "2024-01-01")
    == ["Acme owes Rivera 650,000.00", "Rivera must return to Bolt 380,000.00"]
}

test "what's returned goes to a refund's interest or principal first, as the rules say" {
  var case = paid_by_city()
  case.payments.push(paid_on("2022-01-01", "Rivera", "City", 70_000))
  expect due_lines(case, "2024-01-01")[1] == "Rivera must return to City 840,000.00"
  case.rules.apply_payments = :principal_first
  expect due_lines(case, "2024-01-01")[1] == "Rivera must return to City 826,000.00"
}

test "a refund's interest is rounded down just once" {
  // The refund of 0.10 earns a cent a year, and Acme's payments cut each year in two.
  var case = paid_by_city()
  case.payments[0].amount = 300_000.10
  for year in 2021..2024 {
    case.payments.push(paid_on("{year}-07-01", "Acme", "Rivera", 1))
  }

  expect due_lines(case, "2024-01-01")[1] == "Rivera must return to City 0.13"
}

test "a refund that arose before the first rate needs none" {
  var case = paid_by_city()
  case.rules.liability = :several  // Or the original ruling's reimbursement would need one.
  case.payments[0].date = date("2020-01-01")
  expect due_lines(case, "2024-01-01") == due_lines(paid_by_city(), "2024-01-01")
}
