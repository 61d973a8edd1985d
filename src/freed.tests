// Where one payment frees the money of several defendants that had covered its payer's share.
import ./case { Case, Damages }
import /judgment { recompute }
import ./money { Amount, Percent }
import ./samples { date, due_lines, paid_at_once, paid_on }

// Expects just those lines to be due, with `defendants` in either order.
fn expect_dues(case: Case, as_of: Str, lines: [Text]) {
  for defendants in [case.defendants, case.defendants.reversed()] {
    expect due_lines(Case { ..case, defendants }, as_of).sorted() == lines.sorted()
  }
}

// City's 500,000 frees 225,000 of Bolt's and 112,500 of Dunn's, while 97,500 of Acme's is unpaid.
fn freed_by_city(checks: List<(Text, Amount)>) -> Case {
  earlier: List<(Text, Amount)> = [("Dunn", 280_000), ("Bolt", 460_000)]
  paid_at_once([("City", 50), ("Acme", 30), ("Bolt", 10), ("Dunn", 10)], earlier + checks)
}

const owed_by_acme: List<Text> = ["Acme owes Bolt 240,000.00", "Acme owes Dunn 120,000.00"]

test "those liable for the same categories pay the unpaid shares in proportion" {
  lines =
    owed_by_acme + ["Rivera must return to Bolt 192,000.00", "Rivera must return to Dunn 96,000.00"]
  expect_dues(freed_by_city([("City", 500_000)]), "2023-01-01", lines)
  expect_dues(freed_by_city([("City", 200_000), ("City", 300_000)]), "2023-01-01", lines)
}

test "their refunds earn any refund_percent" {
  var case = freed_by_city([("City", 500_000)])
  case.rules.refund_percent = 4
  expect_dues(
    case,
    "2023-01-01",
    owed_by_acme
      + ["Rivera must return to Bolt 172,800.00", "Rivera must return to Dunn 86,400.00"],
  )
}

test "their refunds arise in the order of their names" {
  var case = freed_by_city([("City", 500_000)])
  if each(false, true) { case.defendants.reverse() }
  repayments = recompute(case, date("2023-01-01")).revised.ledger.repayments
  expect repayments.filter(debt => debt.terms.debtor == "Rivera").map(debt => debt.terms.creditor)
    == ["Bolt", "Dunn"]
}

test "each pays its own debts to the claimant before they divide the shares" {
  // That leaves Bolt with 112,500, like Dunn.
  var case = freed_by_city([("City", 500_000)])
  case.payments.insert(2, paid_on("2021-01-01", "Rivera", "Bolt", 112_500))
  expect_dues(case, "2023-01-01", [
    "Rivera must return to Bolt 76,500.00",
    "Rivera must return to Dunn 76,500.00",
    "Acme owes Bolt 220,500.00",
    "Acme owes Dunn 139,500.00",
  ])
}

test "a category that was struck sets nobody apart" {
  var case = freed_by_city([("City", 500_000)])
  case.revised.fault = Map.of_pairs([("City", 50), ("Acme", 30), ("Bolt", 12), ("Dunn", 8)])
  lines = due_lines(case, "2023-01-01")
  case.revised.damages.push(Damages { ..case.revised.damages[0], category: "pain", amount: 0 })
  case.rules.liability_by_category["pain"] = :joint_at_least(10)
  expect_dues(case, "2023-01-01", lines)
}

test "those liable for the fewest categories have their money applied first" {
  var case = paid_at_once(
    [("City", 50), ("Acme", 20), ("Bolt", 20), ("Dunn", 10)],
    [("Dunn", 290_000), ("Bolt", 600_000), ("City", 1_200_000)],
  )
  case.revised.damages.push(Damages { ..case.revised.damages[0], category: "pain" })
  case.original = case.revised
  case.rules.liability_by_category["pain"] = :joint_at_least(20)
  expect_dues(case, "2023-01-01", [
    "Rivera must return to City 108,000.00",
    "Acme owes City 132,000.00",
    "Acme owes Bolt 240,000.00",
    "Acme owes Dunn 108,000.00",
  ])
}
