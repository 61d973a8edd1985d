// Where a payment frees the money of defendants that had covered its payer's share.
import ./case { Case, Damages }
import /judgment { recompute }
import ./money { Amount, Percent }
import ./samples { date, due_lines, paid_at_once, paid_on, with_pain }

// Expects just those lines to be due, with `defendants` in either order.
fn expect_dues(case: Case, as_of: Str, lines: [Text]) {
  for defendants in [case.defendants, case.defendants.reversed()] {
    expect due_lines(Case { ..case, defendants }, as_of).sorted() == lines.sorted()
  }
}

// City's 500,000 frees 225,000 of Bolt's and 112,500 of Dunn's, while 97,500 of Acme's is unpaid.
fn freed_by_city(checks: List<(Text, Amount)>) -> Case {
  earlier: List<(Text, Amount)> = [("Dunn", 280_000), ("Bolt", 460_000)]
  paid_at_once([("City", 50), ("Acme", 30), ("Bolt", 10), ("Dunn", 10)], earlier + checks)
}

const owed_by_acme: List<Text> = ["Acme owes Bolt 240,000.00", "Acme owes Dunn 120,000.00"]

test "those liable for the same categories pay the unpaid shares in proportion" {
  lines =
    owed_by_acme + ["Rivera must return to Bolt 192,000.00", "Rivera must return to Dunn 96,000.00"]
  expect_dues(freed_by_city([("City", 500_000)]), "2023-01-01", lines)
  expect_dues(freed_by_city([("City", 200_000), ("City", 300_000)]), "2023-01-01", lines)
}

test "their refunds earn any refund_percent" {
  var case = freed_by_city([("City", 500_000)])
  case.rules.refund_percent = 4
  expect_dues(
    case,
    "2023-01-01",
    owed_by_acme
      + ["Rivera must return to Bolt 172,800.00", "Rivera must return to Dunn 86,400.00"],
  )
}

test "their refunds arise in the order of their names" {
  var case = freed_by_city([("City", 500_000)])
  if each(false, true) { case.defendants.reverse() }
  repayments = recompute(case, date("2023-01-01")).revised.ledger.repayments
  expect repayments.filter(debt => debt.terms.debtor == "Rivera").map(debt => debt.terms.creditor)
    == ["Bolt", "Dunn"]
}

test "each pays its own debts to the claimant before they divide the shares" {
  // That leaves Bolt with 112,500, like Dunn.
  var case = freed_by_city([("City", 500_000)])
  case.payments.insert(2, paid_on("2021-01-01", "Rivera", "Bolt", 112_500))
  expect_dues(case, "2023-01-01", [
    "Rivera must return to Bolt 76,500.00",
    "Rivera must return to Dunn 76,500.00",
    "Acme owes Bolt 220,500.00",
    "Acme owes Dunn 139,500.00",
  ])
}

test "a category that was struck sets nobody apart" {
  var case = freed_by_city([("City", 500_000)])
  case.revised.fault = Map.of_pairs([("City", 50), ("Acme", 30), ("Bolt", 12), ("Dunn", 8)])
  lines = due_lines(case, "2023-01-01")
  case.revised.damages.push(Damages { ..case.revised.damages[0], category: "pain", amount: 0 })
  case.rules.liability_by_category["pain"] = :joint_at_least(10)
  expect_dues(case, "2023-01-01", lines)
}

test "those liable for the fewest categories have their money applied first" {
  var case = paid_at_once(
    [("City", 50), ("Acme", 20), ("Bolt", 20), ("Dunn", 10)],
    [("Dunn", 290_000), ("Bolt", 600_000), ("City", 1_200_000)],
  )
  case = with_pain(case, 1_000_000)
  case.rules.liability_by_category["pain"] = :joint_at_least(20)
  expect_dues(case, "2023-01-01", [
    "Rivera must return to City 108,000.00",
    "Acme owes City 132,000.00",
    "Acme owes Bolt 240,000.00",
    "Acme owes Dunn 108,000.00",
  ])
}

// There are two categories of 1,000,000.00, and only City is jointly liable for that one. City pays
// 1,400,000.00 on 2021-01-01, which is 200,000.00 more than its shares.
fn only_city_is_joint_for(category: Str) -> Case {
  fault: List<(Text, Percent)> = [("City", 60), ("Acme", 20), ("Bolt", 20)]
  var case = with_pain(paid_at_once(fault, [("City", 1_400_000)]), 1_000_000)
  case.rules.liability_by_category[category] = :joint_above(50)
  case
}

test "the order of one day's payments can decide whether the second is refunded" {
  var case = only_city_is_joint_for("pain")
  case.payments.push(paid_on("2021-01-01", "Acme", "Rivera", 600_000))
  expect_dues(case, "2023-01-01", [
    "Bolt owes Rivera 240,000.00",
    "Rivera must return to Acme 240,000.00",
    "Bolt owes City 240,000.00",
  ])

  case.payments.reverse()
  expect_dues(case, "2023-01-01", ["Bolt owes City 240,000.00", "Bolt owes Acme 240,000.00"])
}

test "a defendant that pays its whole Collectible figure may still be liable for more" {
  var case = only_city_is_joint_for("medical")
  expect_dues(case, "2021-01-01", [
    "Acme owes Rivera 300,000.00",
    "Bolt owes Rivera 300,000.00",
    "Acme owes City 100,000.00",
    "Bolt owes City 100,000.00",
  ])
  expect recompute(case, date("2021-01-01")).revised.positions[1].collectible == 500_000

  case.payments.push(paid_on("2021-01-01", "Acme", "Rivera", 500_000))
  expect_dues(case, "2021-01-01", [
    "Bolt owes Rivera 100,000.00",
    "Bolt owes City 200,000.00",
    "Bolt owes Acme 100,000.00",
  ])
  expect recompute(case, date("2021-01-01")).revised.positions[1].collectible == 100_000
}

test "names go by code point, so D10's refund arises and earns before D2's" {
  (name, to_d2, to_other) =
    each(("D10", "150,000.00", "180,000.00"), ("D3", "180,000.00", "150,000.00"))
  var case = paid_at_once(
    [("City", 30), ("Acme", 30), ("D2", 20), (name, 20)],
    [("D2", 600_000), (name, 600_000), ("City", 450_000)],
  )
  case = with_pain(case, 500_000)
  case.rules.liability_by_category["pain"] = :several
  case.rules.refunds_earn_interest = false
  expect_dues(case, "2023-01-01", [
    "Acme owes Rivera 180,000.00",
    "Rivera must return to D2 {to_d2}",
    "Rivera must return to {name} {to_other}",
    "Acme owes D2 180,000.00",
    "Acme owes {name} 180,000.00",
  ])
}
