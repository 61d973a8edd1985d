// Who bears the fault of a party that was never sued.
import ./case { Case, Damages, Settlement, SettlementCredit }
import /judgment { recompute }
import ./money { Amount, Money, Percent }
import ./samples { date, due_lines, million_case, printed_lines }

// The three lines of "The award" that end with "Judgment".
fn Case.deductions(self) -> List<Text> {
  lines = printed_lines(self, "2021-01-01")
  at = lines.find_where(line => line.starts_with("Judgment")) else panic("has a judgment")
  copy lines[at - 2..at + 1]
}

fn Case.shares(self) -> List<Money> {
  recompute(self, date("2021-01-01")).revised.positions.map(position => position.share)
}

// A driver who fled has 40% of the fault, and City and Acme are jointly liable.
fn driver_fled() -> Case {
  var case = million_case(["City", "Acme"], [("City", 40), ("Acme", 20), ("Driver", 40)], :joint)
  case.not_sued = ["Driver"]
  case
}

test "jointly liable defendants bear it in proportion to their fault" {
  expect due_lines(driver_fled(), "2021-01-01")
    == ["City owes Rivera 666,666.67", "Acme owes Rivera 333,333.33"]
  expect driver_fled().deductions()[1] == "Less the fault of parties not sued 0.00 0.00 0.00"
}

// Dunn's part is 100,000.00 and Driver's is 300,000.00. City alone is jointly liable.
fn settled_for(amount: Amount) -> Case {
  fault: List<(Text, Percent)> = [("City", 40), ("Acme", 20), ("Driver", 30), ("Dunn", 10)]
  var case = million_case(["City", "Acme"], fault, :joint_at_least(25))
  case.not_sued = ["Driver"]
  case.settlements = [Settlement { party: "Dunn", amount }]
  case
}

test "a high settlement goes to that part first, and only then lowers the shares" {
  expect due_lines(settled_for(150_000), "2021-01-01")
    == ["City owes Rivera 650,000.00", "Acme owes Rivera 200,000.00"]
  expect due_lines(settled_for(460_000), "2021-01-01")
    == ["City owes Rivera 360,000.00", "Acme owes Rivera 180,000.00"]
}

test "the rules still say who bears a low settlement" {
  var case = settled_for(40_000)
  expect due_lines(case, "2021-01-01")
    == ["City owes Rivera 700,000.00", "Acme owes Rivera 200,000.00"]
  case.rules.settlement_credit = :amount_paid
  expect due_lines(case, "2021-01-01")
    == ["City owes Rivera 760,000.00", "Acme owes Rivera 200,000.00"]
}

test "if nobody is jointly liable, the claimant bears what's left, on a line of its own" {
  var case = settled_for(150_000)
  case.rules.liability = :several
  case.rules.settlement_credit = each(SettlementCredit.all)
  expect due_lines(case, "2021-01-01")
    == ["City owes Rivera 400,000.00", "Acme owes Rivera 200,000.00"]
  expect case.deductions() == [
    "Less credit for settlements -150,000.00 -150,000.00 0.00",
    "Less the fault of parties not sued -250,000.00 -250,000.00 0.00",
    "Judgment 600,000.00 600,000.00 0.00",
  ]

  expect recompute(case, date("2021-01-01")).revised.not_sued_share == 250_000
}

test "a threshold uses the ruling's own percentages, and each ruling has its own figure" {
  // With Driver's fault added, City would be above 50% under the revised ruling too.
  var case = driver_fled()
  case.rules.liability = :joint_above(50)
  case.original.fault = Map.of_pairs([("City", 60), ("Driver", 40)])
  expect case.deductions()[1..] == [
    "Less the fault of parties not sued 0.00 -400,000.00 -400,000.00",
    "Judgment 1,000,000.00 600,000.00 -400,000.00",
  ]
}

test "each category follows its own rule of liability" {
  var case = driver_fled()
  case.revised.damages.push(Damages { ..case.revised.damages[0], category: "pain", amount: 1000 })
  case.rules.liability_by_category["medical"] = :several
  expect case.shares() == [400_666.67, 200_333.33]
  expect recompute(case, date("2021-01-01")).revised.not_sued_share == 400_000
}

test "a tie over an odd cent goes against the parties that settled, and then those not sued" {
  var case = settled_for(0)
  case.rules.liability = :several
  case.revised.damages[0].amount = 0.01
  case.revised.fault = Map.of_pairs([("Driver", 50), ("Dunn", 50)])
  expect recompute(case, date("2021-01-01")).revised.not_sued_share == 0
  case.revised.fault = Map.of_pairs([("City", 50), ("Driver", 50)])
  expect recompute(case, date("2021-01-01")).revised.not_sued_share == 0.01
}

test "under amount_paid, that part and a settlement's gap are divided as one sum" {
  // Divided one at a time, both odd cents would go to City.
  var case = settled_for(0)
  case.rules.settlement_credit = :amount_paid
  case.revised.damages[0].amount = 0.04
  case.revised.fault = Map.of_pairs([("City", 25), ("Acme", 25), ("Driver", 25), ("Dunn", 25)])
  expect case.shares() == [0.02, 0.02]
}

test "a settlement for 0 is still a release, and with no list there's no line for it" {
  var case = driver_fled()
  case.not_sued = []
  case.settlements = [Settlement { party: "Driver", amount: 0 }]
  expect case.deductions()[1..] == [
    "Less credit for settlements -400,000.00 -400,000.00 0.00",
    "Judgment 600,000.00 600,000.00 0.00",
  ]
}
