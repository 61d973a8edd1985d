import ./case { Settlement }
import ./money { Amount }
import ./samples { day, due_lines, million_case, ruling, sample_case }

fn first_category(case: Case) -> Category { Award(case, case.revised).categories[0] }

fn Category.amounts(self) -> List<Money> { @shares.map(share => share.amount) }

test "damages are divided by fault, and the claimant bears its own" {
  case = Case {
    ..sample_case(),
    revised: ruling(1000, [("Acme", 30), ("Rivera", 10), ("City", 60)]),
  }

  expect first_category(case).amounts() == [600, 300, 0]
  expect first_category(case).claimant_share == 100
}

test "a claimant with most of the fault still recovers the rest" {
  case = million_case(["City"], [("City", 40), ("Rivera", 60)], :joint)
  expect due_lines(case, "2023-01-01") == ["City owes Rivera 480,000.00"]
}

test "a tie over an odd cent goes against the claimant, and then the defendant listed first" {
  var case = Case { ..sample_case(), revised: ruling(0.01, [("City", 50), ("Rivera", 50)]) }
  expect first_category(case).amounts() == [0, 0, 0]
  case.revised = ruling(0.01, [("Bolt", 50), ("Acme", 50)])
  expect first_category(case).amounts() == [0, 0.01, 0]
}

fn joint_under(liability: Liability) -> List<Text> {
  var case = Case { ..sample_case(), revised: ruling(1000, [("City", 50.0001), ("Acme", 49.9999)]) }
  case.rules.liability = liability
  first_category(case).shares.filter(share => share.is_joint).map(share => share.defendant)
}

test "each rule of liability, at its threshold" {
  expect joint_under(:several) == []
  expect joint_under(:joint_above(49.9999)) == ["City"]
  expect joint_under(:joint_at_least(50.0001)) == ["City"]
  expect joint_under(:joint_above(50.0001)) == []
}

test "a defendant with no fault is never jointly liable" {
  expect joint_under(each(Liability.joint, :joint_at_least(0))) == ["City", "Acme"]
}

test "a category's own rule overrides the general one" {
  var rules = Rules { liability: :joint, settlement_credit: :fault_share }
  rules.liability_by_category["pain"] = :several
  expect is_jointly_liable(rules, "medical", 1)
  expect not is_jointly_liable(rules, "pain", 100)
}

// Dunn's share of the fault comes to 200.00, and City alone is jointly liable.
fn settled_for(amount: Amount, rule: SettlementCredit) -> Case {
  Case {
    ..sample_case(),
    revised: ruling(1000, [("City", 60), ("Acme", 20), ("Dunn", 20)]),
    settlements: [Settlement { party: "Dunn", amount }],
    rules: Rules { liability: :joint_above(50), settlement_credit: rule },
  }
}

test "under fault_share, the claimant bears a low settlement" {
  expect first_category(settled_for(80, :fault_share)).amounts() == [600, 200, 0]
}

test "under amount_paid, only jointly liable defendants bear a low settlement" {
  var case = settled_for(80, :amount_paid)
  expect first_category(case).amounts() == [720, 200, 0]
  case.rules.liability = :joint
  expect first_category(case).amounts() == [690, 230, 0]
  case.rules.liability = :several
  expect first_category(case).amounts() == [600, 200, 0]
}

test "a high settlement reduces every share under either rule" {
  case = settled_for(600, each(SettlementCredit.all))
  expect first_category(case).amounts() == [300, 100, 0]
  expect Award(case, case.revised).settlement_surplus == 0
}

test "a settlement above the award leaves a surplus" {
  case = settled_for(1000.01, each(SettlementCredit.all))
  expect first_category(case).amounts() == [0, 0, 0]
  expect Award(case, case.revised).settlement_surplus == 0.01
}

test "a settlement is spread over the categories in proportion to them" {
  var case = settled_for(80, :amount_paid)
  case.revised.damages.push(Damages { category: "pain", amount: 3000, interest_from: day(0) })
  case.rules.liability_by_category["pain"] = :several
  expect Award(case, case.revised).categories.map(category => category.amounts())
    == [[780, 200, 0], [1800, 600, 0]]
}
