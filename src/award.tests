import ./samples { ruling, sample_case }

fn first_category(case: Case) -> Category { Award(case, case.revised).categories[0] }

fn Category.amounts(self) -> List<Money> { @shares.map(share => share.amount) }

test "damages are divided by fault, and the claimant bears its own" {
  case = Case {
    ..sample_case(),
    revised: ruling(1000, [("Acme", 30), ("Rivera", 10), ("City", 60)]),
  }

  expect first_category(case).amounts() == [600, 300, 0]
  expect first_category(case).claimant_share == 100
}

test "a tie over an odd cent goes against the claimant, and then the defendant listed first" {
  var case = Case { ..sample_case(), revised: ruling(0.01, [("City", 50), ("Rivera", 50)]) }
  expect first_category(case).amounts() == [0, 0, 0]
  case.revised = ruling(0.01, [("Bolt", 50), ("Acme", 50)])
  expect first_category(case).amounts() == [0, 0.01, 0]
}

fn joint_under(liability: Liability) -> List<Text> {
  var case = Case { ..sample_case(), revised: ruling(1000, [("City", 50.0001), ("Acme", 49.9999)]) }
  case.rules.liability = liability
  first_category(case).shares.filter(share => share.is_joint).map(share => share.defendant)
}

test "each rule of liability, at its threshold" {
  expect joint_under(:several) == []
  expect joint_under(:joint_above(49.9999)) == ["City"]
  expect joint_under(:joint_at_least(50.0001)) == ["City"]
  expect joint_under(:joint_above(50.0001)) == []
}

test "a defendant with no fault is never jointly liable" {
  expect joint_under(each(Liability.joint, :joint_at_least(0))) == ["City", "Acme"]
}

test "a category's own rule overrides the general one" {
  var rules = Rules { liability: :joint, settlement_credit: :fault_share }
  rules.liability_by_category["pain"] = :several
  expect is_jointly_liable(rules, "medical", 1)
  expect not is_jointly_liable(rules, "pain", 100)
}
