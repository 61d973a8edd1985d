import ./src/samples { day, payment, ruling, sample_case }

// City pays 44,000.00 on day 10, when its revised share and the interest come to 36,600.00.
fn overpaid() -> Case {
  Case { ..sample_case(), payments: [payment(10, "City", "Rivera", 44_000)] }
}

test "the claimant may owe one defendant a refund while others still owe it" {
  outcome = recompute(overpaid(), day(20)).revised
  expect (outcome.net_award, outcome.interest, outcome.received) == (73_000, 300, 44_000)
  expect (outcome.still_owed, outcome.must_return) == (36_700, 7420.27)
  expect (outcome.judgment, outcome.refund_interest) == (73_000, 20.27)
  expect outcome.reimbursements == []
  expect outcome.positions[0] == Position {
    defendant: "City",
    fault: 50,
    share: 36_500,
    interest: 100,
    paid: 44_000,
    owes: 0,
    collectible: 0,
    refund: 7420.27,
  }
}

test "under joint liability, the same payment is owed back by the other defendants" {
  var case = overpaid()
  case.rules.liability = :joint_at_least(50)
  outcome = recompute(case, day(20)).revised
  expect (outcome.still_owed, outcome.must_return) == (29_280, 0)
  expect outcome.positions.map(position => position.owes) == [0, 14_640, 14_640]
  expect outcome.positions.map(position => position.collectible) == [29_280, 14_640, 14_640]
  expect outcome.reimbursements == [
    Reimbursement { from: "Acme", to: "City", amount: 3710.13 },
    Reimbursement { from: "Bolt", to: "City", amount: 3710.13 },
  ]
}

test "the original ruling is worked out for comparison" {
  outcome = recompute(overpaid(), day(10)).original
  expect outcome.positions.map(position => position.owes) == [36_219.17, 20_054.79, 0]
  expect outcome.must_return == 0
}

test "a settlement surplus is part of what the claimant must return" {
  case = Case { ..overpaid(), settlements: [Settlement { party: "Dunn", amount: 75_000 }] }
  outcome = recompute(case, day(10)).revised
  expect (outcome.still_owed, outcome.must_return) == (0, 44_000 + 2000)
}

test "a case is validated first" {
  expect recompute(overpaid(), day(9)) fails :payment_after_statement(1, _)
}

test "interest never runs on a day that has no rate" {
  var case = sample_case()
  case.rates[0].from = day(1)
  expect recompute(case, day(20)) fails :no_rate_on(_)

  // A payment before the first rate needs a rate only if some of it is owed back with interest.
  case = Case { ..sample_case(), payments: [payment(-5, "City", "Rivera", 36_500)] }
  expect recompute(case, day(20)).revised.positions[0].interest == 0
  case.payments[0].amount += 1
  expect recompute(case, day(20)) fails :no_rate_on(_)
  case.rules.refunds_earn_interest = false
  expect recompute(case, day(20)).revised.must_return == 1
}

test "a rate is needed only once a day of interest has run" {
  var case = sample_case()
  case.rates[0].from = day(5)
  expect recompute(case, day(0)).revised.still_owed == 73_000
  expect recompute(case, day(1)) fails :no_rate_on(_)
}

test "the original ruling needs its rates too" {
  var case = sample_case()
  case.original.damages[0].interest_from = day(-1)
  expect recompute(case, day(20)) fails :no_rate_on(_)
}

test "interest stops once the claimant has collected the whole judgment from those liable" {
  // Everyone is jointly liable for "medical", and only City for "pain". Acme has paid all of the
  // first, and its own share of the second.
  var case = Case { ..sample_case(), payments: [payment(0, "Acme", "Rivera", 73_000 + 18_250)] }
  case.revised.damages.push(Damages { ..case.revised.damages[0], category: "pain" })
  case.rules.liability = :joint
  case.rules.liability_by_category["pain"] = :joint_at_least(50)
  expect recompute(case, day(0)).revised.positions[0].collectible == 54_750

  case.payments.push(payment(0, "City", "Rivera", 54_750))
  outcome = recompute(case, day(100)).revised
  expect (outcome.interest, outcome.still_owed, outcome.must_return) == (0, 0, 0)
  expect outcome.reimbursements == [
    Reimbursement { from: "City", to: "Acme", amount: 36_500 + 1000 },
    Reimbursement { from: "Bolt", to: "City", amount: 18_250 + 500 },
    Reimbursement { from: "Bolt", to: "Acme", amount: 18_250 + 500 },
  ]
}
