import ./samples { day, payment, ruling, sample_case }

// Changes the sample case, and returns the message that it's then refused with.
fn refusal(change: fn(edit Case)) -> Text {
  var case = sample_case()
  change(edit case)
  case.validate(day(100)) catch problem { return "{problem}" }
  "accepted"
}

test "each party has one role" {
  expect refusal(case => case.defendants.clear()) == "the case has no defendants"
  name = each("City", "Rivera")
  message = "\"{name}\" is named as more than one party"
  expect refusal(case => case.defendants.push(name)) == message
  expect refusal(case => case.settlements.push(Settlement { party: name, amount: 1 })) == message
}

test "a party with two settlements is refused, whatever the amounts" {
  amounts: List<(Amount, Amount)> = [(300_000, 300_000), (200_000, 100_000), (300_000, 0)]
  for (first, second) in amounts {
    settlements = [first, second].map(amount => Settlement { party: "Dunn", amount })
    expect refusal(case => case.settlements = settlements)
      == `"Dunn" is listed more than once in settlements: give its total once`
  }
}

test "a party that wasn't sued has no other role" {
  name = each("City", "Rivera", "Dunn", "Driver")
  expect refusal(case => {
    case.settlements.push(Settlement { party: "Dunn", amount: 150_000 })
    case.not_sued = ["Driver", name]
  }) == "\"{name}\" is named as more than one party"
}

test "either ruling may find fault with a party that wasn't sued, and neither has to" {
  fault = ruling(1, [("Driver", 60), ("City", 40)])
  expect refusal(case => case.not_sued = ["Driver"]) == "accepted"
  expect refusal(case => case = Case { ..case, not_sued: ["Driver"], original: fault })
    == "accepted"
  expect refusal(case => case = Case { ..case, not_sued: ["Driver"], revised: fault }) == "accepted"
}

test "a payment can't name a party that wasn't sued" {
  (from, to) = each(("Driver", "Rivera"), ("City", "Driver"))
  expect refusal(case => {
    case.not_sued = ["Driver"]
    case.payments.push(payment(1, from, to, 1))
  }) == `payment 1 names "Driver", who isn't the claimant or a defendant`
}

test "fault adds up to 100% among known parties" {
  expect refusal(case => case.revised.fault["Bolt"] = 24.9999)
    == "fault in the revised ruling adds up to 99.9999%, and not 100%"
  expect refusal(case => case.original = ruling(1, [("city", 100)]))
    == `the original ruling finds fault with "city", who isn't a party and hasn't settled`
      + ": if it was never sued, list it in not_sued"
  expect refusal(case => {
    case.settlements.push(Settlement { party: "Dunn", amount: 0 })
    case.revised = ruling(1, [("Dunn", 60), ("Rivera", 40)])
  }) == "accepted"
}

test "categories match across the rulings and the rules" {
  expect refusal(case => case.revised.damages += case.original.damages)
    == `the revised ruling lists "medical" twice`
  expect refusal(case => case.revised.damages.clear())
    == `the revised ruling leaves out "medical": if that was struck, list it as 0`
  expect refusal(case => case.original.damages.clear()) == "accepted"
  expect refusal(case => case.rules.liability_by_category["pain"] = :joint)
    == `the rules name "pain", which neither ruling awards`
}

test "a payment passes between two parties, by the statement's date" {
  expect refusal(case => case.payments.push(payment(100, "City", "Rivera", 1))) == "accepted"
  expect refusal(case => case.payments.push(payment(101, "City", "Rivera", 1)))
    == "payment 1 is dated after 2024-04-10"
  expect refusal(case => case.payments.push(payment(1, "City", "City", 1)))
    == "payment 1 is from a party to itself"
  (from, to) = each(("Dunn", "City"), ("City", "Dunn"))
  expect refusal(case => case.payments.push(payment(1, from, to, 1)))
    == `payment 1 names "Dunn", who isn't the claimant or a defendant`
}

test "there's one rate at a time" {
  expect refusal(case => case.rates.clear())
    == "the case has no interest rates: for no interest, list a rate of 0"
  expect refusal(case => case.rates.push(Rate { from: day(0), percent: 1 }))
    == "two interest rates start on 2024-01-01"
}

test "both rulings have an entry or neither does, and the revised one isn't earlier" {
  entry = Entry { date: day(1) }
  expect refusal(case => case.original.entry = entry)
    == "the revised ruling has no entry: give one in both, or neither"
  expect refusal(case => case.revised.entry = entry)
    == "the original ruling has no entry: give one in both, or neither"
  expect refusal(case => {
    case.original.entry = entry
    case.revised.entry = Entry { date: day(0) }
  }) == "the revised entry, 2024-01-01, is earlier than the original entry, 2024-01-02"

  later = each(1, 2, 101)
  expect refusal(case => {
    case.original.entry = entry
    case.revised.entry = Entry { date: day(later) }
  }) == "accepted"
}

test "interest can't be added yearly without entries" {
  expect refusal(case => case.rules.add_interest = :yearly)
    == `add_interest is "yearly", but the rulings have no entries`
  expect refusal(case => case.rules.add_interest = :never) == "accepted"
}

test "totals stay within what can be counted" {
  most = money.max_amount
  limit = "add up to more than 1,000,000,000,000.00"
  largest = payment(1, "City", "Rivera", most)
  expect refusal(case => case.payments = [largest]) == "accepted"
  expect refusal(case => case.payments = [largest, payment(1, "City", "Rivera", 0.01)])
    == "the payments {limit}"
  expect refusal(case => {
    for party in ["Dunn", "Eads"] { case.settlements.push(Settlement { party, amount: most }) }
  }) == "the settlements {limit}"

  expect refusal(case => {
    case.revised.damages.push(Damages { category: "pain", amount: most, interest_from: day(0) })
  }) == "the revised damages {limit}"
}

test "rules are read from JSON" {
  text = `{"liability":"joint","liability_by_category":{"pain":{"joint_above":50}},`
    + `"settlement_credit":"amount_paid"}`
  expect json.decode_strict<Rules>(text) == Rules {
    liability: :joint,
    liability_by_category: Map.of_pairs([("pain", :joint_above(50))]),
    settlement_credit: :amount_paid,
  }
}
