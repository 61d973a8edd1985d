// What a defendant is owed for paying other defendants, or their shares.
import ./case { Case }
import /judgment { recompute }
import ./money { Amount, Money, Percent, Percentage, whole }
import ./samples { date, due_lines, paid_at_once, paid_on, workings }

test "two defendants that are out as much from the same day are owed as much" {
  var case = paid_at_once(
    [("City", 25), ("Acme", 25), ("Bolt", 25), ("Dunn", 25)],
    [("City", 250_000), ("Acme", 250_000), ("Bolt", 250_000), ("Dunn", 250_000)],
  )
  case.revised.fault = Map.of_pairs([("City", 10), ("Acme", 10), ("Bolt", 40), ("Dunn", 40)])
  expect due_lines(case, "2023-01-01") == [
    "Bolt owes City 90,000.00",
    "Bolt owes Acme 90,000.00",
    "Dunn owes City 90,000.00",
    "Dunn owes Acme 90,000.00",
  ]
}

test "a day's covers are one debt in the workings, even if it's repaid in between" {
  var case = paid_at_once([("City", 60), ("Acme", 40)], [("City", 700_000)])
  case.payments += [
    paid_on("2021-01-01", "Acme", "City", 100_000),
    paid_on("2021-01-01", "City", "Acme", 1000),
    paid_on("2021-01-01", "City", "Rivera", 50_000),
    paid_on("2022-01-01", "City", "Rivera", 20_000),
  ]
  expect workings(case, "2023-01-01").ends_with("""
    Acme to City: paid on its behalf
      Principal                           150,000.00
      Interest from 2021-01-01             10,000.00
      Acme paid principal on 2021-01-01  -100,000.00
      Balance                              60,000.00

    Acme to City: overpayment
      Principal                 1,000.00
      Interest from 2021-01-01    200.00
      Balance                   1,200.00

    Acme to City: paid on its behalf
      Principal                 20,000.00
      Interest from 2022-01-01   2,000.00
      Balance                   22,000.00

    """)
}

test "a reimbursement earns from the payment, even if the share wouldn't have earned yet" {
  var case = paid_at_once([("City", 60), ("Acme", 40)], [("City", 1_000_000)])
  case.revised.damages[0].interest_from = date("2023-01-01")
  case.original = case.revised
  expect due_lines(case, "2023-01-01") == ["Acme owes City 480,000.00"]
}

test "covers from different days are rounded down apart, and those of one day together" {
  var case = paid_at_once([("City", 60), ("Acme", 40)], [("City", 600_000.09), ("City", 0.09)])
  expect due_lines(case, "2023-01-01") == ["Acme owes Rivera 479,999.78", "Acme owes City 0.21"]
  case.payments[1].date = date("2021-01-02")
  expect due_lines(case, "2023-01-01") == ["Acme owes Rivera 479,999.80", "Acme owes City 0.20"]
}

test "money that one defendant paid through another is a reimbursement, and earns as one" {
  var case = paid_at_once([("City", 60), ("Acme", 40)], [("City", 1_000_000)])
  case.payments.insert(0, paid_on("2021-01-01", "Acme", "City", 400_000))
  case.revised.damages[0].amount = 0
  case.rules.refunds_earn_interest = false
  expect due_lines(case, "2023-01-01")
    == ["Rivera must return to City 1,000,000.00", "City owes Acme 480,000.00"]
}

// Each pays an equal share. The appeal moves half of the first half's fault to the rest.
fn shifted_on_appeal(names: [Text]) -> Case {
  fault = whole / names.size
  var case = paid_at_once(
    names.map(name => (name, Percent(Percentage.units(fault)))),
    names.map(name => (name, Amount(Money.units(100_000_000 / names.size)))),
  )
  for at, name in names {
    case.revised.fault[name] =
      Percentage.units(if at < names.size / 2 { fault / 2 } else { fault * 3 / 2 })
  }

  case
}

test "among fifty defendants, each loses less than a cent for each that owes it" {
  names = List.filled_by(50, at => "D{at + 1}")
  case = shifted_on_appeal(names)
  listed = recompute(case, date("2023-01-01")).revised.reimbursements
  expect due_lines(case, "2023-01-01").size == 625
  for name in names[..25] {
    owed = listed.filter(each => each.to == name)
    expect owed.map(each => each.from) == names[25..]
    expect 11_999.75 <= owed.sum(each => each.amount) <= 12_000
  }
}
