import ./rates { Rate }
import ./samples { date, day }

// At 10% a year, 36,500.00 earns 10.00 a day.
fn debt_of(amount: NonNegative, interest_from: Date = day(0)) -> Debt {
  terms = Terms { debtor: "City", creditor: "Rivera", basis: :overpayment, amount, interest_from }
  Debt(terms, Frozen.of(Schedule([Rate { from: day(0), percent: 10 }])), day(0))
}

test "paid principal stops earning on the day it's paid" {
  var debt = debt_of(36_500)
  debt.advance(day(10))
  expect debt.pay("City", :principal, 18_250) == 18_250
  debt.advance(day(20))
  expect debt.interest == 150
  expect debt.balance() == 18_400
}

test "unpaid interest earns nothing" {
  var debt = debt_of(36_500)
  debt.advance(day(10))
  _ = debt.pay("City", :principal, 36_500)
  debt.advance(day(5000))
  expect debt.balance() == 100
}

test "added interest leaves the balance alone, and then earns and is paid as principal" {
  var debt = debt_of(36_500)
  debt.advance(day(365))
  _ = debt.pay("City", :interest, 1825)
  debt.add_interest()
  debt.add_interest()
  expect debt.additions == [Addition { date: day(365), amount: 1825 }]
  expect (debt.due(:principal), debt.due(:interest), debt.interest) == (38_325, 0, 3650)
  debt.advance(day(366))
  expect debt.due(:interest) == 10.50
  expect debt.pay("City", :principal, 50_000) == 38_325
}

test "a payment takes no more than is due" {
  var debt = debt_of(36_500)
  debt.advance(day(10))
  expect debt.pay("City", :interest, 500) == 100
  expect debt.pay("City", :interest, 500) == 0
  expect debt.credits == [Credit { date: day(10), payer: "City", part: :interest, amount: 100 }]
}

test "principal that's paid before interest starts never earns any" {
  var debt = debt_of(73_000, interest_from: day(10))
  _ = debt.pay("City", :principal, 36_500)
  debt.advance(day(11))
  expect debt.interest == 10
}

test "fractions of a cent carry over, and are rounded down just once" {
  var debt = debt_of(10)
  for today in 1..=364 { debt.advance(day(today)) }
  expect debt.interest == 0.99
  debt.advance(day(365))
  expect debt.interest == 1
}

test "the largest amount fits at the highest rate over the whole calendar" {
  first = date("0000-01-01")
  terms = Terms { ..debt_of(money.max_amount).terms, interest_from: first }
  debt = Debt(terms, Frozen.of(Schedule([Rate { from: first, percent: 100 }])), date("9999-12-31"))
  expect debt.interest == 10_006_641_095_890_410.95
}
