// Interest after a judgment is entered.
import ./case { Case, Entry, Rules }
import /judgment { recompute }
import ./rates { Rate }
import ./samples { date, due_lines, entered, million_case }

// City has all the fault for 1,000,000.00, which earns 10% from 2021-01-01. Both rulings were
// entered a year later.
fn city_case() -> Case {
  var case = entered(million_case(["City"], [("City", 100)]), "2022-01-01")
  case.rules = Rules { liability: :joint_above(50), settlement_credit: :fault_share }
  case
}

fn Case.dues(self) -> List<Text> { due_lines(self, "2024-01-01") }

test "an entry's percent replaces the rates from its date, including any that start later" {
  var case = entered(city_case(), "2022-01-01", 5)
  case.rates.push(Rate { from: date(each("2022-01-01", "2023-01-01")), percent: 50 })
  expect case.dues() == ["City owes Rivera 1,200,000.00"]
}

test "a debt that starts on or after an entry with a percent needs no other rate" {
  var case = entered(city_case(), each("2020-06-01", "2021-01-01"), 5)
  case.rates[0].from = date("2023-01-01")
  expect case.dues() == ["City owes Rivera 1,150,000.00"]
  case.rates.clear()
  expect case.dues() == ["City owes Rivera 1,150,000.00"]

  case.revised.entry = Entry { date: date("2021-01-02"), percent: 5 }
  expect case.dues() fails :no_rate_on(_)
  case.revised.entry = Entry { date: date("2021-01-01") }
  expect case.dues() fails :no_rates
}
