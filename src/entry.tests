// Interest after a judgment is entered.
import ./case { Case, Entry, Rules }
import /judgment { recompute }
import ./rates { Rate }
import ./samples { date, due_lines, entered, million_case, printed_lines }

// City has all the fault for 1,000,000.00, which earns 10% from 2021-01-01. Both rulings were
// entered a year later.
fn city_case() -> Case {
  var case = entered(million_case(["City"], [("City", 100)]), "2022-01-01")
  case.rules = Rules { liability: :joint_above(50), settlement_credit: :fault_share }
  case
}

fn Case.dues(self) -> List<Text> { due_lines(self, "2024-01-01") }

// The lines of "The award" from "Judgment" up to the payments.
fn Case.award_lines(self, as_of: Str = "2024-01-01") -> List<Text> {
  printed_lines(self, as_of).filter(line => {
    ["Judgment", "Interest", "Prejudgment", "Post-judgment"].any(word => line.starts_with(word))
  })
}

test "an entry's percent replaces the rates from its date, including any that start later" {
  var case = entered(city_case(), "2022-01-01", 5)
  case.rates.push(Rate { from: date(each("2022-01-01", "2023-01-01")), percent: 50 })
  expect case.dues() == ["City owes Rivera 1,200,000.00"]
}

test "a debt that starts on or after an entry with a percent needs no other rate" {
  var case = entered(city_case(), each("2020-06-01", "2021-01-01"), 5)
  case.rates[0].from = date("2023-01-01")
  expect case.dues() == ["City owes Rivera 1,150,000.00"]
  case.rates.clear()
  expect case.dues() == ["City owes Rivera 1,150,000.00"]

  case.revised.entry = Entry { date: date("2021-01-02"), percent: 5 }
  expect case.dues() fails :no_rate_on(_)
  case.revised.entry = Entry { date: date("2021-01-01") }
  expect case.dues() fails :no_rates
}

test "each ruling's interest is divided at its own entry" {
  var case = city_case()
  case.revised.entry = Entry { date: date("2023-01-01") }
  expect case.award_lines() == [
    "Judgment 1,000,000.00 1,000,000.00 0.00",
    "Prejudgment interest 100,000.00 200,000.00 100,000.00",
    "Post-judgment interest 200,000.00 100,000.00 -100,000.00",
  ]
}

test "before the entry, all interest is prejudgment interest" {
  expect due_lines(city_case(), "2021-03-15") == ["City owes Rivera 1,020,000.00"]
  expect city_case().award_lines("2021-03-15")[1..]
    == ["Prejudgment interest 20,000.00 20,000.00 0.00", "Post-judgment interest 0.00 0.00 0.00"]
}

test "without entries, interest has one line" {
  var case = city_case()
  (case.original.entry, case.revised.entry) = (none, none)
  expect case.award_lines()[1..] == ["Interest 300,000.00 300,000.00 0.00"]
  outcome = recompute(case, date("2024-01-01")).revised
  expect (outcome.prejudgment_interest, outcome.post_judgment_interest) == (300_000, 0)
}
