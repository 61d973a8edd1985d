// Interest after a judgment is entered.
import ./case { Case, Damages, Entry, Rules }
import /judgment { recompute }
import ./money { Money }
import ./rates { Rate }
import ./samples { date, due_lines, entered, million_case, paid_on, printed_lines, workings }

// City has all the fault for 1,000,000.00, which earns 10% from 2021-01-01. Both rulings were
// entered a year later.
fn city_case() -> Case {
  entered(million_case(["City"], [("City", 100)], :joint_above(50)), "2022-01-01")
}

fn yearly(case: Case) -> Case {
  Case { ..case, rules: Rules { ..case.rules, add_interest: :yearly } }
}

// What the revised ruling adds to each share.
fn Case.additions(self, as_of: Str) -> List<List<Text>> {
  recompute(self, date(as_of)).revised.ledger.shares.map(debt => {
    debt.additions.map(addition => "{addition.amount} on {addition.date}")
  })
}

// The lines of "The award" from "Judgment" up to the payments.
fn Case.award_lines(self, as_of: Str) -> List<Text> {
  printed_lines(self, as_of).filter(line => {
    ["Judgment", "Interest", "Prejudgment", "Post-judgment"].any(word => line.starts_with(word))
  })
}

test "an entry's percent replaces the rates from its date, including any that start later" {
  var case = entered(city_case(), "2022-01-01", 5)
  case.rates.push(Rate { from: date(each("2022-01-01", "2023-01-01")), percent: 50 })
  expect due_lines(case, "2024-01-01") == ["City owes Rivera 1,210,000.00"]
}

test "a debt that starts on or after an entry with a percent needs no other rate" {
  var case = entered(city_case(), each("2020-06-01", "2021-01-01"), 5)
  case.rates[0].from = date("2023-01-01")
  expect due_lines(case, "2024-01-01") == ["City owes Rivera 1,150,000.00"]
  case.rates.clear()
  expect due_lines(case, "2024-01-01") == ["City owes Rivera 1,150,000.00"]

  case.revised.entry = Entry { date: date("2021-01-02"), percent: 5 }
  expect due_lines(case, "2024-01-01") fails :no_rate_on(_)
  case.revised.entry = Entry { date: date("2021-01-01") }
  expect due_lines(case, "2024-01-01") fails :no_rates
}

test "each ruling's interest is divided at its own entry" {
  var case = city_case()
  case.rules.add_interest = :never
  case.revised.entry = Entry { date: date("2023-01-01") }
  expect case.award_lines("2024-01-01") == [
    "Judgment 1,000,000.00 1,000,000.00 0.00",
    "Prejudgment interest 100,000.00 200,000.00 100,000.00",
    "Post-judgment interest 200,000.00 100,000.00 -100,000.00",
  ]
}

test "before the entry, all interest is prejudgment interest" {
  expect due_lines(city_case(), "2021-03-15") == ["City owes Rivera 1,020,000.00"]
  expect city_case().award_lines("2021-03-15")[1..]
    == ["Prejudgment interest 20,000.00 20,000.00 0.00", "Post-judgment interest 0.00 0.00 0.00"]
}

test "without entries, interest has one line" {
  var case = city_case()
  (case.original.entry, case.revised.entry) = (none, none)
  expect case.award_lines("2024-01-01")[1..] == ["Interest 300,000.00 300,000.00 0.00"]
  outcome = recompute(case, date("2024-01-01")).revised
  expect (outcome.prejudgment_interest, outcome.post_judgment_interest) == (300_000, 0)
}

test "the whole judgment earns from its entry, unless the rules keep interest simple" {
  var case = city_case()
  expect due_lines(case, "2024-01-01") == ["City owes Rivera 1,320,000.00"]
  expect case.award_lines("2024-01-01") == [
    "Judgment 1,000,000.00 1,000,000.00 0.00",
    "Prejudgment interest 100,000.00 100,000.00 0.00",
    "Post-judgment interest 220,000.00 220,000.00 0.00",
  ]

  case.rules.add_interest = :never
  expect due_lines(case, "2024-01-01") == ["City owes Rivera 1,300,000.00"]
}

test "each ruling has its own entry date and rate" {
  var case = entered(city_case(), "2022-01-01", 5)
  case.revised.damages[0].amount = 600_000
  case.revised.entry = Entry { date: date("2023-01-01"), percent: 4 }
  expect due_lines(case, "2024-01-01") == ["City owes Rivera 748,800.00"]
  expect case.award_lines("2024-01-01")[1..] == [
    "Prejudgment interest 100,000.00 120,000.00 20,000.00",
    "Post-judgment interest 110,000.00 28,800.00 -81,200.00",
  ]
}

test "only the interest that's still unpaid is added" {
  var case = entered(city_case(), "2023-01-01")
  case.payments.push(paid_on("2022-01-01", "City", "Rivera", 400_000))
  expect case.additions("2024-01-01") == [["70000.00 on 2023-01-01"]]
  expect due_lines(case, "2024-01-01") == ["City owes Rivera 847,000.00"]
  expect case.award_lines("2024-01-01")[1] == "Prejudgment interest 170,000.00 170,000.00 0.00"

  case.rules.apply_payments = :principal_first
  expect case.additions("2024-01-01") == [["160000.00 on 2023-01-01"]]
  expect due_lines(case, "2024-01-01") == ["City owes Rivera 836,000.00"]
  case.payments[0].amount = 1_000_000
  expect due_lines(case, "2024-01-01") == ["City owes Rivera 110,000.00"]
  case.payments[0].amount = 1_100_000
  expect due_lines(case, "2024-01-01") == ["Nobody owes anything."]
  expect due_lines(yearly(case), "2024-01-01") == ["Nobody owes anything."]
}

test "interest is added on the statement's own day, and not if the entry is later" {
  expect city_case().additions("2022-01-01") == [["100000.00 on 2022-01-01"]]
  expect city_case().additions("2021-12-31") == [[]]
}

// City pays the whole judgment on the day that it's entered, though Acme has 40% of the fault.
fn paid_at_entry() -> Case {
  var case = Case { ..city_case(), defendants: ["City", "Acme"] }
  case.original.fault = Map.of_pairs([("City", 60), ("Acme", 40)])
  case.revised = case.original
  case.payments.push(paid_on("2022-01-01", "City", "Rivera", 1_100_000))
  case
}

test "interest is added before that day's payments, and a reimbursement earns the entry's rate" {
  case = paid_at_entry()
  expect case.additions("2024-01-01") == [["60000.00 on 2022-01-01"], ["40000.00 on 2022-01-01"]]
  expect due_lines(case, "2024-01-01") == ["Acme owes City 528,000.00"]
  expect due_lines(entered(case, "2022-01-01", 5), "2024-01-01") == ["Acme owes City 484,000.00"]
}

test "up to a trillion may be added under each ruling, counting all its debts" {
  var case = city_case()
  case.rates[0].percent = 100
  case.original.damages[0].amount = money.max_amount
  expect due_lines(case, "2024-01-01") == ["City owes Rivera 6,000,000.00"]

  // Under the revised ruling, nearly all of this payment is a refund, which earns for 366 days.
  case.payments.push(paid_on("2021-01-01", "City", "Rivera", money.max_amount))
  case.revised.entry = Entry { date: date("2022-01-02") }
  expect due_lines(case, "2024-01-01") fails :too_much_interest_added(:revised, _)

  // Under the original ruling, neither of two shares is over the limit by itself.
  case = Case { ..paid_at_entry(), rates: case.rates, payments: [] }
  case.original.damages[0].amount = money.max_amount
  case.original.damages[0].interest_from = date("2020-12-31")
  case.rates.push(Rate { from: date("2020-12-31"), percent: 0.0001 })
  expect due_lines(case, "2024-01-01") fails :too_much_interest_added(:original, _)
}

test "under the yearly rule, interest is added on each anniversary too" {
  expect due_lines(yearly(city_case()), "2024-01-01") == ["City owes Rivera 1,331,000.00"]
}

test "a reimbursement that arose after the entry compounds too, if it earns at all" {
  var case = yearly(paid_at_entry())
  expect due_lines(case, "2024-01-01") == ["Acme owes City 532,400.00"]
  case.rules.reimbursements_earn_interest = false
  expect due_lines(case, "2024-01-01") == ["Acme owes City 440,000.00"]
}

test "a refund's added interest is money that the claimant holds" {
  var case = Case { ..yearly(paid_at_entry()), payments: [] }
  case.revised.fault = Map.of_pairs([("City", 30), ("Acme", 70)])
  case.payments.push(paid_on("2021-01-01", "City", "Rivera", 1_000_000))
  case.rules.refunds_earn_interest = each(true, false)
  expect due_lines(case, "2024-01-01")
    == ["Acme owes Rivera 931,700.00", "Rivera must return to City 931,700.00"]

  case.revised.damages[0].amount = 600_000
  refund = if case.rules.refunds_earn_interest { "1,091,420.00" } else { "959,020.00" }
  expect due_lines(case, "2024-01-01")
    == ["Acme owes Rivera 559,020.00", "Rivera must return to City {refund}"]
}

test "the cents that rounding leaves the shares above the refunds compound like any principal" {
  // Three defendants that were then cleared paid it all before any interest ran.
  var case = yearly(entered(city_case(), "2021-03-07"))
  case.defendants += ["Acme", "Bolt", "Crane"]
  case.payments = [("Acme", 33_333_333), ("Bolt", 33_333_333), ("Crane", 33_333_334)].map(
    ((from, cents)) => paid_on("2021-01-01", from, "Rivera", Money.units(cents))
  )

  (as_of, kept) = each(("2024-01-01", 2), ("2051-01-01", 17))
  outcome = recompute(case, date(as_of)).revised
  expect (outcome.still_owed - outcome.must_return).units == kept
}

test "February 29's anniversary is February 28 in other years, and fractions of a cent carry" {
  var case = yearly(entered(city_case(), "2020-02-29"))
  case.rates[0].from = date("2020-01-01")
  case.original.damages[0].amount = 1000
  case.original.damages[0].interest_from = date("2020-01-01")
  case.revised = case.original
  expect due_lines(case, "2024-03-01") == ["City owes Rivera 1,488.54"]
  expect case.additions("2024-03-01")[0] == [
    "16.16 on 2020-02-29",
    "101.62 on 2021-02-28",
    "111.77 on 2022-02-28",
    "122.96 on 2023-02-28",
    "135.62 on 2024-02-29",
  ]
}

test "a category earns only from its own date, even after the entry" {
  var case = yearly(city_case())
  later = Damages { category: "pain", amount: 500_000, interest_from: date("2022-10-20") }
  case.original.damages.push(later)
  case.revised = case.original
  expect case.additions("2024-01-01")[1] == ["10000.00 on 2023-01-01", "51000.00 on 2024-01-01"]
  expect due_lines(case, "2024-01-01") == ["City owes Rivera 1,892,000.00"]
  expect case.award_lines("2024-01-01")[1..] == [
    "Prejudgment interest 100,000.00 100,000.00 0.00",
    "Post-judgment interest 292,000.00 292,000.00 0.00",
  ]
}

test "a case is refused from the day that its added interest passes a trillion" {
  var case = yearly(city_case())
  case.rates[0].percent = 100
  expect due_lines(case, "2040-12-31").size == 1
  as_of = each("2041-01-01", "9999-12-31")
  message = due_lines(case, as_of).join("") catch problem { "{problem}" }
  expect message
    == "by 2041-01-01, the interest added to principal under the revised ruling comes to more than "
      + "1,000,000,000,000.00"
}

test "anniversaries run to the end of the calendar" {
  var case = yearly(entered(city_case(), "2022-12-31", 0.0001))
  expect case.additions("9999-12-31")[0].size == 9999 - 2021
}

test "the workings show an addition before that day's payments" {
  expect workings(paid_at_entry(), "2024-01-01") == """

    City to Rivera: medical
      Principal                                                600,000.00
      Interest from 2021-01-01                                  60,000.00
      Added 60,000.00 of interest to principal on 2022-01-01         0.00
      City paid principal on 2022-01-01                       -660,000.00
      Balance                                                        0.00

    Acme to Rivera: medical
      Principal                                                400,000.00
      Interest from 2021-01-01                                  40,000.00
      Added 40,000.00 of interest to principal on 2022-01-01         0.00
      City paid principal on 2022-01-01                       -440,000.00
      Balance                                                        0.00

    Acme to City: paid on its behalf
      Principal                 440,000.00
      Interest from 2022-01-01   88,000.00
      Balance                   528,000.00

    """
}
