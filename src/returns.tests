// The warning about money that the claimant returned needlessly.
import ./case { Case }
import ./money { Amount }
import ./samples { date, joint_case, paid_on }
import /judgment { recompute }
import ./report

const warning = "This earns no interest. If a payment bounced, leave out both it and its return."

// City pays the whole judgment on the first day, and Rivera pays it that much.
fn handed_back(on: Str, amount: Amount) -> Case {
  Case {
    ..joint_case([("City", 60), ("Acme", 40)]),
    payments: [
      paid_on("2021-01-01", "City", "Rivera", 1_000_000),
      paid_on(on, "Rivera", "City", amount),
    ],
  }
}

// Returns what's printed before "The award".
fn opening(case: Case) -> Text {
  report.summary(case, recompute(case, date("2023-01-01"))).cut_text("\n\nThe award\n").0
}

test "a payment that's handed back is listed after what's due, even once it's repaid" {
  var case = handed_back("2021-01-02", 1_000_000)
  listed = """
    Returned needlessly under the revised ruling
      Rivera to City on 2021-01-02  1,000,000.00
      {warning}
    """
  expect opening(case) == """
    Due on 2023-01-01 under the revised ruling
      City owes Rivera  1,000,000.00
      Acme owes City      480,000.00

    {listed}
    """

  case.payments.push(paid_on("2022-01-01", "City", "Rivera", 1_000_000))
  expect opening(case) == """
    Due on 2023-01-01 under the revised ruling
      Acme owes City  480,000.00

    {listed}
    """
}

test "only what's above the refund under the revised ruling is listed" {
  var case = handed_back("2021-01-01", 1_000_000)
  case.revised.damages[0].amount = 600_000
  expect opening(case) == """
    Due on 2023-01-01 under the revised ruling
      City owes Rivera  600,000.00
      Acme owes City    288,000.00

    Returned needlessly under the revised ruling
      Rivera to City on 2021-01-01  600,000.00
      {warning}
    """

  case.payments[1].amount = 400_000
  expect opening(case) == """
    Due on 2023-01-01 under the revised ruling
      Acme owes City  288,000.00
    """
}
