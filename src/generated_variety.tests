// Checks that the generated cases reach what the tests that use them are meant to try.
import ./generated {
  generated_case, last_day, outcome_on, interest_free_refunds_case, refund_percent_case,
}
import ./money { whole }
import ./samples { refund_interest_of }

test "the generated cases come in every shape" {
  cases = List.filled_by(300, seed => generated_case(seed))
  expect Set.of(cases.map(case => Int(case.defendants.size))) == Set.of([1, 2, 3, 4, 5, 6, 7])
  expect Set.of(cases.map(case => Int(case.revised.damages.size))) == Set.of([0, 1, 2, 3, 4, 5, 6])
  expect Set.of(cases.flat_map(case => case.payments.map(each => each.date))).size >= 200
  expect cases.count(case => case.payments.size >= 15) >= 10
  expect cases.count(case => case.not_sued.count(name => case.revised.fault_of(name) > 0) == 2)
    >= 10
  expect cases.count(case => case.original.damages.size < case.revised.damages.size) >= 10
}

test "the generated cases reach every kind of outcome" {
  outcomes = List.filled_by(300, seed => outcome_on(generated_case(seed)))
  expect outcomes.count(each => each.still_owed > 0 and each.must_return > 0) >= 10
  expect outcomes.count(each => each.still_owed == 0) >= 10
  expect outcomes.count(each => each.award.settlement_surplus > 0) >= 10
  expect outcomes.count(each => {
    each.ledger.shares.any(debt => debt.credits.any(credit => credit.payer != debt.terms.debtor))
  }) >= 10

  expect outcomes.count(each => {
    each.ledger.repayments.any(debt => debt.terms.basis == :cover and debt.paid() > 0)
  }) >= 10
}

test "the generated cases add interest to every kind of debt, some of it more than once" {
  ledgers =
    List.filled_by(300, seed => outcome_on(interest_free_refunds_case(seed), last_day + 200).ledger)
  debts = ledgers.flat_map(each => each.shares + each.repayments)
  expect debts.count(debt => debt.terms.basis == :cover and debt.interest_added > 0) >= 10
  expect debts.count(debt => debt.terms.debtor == "Rivera" and debt.interest_added > 0) >= 10
  expect debts.count(debt => debt.additions.size >= 2) >= 10
  expect debts.count(debt => debt.principal_paid > debt.terms.amount) >= 10
  expect debts.count(debt => {
    debt.additions.any(addition => debt.credits.any(credit => credit.date == addition.date))
  }) >= 10
}

test "the cases with interest-free refunds top up several defendants' refunds" {
  outcomes = List.filled_by(300, seed => outcome_on(interest_free_refunds_case(seed)))
  expect outcomes.count(each => {
    each.positions.count(position => refund_interest_of(each, position.defendant) > 0) >= 2
  }) >= 20
}

test "the cases with a refund_percent have several refunds that earn more than it" {
  expect List.filled_by(300, seed => refund_percent_case(seed)).count(case => {
    units = case.rules.refund_percent?.units else panic("such a case has one")
    units > 0
      and outcome_on(case).ledger.repayments.count(debt => {
        days = debt.as_of.day_number() - debt.terms.interest_from.day_number()
        most = i128((debt.terms.amount + debt.interest_added).units) * units * days / (365 * whole)
        debt.terms.debtor == "Rivera" and debt.interest.units > most
      }) >= 2
  }) >= 10
}
