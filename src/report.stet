// Writes a Statement for people to read. All that comes from the case goes through a table, which
// keeps control characters in a name from forging a line.
import time { Date }
import unicode { Align }
import ./case { Case }
import ./debt { Debt }
import /judgment { Outcome, Statement }
import ./money { Money, show, show_percent }

pub fn summary(case: Case, statement: Statement) -> Text {
  revised = statement.revised
  var sections: List<Text> = [
    section("Due on {statement.as_of} under the revised ruling", amounts_due(case, revised)),
  ]
  if needless_returns(case, revised) is some(warning) { sections.push(warning) }
  sections += [
    section("The award", comparison(case, statement)),
    section("Each defendant and the claimant, under the revised ruling", positions(revised)),
  ]
  sections.join("\n")
}

// Each row is a label, followed by figures.
fn section(title: Str, rows: [List<Text>]) -> Text {
  columns = rows.map(row => row.size).max() else 0
  alignments = List.filled_by(columns, at => if at == 0 { Align.left } else { :right })
  lines = unicode.format_table(rows, alignments).lines().map(line => "  {line}\n")
  unicode.format_table([[title]], []) + lines.join("")
}

fn amounts_due(case: Case, outcome: Outcome) -> List<List<Text>> {
  var dues = List<(Text, Money)>()
  for position in outcome.positions {
    dues.push(("{position.defendant} owes {case.claimant}", position.owes))
  }

  for position in outcome.positions {
    dues.push(("{case.claimant} must return to {position.defendant}", position.refund))
  }

  dues.push(
    (
      "{case.claimant} must return settlement money above the award",
      outcome.award.settlement_surplus,
    )
  )
  for each in outcome.reimbursements { dues.push(("{each.from} owes {each.to}", each.amount)) }

  dues.retain(((_, amount)) => amount > 0)
  if dues.is_empty() { return [["Nobody owes anything."]] }
  dues.map(((words, amount)) => [words, show(amount)])
}

// A case can't say why money came back. If a payment bounced, its interest shouldn't have stopped.
fn needless_returns(case: Case, outcome: Outcome) -> Text? {
  var rows = List<List<Text>>()
  for debt in outcome.ledger.repayments {
    terms = debt.terms
    if terms.creditor != case.claimant { continue }
    rows.push(["{terms.creditor} to {terms.debtor} on {terms.interest_from}", show(terms.amount)])
  }

  if rows.is_empty() { return none }
  section("Returned needlessly under the revised ruling", rows)
    + "  This earns no interest. If a payment bounced, leave out both it and its return.\n"
}

fn comparison(case: Case, statement: Statement) -> List<List<Text>> {
  var rows: List<List<Text>> = [["", "Original", "Revised", "Change"]]
  for damages in case.revised.damages {
    rows.push(
      compare(statement, damages.category, outcome => damages_in(outcome, damages.category))
    )
  }

  rows += [
    compare(statement, "Less the claimant's fault", outcome => {
      -outcome.award.categories.sum(category => Money(category.claimant_share))
    }),
    compare(statement, "Less credit for settlements", outcome => {
      -outcome.award.categories.sum(category => Money(category.settlement_credit))
    }),
  ]
  if not case.not_sued.is_empty() {
    rows.push(
      compare(statement, "Less the fault of parties not sued", outcome => -outcome.not_sued_share)
    )
  }

  rows.push(compare(statement, "Judgment", outcome => outcome.judgment))
  if case.revised.entry is none {
    rows.push(compare(statement, "Interest", outcome => outcome.interest))
  } else {
    rows += [
      compare(statement, "Prejudgment interest", outcome => outcome.prejudgment_interest),
      compare(statement, "Post-judgment interest", outcome => outcome.post_judgment_interest),
    ]
  }

  rows + [
    compare(statement, "Less payments received", outcome => -outcome.received),
    compare(statement, "Less interest on refunds", outcome => -outcome.refund_interest),
    compare(statement, "Less settlement surplus", outcome => -outcome.award.settlement_surplus),
    compare(statement, "The claimant is still owed", outcome => outcome.still_owed),
    compare(statement, "The claimant must return", outcome => outcome.must_return),
  ]
}

fn compare(statement: Statement, label: Str, figure: fn(Outcome) -> Money) -> List<Text> {
  before = figure(statement.original)
  after = figure(statement.revised)
  [label, show(before), show(after), show(after - before)]
}

// A category that was added on appeal was 0 in the original ruling.
fn damages_in(outcome: Outcome, name: Str) -> Money {
  found = outcome.award.categories.first_where(category => category.damages.category == name)
  found?.damages.amount else 0
}

fn positions(outcome: Outcome) -> List<List<Text>> {
  var rows: List<List<Text>> = [["", "Fault", "Share", "Interest", "Paid", "Owes", "Collectible"]]
  for each in outcome.positions {
    amounts = [each.share, each.interest, each.paid, each.owes, each.collectible]
    rows.push([Text(each.defendant), show_percent(each.fault)] + amounts.map(show))
  }

  rows
}

// Shows how each debt under the revised ruling was paid, so that the figures can be checked by
// hand.
pub fn workings(statement: Statement) -> Text {
  ledger = statement.revised.ledger
  (ledger.shares + ledger.repayments).map(debt => "\n" + debt_section(debt)).join("")
}

fn debt_section(debt: Debt) -> Text {
  terms = debt.terms
  var rows: List<List<Text>> = [
    ["Principal", show(terms.amount)],
    ["Interest from {terms.interest_from}", show(debt.interest)],
  ]

  // An addition leaves the balance as it was, so its amount stays out of the column.
  var events = List<(Date, Text, Money)>()
  for addition in debt.additions {
    events.push((addition.date, "Added {show(addition.amount)} of interest to principal", 0))
  }

  for credit in debt.credits {
    events.push((credit.date, "{credit.payer} paid {credit.part.name}", -credit.amount))
  }

  // The sort is stable, so a day's addition stays before its payments.
  events.sort_by(((date, _, _)) => date)
  for (date, words, change) in events { rows.push(["{words} on {date}", show(change)]) }

  rows.push(["Balance", show(debt.balance())])
  reason = match terms.basis {
    :share(category) => category
    :cover => "paid on its behalf"
    :overpayment => "overpayment"
  }

  section("{terms.debtor} to {terms.creditor}: {reason}", rows)
}
