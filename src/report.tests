// Reads the printed statement back, as the people who pay by it would, on generated cases.
import ./generated { covering_case, generated_case, last_day }
import /judgment { recompute }
import ./samples { day, payment }

fn printed(case: Case) -> Text { summary(case, recompute(case, day(last_day))) }

data Row { label: Text, figures: List<Text> }

// Returns each section's rows, without its title. Two spaces or more end a column.
fn sections_of(text: Str) -> List<List<Row>> {
  text.split_text("\n\n").map(section => {
    lines = section.trim().lines()
    lines[min(1, lines.size)..].map(line => {
      cells = line.split_text("  ").map(cell => Text(cell.trim())).filter(cell => cell != "")
      Row { label: cells[0], figures: copy cells[1..] }
    })
  })
}

fn amount_of(figure: Str) -> Money {
  Money.units(figure.replace(",", "").replace(".", "").to_int() else panic("not an amount"))
}

// Whether the row is a line that a defendant pays, or is paid, by.
fn is_payment(row: Row) -> Bool {
  row.figures.size == 1 and not row.label.contains("settlement")
}

test "paying each Due line as it's printed leaves only a settlement surplus" (seed: u64) {
  var case = generated_case(seed)
  for row in sections_of(printed(case))[0].filter(is_payment) {
    [from, .., to] = row.label.words().list() else panic("a line names two parties")
    expect row.label
      == if from == "Rivera" { "Rivera must return to {to}" } else { "{from} owes {to}" }
    case.payments.push(payment(last_day, from, to, amount_of(row.figures[0])))
  }

  surplus = recompute(case, day(last_day)).revised.award.settlement_surplus
  expect sections_of(printed(case))[0]
    == if surplus == 0 {
      [Row { label: "Nobody owes anything.", figures: [] }]
    } else {
      [
        Row {
          label: "Rivera must return settlement money above the award",
          figures: [show(surplus)],
        },
      ]
    }
}

// Compares each of the claimant's payments with what a statement just before it said to return.
fn returns_above_the_refund(case: Case) -> List<Row> {
  var earlier = Case { ..case, payments: [] }, rows = List<Row>()
  for each in case.payments.sorted_by(one => one.date) {
    if each.from == "Rivera" {
      at = case.defendants.find(each.to) else panic("the claimant pays only defendants")
      excess = each.amount - recompute(earlier, each.date).revised.positions[at].refund
      if excess > 0 {
        rows.push(Row { label: "Rivera to {each.to} on {each.date}", figures: [show(excess)] })
      }
    }

    earlier.payments.push(each)
  }

  rows
}

test "all that the claimant returned needlessly is listed, in order, and nothing else" (seed: u64) {
  for case in [generated_case(seed), covering_case(seed)] {
    expected = returns_above_the_refund(case)
    sections = sections_of(printed(case))
    expect sections.size == if expected.is_empty() { 3 } else { 4 }

    // The section's last line is the warning.
    if not expected.is_empty() { expect sections[1][..sections[1].size - 1] == expected }
  }
}

test "the award's columns add up, to the totals of the Due lines" (seed: u64) {
  case = generated_case(seed)
  [due, .., award, _] = sections_of(printed(case)) else panic("has at least three sections")
  rows = award[1..]
  judgment_row = rows.find_where(row => row.label == "Judgment") else panic("has a judgment")
  for column, ruling in [case.original, case.revised] {
    figures = rows.map(row => amount_of(row.figures[column]))
    for damages in ruling.damages {
      expect rows.any(
        row => row.label == damages.category and row.figures[column] == show(damages.amount)
      )
    }

    [.., owed, returned] = figures else panic("ends with two totals")
    expect figures[..judgment_row].sum() == figures[judgment_row]
    expect figures[judgment_row..figures.size - 2].sum() == owed - returned
  }

  for row in rows {
    expect amount_of(row.figures[2]) == amount_of(row.figures[1]) - amount_of(row.figures[0])
  }

  expect rows.last_items(2).map(row => amount_of(row.figures[1])) == [
    due.filter(row => row.label.ends_with(" owes Rivera")).sum(row => amount_of(row.figures[0])),
    due.filter(row => row.label.starts_with("Rivera must")).sum(row => amount_of(row.figures[0])),
  ]
}

test "each defendant's figures are under the right headings" (seed: u64) {
  case = generated_case(seed)
  [.., rows] = sections_of(printed(case)) else panic("has a last section")
  expect rows[0]
    == Row { label: "Fault", figures: ["Share", "Interest", "Paid", "Owes", "Collectible"] }
  expect rows[1..].map(row => row.label) == case.defendants.map(name => Text(name))
  for at, each in recompute(case, day(last_day)).revised.positions {
    paid = case.payments.filter(one => one.from == each.defendant and one.to == "Rivera")
    returned = case.payments.filter(one => one.from == "Rivera" and one.to == each.defendant)
    figures = rows[at + 1].figures
    expect figures[0] == show_percent(case.revised.fault.get(each.defendant) else 0)
    expect figures[1..].map(figure => amount_of(figure)) == [
      each.share,
      each.interest,
      paid.sum(one => Money(one.amount)) - returned.sum(one => Money(one.amount)),
      each.owes,
      each.collectible,
    ]
  }
}

test "the workings add up, debt by debt, to what the defendants owe and are owed" (seed: u64) {
  statement = recompute(generated_case(seed), day(last_day))
  var total: Money = 0
  for rows in sections_of(workings(statement)).filter(rows => rows.size > 0) {
    figures = rows.map(row => amount_of(row.figures[0]))
    balance = figures[figures.size - 1]
    expect figures[..figures.size - 1].sum() == balance
    total += balance
  }

  expect total
    == statement.revised.positions.sum(each => each.owes + each.refund)
      + statement.revised.reimbursements.sum(each => each.amount)
}

test "the workings list each debt's additions, in order among its payments" (seed: u64) {
  statement = recompute(generated_case(seed), day(last_day))
  ledger = statement.revised.ledger
  sections = sections_of(workings(statement))
  for at, debt in ledger.shares + ledger.repayments {
    rows = sections[at]
    events = rows[2..rows.size - 1].map(row => row.label.words().list().map(word => Text(word)))
    expect events.filter(words => words[0] == "Added").map(words => (words[1], words[7]))
      == debt.additions.map(addition => (show(addition.amount), "{addition.date}"))
    expect events.map(words => (words[words.size - 1], words[0] != "Added")).is_sorted()
  }
}
