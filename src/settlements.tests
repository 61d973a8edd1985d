// Each party that settled is listed once.
import ./case { Case, Settlement }
import ./money { Amount, Percent }
import ./samples { due_lines, joint_case }

// Returns what's due from City, the only defendant, or else the reason that the case is refused.
fn answer(fault: [(Text, Percent)], settled: [(Text, Amount)]) -> List<Text> {
  settlements = settled.map(((party, amount)) => Settlement { party, amount })
  case = Case { ..joint_case(fault), defendants: ["City"], settlements }
  due_lines(case, "2023-01-01") catch problem { ["{problem}"] }
}

test "each party's settlement is credited, even if another's is as much" {
  expect answer([("City", 70), ("Dunn", 30)], [("Dunn", 300_000)])
    == ["City owes Rivera 840,000.00"]
  expect answer([("City", 70), ("Dunn", 15), ("Eads", 15)], [("Dunn", 150_000), ("Eads", 150_000)])
    == ["City owes Rivera 840,000.00"]
}

test "a party with two settlements is refused, whatever the amounts" {
  amounts: List<(Amount, Amount)> = [(300_000, 300_000), (200_000, 100_000), (300_000, 0)]
  for (first, second) in amounts {
    expect answer([("City", 70), ("Dunn", 30)], [("Dunn", first), ("Dunn", second)])
      == [`"Dunn" is listed more than once in settlements: give its total once`]
  }
}
