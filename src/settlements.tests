// How the settlements of several parties are credited.
import ./case { Case, Settlement }
import ./money { Amount, Percent }
import ./samples { due_lines, million_case }

// City is the only defendant, and those parties settled for that much.
fn settled_case(fault: [(Text, Percent)], settled: [(Text, Amount)]) -> Case {
  settlements = settled.map(((party, amount)) => Settlement { party, amount })
  Case { ..million_case(["City"], fault, :joint), settlements }
}

test "each party's settlement is credited, even if another's is as much" {
  one = settled_case([("City", 70), ("Dunn", 30)], [("Dunn", 300_000)])
  expect due_lines(one, "2023-01-01") == ["City owes Rivera 840,000.00"]
  two = settled_case(
    [("City", 70), ("Dunn", 15), ("Eads", 15)],
    [("Dunn", 150_000), ("Eads", 150_000)],
  )
  expect due_lines(two, "2023-01-01") == ["City owes Rivera 840,000.00"]
}

test "one party's high settlement makes up for another's low one before it lowers a share" {
  fault: List<(Text, Percent)> = [("City", 40), ("Dunn", 30), ("Eads", 30)]
  var case = settled_case(fault, [("Dunn", 600_000), ("Eads", 0)])
  expect due_lines(case, "2023-01-01") == ["City owes Rivera 480,000.00"]
  case.settlements[1].amount = 100_000
  expect due_lines(case, "2023-01-01") == ["City owes Rivera 360,000.00"]
}
