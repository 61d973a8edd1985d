// Who bears the fault of a party that was never sued.
import ./case { Case }
import ./samples { due_lines, million_case }

fn Case.dues(self) -> List<Text> { due_lines(self, "2021-01-01") }

// A driver who fled has 40% of the fault, and City and Acme are jointly liable.
fn driver_fled() -> Case {
  var case = million_case(["City", "Acme"], [("City", 40), ("Acme", 20), ("Driver", 40)])
  case.not_sued = ["Driver"]
  case.rules.liability = :joint
  case
}

test "jointly liable defendants bear it in proportion to their fault" {
  expect driver_fled().dues() == ["City owes Rivera 666,666.67", "Acme owes Rivera 333,333.33"]
}
