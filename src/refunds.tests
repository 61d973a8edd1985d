// What a refund earns when the rules give it no interest of its own.
import ./case { Case, Payment }
import ./money { Amount }
import ./samples { date, due_lines, million_case }

fn Case.pay(edit self, on: Str, from: Str, to: Str, amount: Amount) {
  @payments.push(Payment { date: date(on), from, to, amount })
}

fn Case.dues(self) -> List<Text> { due_lines(self, "2024-01-01") }

// City paid it all on the day interest started, and the appeal left it liable only for its own 30%.
fn paid_by_city() -> Case {
  var case = million_case(["City", "Acme"], [("City", 30), ("Acme", 70)])
  case.original.fault = Map.of_pairs([("City", 60), ("Acme", 40)])
  case.pay("2021-01-01", "City", "Rivera", 1_000_000)
  case
}

test "a share's interest goes to the defendant whose money the claimant held" {
  expect paid_by_city().dues()
    == ["Acme owes Rivera 910,000.00", "Rivera must return to City 910,000.00"]
}
