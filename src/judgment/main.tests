// These tests run the real main on a simulated machine.
import tasks
import server/scenarios { CommandResult, run_command, start_command }
import /src/samples

const example: [u8] = embed "../../examples/rivera.json"
const example_statement: [u8] = embed "../../examples/rivera.txt"

fn with_tool(scene: fn()) {
  scenarios.run(main, autostart: false, files: [("case.json", example.utf8_lossy())], scene)
}

// Runs the example with one piece of its text replaced.
fn run_edited(before: Str, after: Str) -> CommandResult {
  run_command("- --as-of 2027-01-07", input: example.utf8_lossy().replace(before, after))
}

fn run_with_rules(rules: Str) -> CommandResult {
  run_edited(`"settlement_credit"`, rules + `, "settlement_credit"`)
}

fn refusal(message: Str) -> CommandResult {
  CommandResult { exit_code: 1, stderr: "judgment: {message}\n" }
}

test "the example's statement, from a file or from standard input" with scenarios {
  with_tool(() => {
    expected = CommandResult { stdout: example_statement.utf8_lossy() }
    expect run_command("case.json --as-of 2027-01-07") == expected
    expect run_command("- --as-of 2027-01-07", input: example.utf8_lossy()) == expected
  })
}

test "--workings adds each debt's payments" with scenarios {
  with_tool(() => {
    output = run_command("case.json --as-of 2027-01-07 --workings").stdout
    expect output.starts_with(example_statement.utf8_lossy())
    expect output.contains("""
      Bolt Electric to Rivera: medical costs
        Principal                           60,000.00
        Interest from 2022-03-14             6,731.50
        City paid interest on 2024-09-03    -6,731.50
        City paid principal on 2024-09-03  -60,000.00
        Balance                                  0.00
      """)
    expect output.ends_with("""
      Rivera to City: overpayment
        Principal                 101,297.02
        Interest from 2024-09-03   16,629.36
        Balance                   117,926.38

      """)
  })
}

test "a settlement surplus has lines of its own" with scenarios {
  with_tool(() => {
    output = run_edited(`"amount": 100000`, `"amount": 1300000`).stdout
    expect output.contains("Rivera must return settlement money above the award   65,000.00\n")
    surplus = output.lines().first_where(line => line.contains("Less settlement surplus")) else ""
    expect surplus.words().list()[3..] == ["0.00", "-65,000.00", "-65,000.00"]
  })
}

test "parties that weren't sued are read from the case" with scenarios {
  with_tool(() => {
    settled = `"settlements": [{"party": "Dunn", "amount": 100000}]`
    output = run_edited(settled, `"not_sued": ["Dunn"]`).stdout
    line = output.lines().first_where(each => each.contains("parties not sued")) else ""
    expect line.words().list().last_items(3) == ["0.00", "-90,000.00", "-90,000.00"]
    expect run_edited(settled, settled + `, "not_sued": ["Driver", "Dunn"]`)
      == refusal(`"Dunn" is named as more than one party`)
  })
}

test "refund_percent is read from the rules, and limited like any rate" with scenarios {
  with_tool(() => {
    // At 0, the refund still gets what the unpaid shares earn on as much.
    for (percent, refund) in [("20", "148,809.48"), ("0", "117,926.38")] {
      output = run_with_rules(`"refund_percent": ` + percent).stdout
      expect output.contains("Rivera must return to City  {refund}\n")
    }

    for percent in ["101", "-1"] {
      expect run_with_rules(`"refund_percent": ` + percent)
        == refusal(`"rules.refund_percent": must be 0 to 100`)
    }

    expect run_with_rules(`"refund_percent": 4.00001`)
      == refusal(`"rules.refund_percent": must have at most 4 digits after the point`)
  })
}

test "refund_percent is refused if refunds earn no interest" with scenarios {
  percent = each("4", "0")
  with_tool(() => {
    expect run_with_rules(`"refunds_earn_interest": false, "refund_percent": ` + percent)
      == refusal("refund_percent is given, but refunds_earn_interest is false")
  })
}

test "a closed case says so" {
  var case = samples.sample_case()
  case.revised.damages[0].amount = 0
  summary = report.summary(case, judgment.recompute(case, samples.day(0)))
  expect summary.lines()[1] == "  Nobody owes anything."
}

test "a case that's refused exits with 1, and says where it's wrong" with scenarios {
  with_tool(() => {
    expect run_command("case.json --as-of 2025-01-01")
      == refusal("payment 2 is dated after 2025-01-01")
    expect run_edited("25000", "-1") == refusal(`"payments[1].amount": must be 0 to 1000000000000`)
    expect run_edited("25000", "0.001")
      == refusal(`"payments[1].amount": must have at most 2 digits after the point`)
    expect run_edited("2025-02-10", "2025-02-30")
      == refusal(`"payments[1].date": must be a date, such as 2026-01-02`)
    expect run_edited(`"payments"`, `"payment"`)
      == refusal(`line 19: payment isn't allowed here. Did you mean payments?`)
    expect run_edited(`"City": 35`, `"City": 35, "City": 35`)
      == refusal(`"revised.fault.*, line 16": appears twice`)
  })
}

test "a file that can't be read or a missing date exits with 2" with scenarios {
  with_tool(() => {
    expect run_command("x --as-of 2027-01-07")
      == CommandResult { exit_code: 2, stderr: "judgment: \"x\": no such file or folder\n" }
    expect run_command("case.json").exit_code == 2
  })
}

test "a name can't forge a line of the statement" with scenarios {
  with_tool(() => {
    output = run_edited("Bolt Electric", `Bolt\nElectric`).stdout
    expect output == example_statement.utf8_lossy().replace("Bolt Electric", "Bolt\u{fffd}Electric")
  })
}

test "a reader that goes away ends the tool with 141" with scenarios {
  with_tool(() => {
    process = start_command("case.json --as-of 2027-01-07")
    process.close_output()
    expect process.wait_for_exit(1m) == 141
  })
}

test "damaged input is answered or refused, with no panic or hang" (position: u16, new_byte: u8?) {
  var input = copy example
  index = Int(position) % input.size
  if new_byte is some(byte) { input[index] = byte } else { input.truncate(index) }
  as_of = time.Date { year: 2027, month: 1, day: 7 }
  _ = tasks.isolated(limits: tasks.Limits { cpu: :total(1s), memory: 1 << 28 }, () => {
    statement_text(input, as_of, true).size catch _ { 0 }
  })
}
