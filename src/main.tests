// These tests run the real main on a simulated machine.
import json
import server/scenarios { CommandResult, run_command, start_command }

const example: Str = embed "../examples/backbone.json"
const example_report: Str = embed "../examples/backbone.txt"

fn with_tool(scene: fn()) {
  scenarios.run(main, autostart: false, files: [("backbone.json", example)], scene)
}

fn refusal(exit_code: u8, message: Str) -> CommandResult {
  CommandResult { exit_code, stderr: "commitments: {message}\n" }
}

test "the example's plan is printed as a report, from a file or standard input" with scenarios {
  with_tool(() => {
    expect run_command("backbone.json") == CommandResult { stdout: example_report }
    expect run_command("", input: example) == CommandResult { stdout: example_report }
  })
}

test "a name can't add a line to the report, or control the terminal" with scenarios {
  with_tool(() => {
    printed = run_command("", input: example.replace("HAM-CPH-10G", `HAM\n\u001b[2J`)).stdout
    expect printed.lines().size == example_report.lines().size and not printed.bytes.has(0x1b)
  })
}

test "the example's plan is printed as JSON" with scenarios {
  with_tool(() => {
    printed = json.decode_strict<commitments.Plan>(run_command("--json backbone.json").stdout)
    expect printed == commitments.plan(Request.from_json(example))
  })
}

test "a mistake in the request exits with 1, and says where it is" with scenarios {
  with_tool(() => {
    expect run_command("", input: example.replace(": 75", ": 175"))
      == refusal(1, `"links.*.exit_fee_percent, line 28": must be 0 to 100`)
    expect run_command("", input: example.replace(`["MIL-VIE-400G"]`, `["X"]`))
      == refusal(1, `link "MIL-VIE-100G" is replaced by the order "X", which isn't listed`)
  })
}

test "a file that can't be read, or a wrong option, exits with 2" with scenarios {
  with_tool(() => {
    expect run_command("x") == refusal(2, `"x": no such file or folder`)
    expect run_command("--cheaper").exit_code == 2
  })
}

test "output that's lost exits with 3" with scenarios {
  with_tool(() => {
    process = start_command("backbone.json")
    process.close_output()
    expect process.wait_for_exit(1m) == 3
  })
}
