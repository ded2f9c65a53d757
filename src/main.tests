// These tests run the real main on a simulated machine.
import json
import server/scenarios { CommandResult, run_command }
import ./plan { Plan }

const example: Str = embed "../examples/backbone.json"

fn with_tool(scene: fn()) {
  scenarios.run(main, autostart: false, files: [("backbone.json", example)], scene)
}

fn refusal(exit_code: u8, message: Str) -> CommandResult {
  CommandResult { exit_code, stderr: "commitments: {message}\n" }
}

test "the example's plan is printed as JSON" with scenarios {
  with_tool(() => {
    printed = json.decode_strict<Plan>(run_command("backbone.json").stdout)
    expect printed == planner.plan(Request.from_json(example))
  })
}

test "a mistake in the request exits with 1, and says where it is" with scenarios {
  with_tool(() => {
    expect run_command("", input: example.replace(": 75", ": 175"))
      == refusal(1, `"links.*.exit_fee_percent, line 28": must be 0 to 100`)
    expect run_command("", input: example.replace(`["MIL-VIE-400G"]`, `["X"]`))
      == refusal(1, `link "MIL-VIE-100G" is replaced by the order "X", which isn't listed`)
  })
}

test "a file that can't be read, or a wrong option, exits with 2" with scenarios {
  with_tool(() => {
    expect run_command("x") == refusal(2, `"x": no such file or folder`)
    expect run_command("--cheaper").exit_code == 2
  })
}
