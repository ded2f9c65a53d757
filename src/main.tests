// These tests run the real main on a simulated machine.
import json
import server/scenarios { CommandResult, run_command, start_command }
import ./samples { example, route_json }

const example_report: Str = embed "../examples/backbone.txt"
const example_plan: Str = embed "../examples/backbone.plan.json"
const readme: Str = embed "../README.md"
const readme_example: Str = embed "../examples/two_links.json"

pub fn with_tool(scene: fn()) {
  scenarios.run(main, autostart: false, files: [("backbone.json", example)], scene)
}

pub fn refusal(exit_code: u8, message: Str) -> CommandResult {
  CommandResult { exit_code, stderr: "commitments: {message}\n" }
}

test "the example's plan is printed as a report, from a file or standard input" with scenarios {
  with_tool(() => {
    expect run_command("backbone.json") == CommandResult { stdout: example_report }
    expect run_command("", input: example) == CommandResult { stdout: example_report }
  })
}

test "the request in README.md gets the report that's shown there" with scenarios {
  with_tool(() => {
    printed = run_command("", input: readme_example)
    expect printed.exit_code == 0 and readme.contains("```json\n{readme_example}```")
    expect readme.contains("```text\n{printed.stdout}```")
  })
}

test "a name can't add a line to the report, or control the terminal" with scenarios {
  with_tool(() => {
    printed = run_command("", input: example.replace("HAM-CPH-10G", `HAM\n\u001b[2J`)).stdout
    expect printed.lines().size == example_report.lines().size and not printed.bytes.has(0x1b)
  })
}

test "the example's plan is printed as JSON" with scenarios {
  with_tool(() => {
    expect run_command("--json backbone.json") == CommandResult { stdout: example_plan }
    expect json.decode_strict<commitments.Plan>(example_plan)
      == commitments.plan(Request.from_json(example))
  })
}

// The example on 2027-04-30, when its first notice has been given.
fn example_under_way() -> Text {
  notice = `"notice": {"given_on": "2027-04-01", "last_day": "2027-06-30"}`
  example
    .replace("2027-01-31", "2027-04-30")
    .replace(": 75,", ": 75, {notice}, \"agreed_waiver\": \"GVA-MIL-400G\",")
}

test "three months on, the example keeps its dates and its pairing" with scenarios {
  with_tool(() => {
    first = json.decode_strict<commitments.Plan>(example_plan)
    printed = run_command("--json", input: example_under_way()).stdout
    again = json.decode_strict<commitments.Plan>(printed)
    expect again.exits.map(exit => (exit.notice_on, exit.last_day, exit.excused_by))
      == first.exits.map(exit => (exit.notice_on, exit.last_day, exit.excused_by))
    expect again.totals.cost == 43_503.50 and again.saving == 250_000
  })
}

test "a mistake in what's recorded exits with 1" with scenarios {
  (before, after, message) = each(
    ("2027-04-30", "2027-03-31", "a notice whose given_on is after today"),
    ("240000,", `240000, "spent": true,`, `the agreed order "GVA-MIL-400G", which is spent`),
  )
  with_tool(() => {
    expect run_command("", input: example_under_way().replace(before, after))
      == refusal(1, "link \"MIL-VIE-100G\" has {message}")
  })
}

test "a plan with no links has every field in JSON" with scenarios {
  request = `{"today": "2027-01-31", "overlap_days": 0, "carriers": {}, "links": {}, "orders": {}}`
  zeros = `{"rent":0.00,"double_running":0.00,"exit_fees":0.00,"cost":0.00}`
  with_tool(() => {
    expect run_command("--json", input: request).stdout.words().list().join("")
      == `{"exits":[],"totals":` + zeros + `,"without_waivers":` + zeros + `,"saving":0.00}`
  })
}

test "JSON escapes a name" with scenarios {
  name = `Køln \"1\"\\\n`
  with_tool(() => {
    expect run_command("--json", input: example.replace("HAM-CPH-10G", name)).stdout
      == example_plan.replace("HAM-CPH-10G", name)
  })
}

test "an amount that a float can't hold is printed to the cent" with scenarios {
  // The fee is all of 95,671 months' rent.
  input = example
    .replace("2500.50", "999999999.99")
    .replace("2028-05-31", "9999-12-31")
    .replace(": 50,", ": 100,")
  with_tool(() => {
    expect run_command("--json", input: input).stdout.contains("\"exit_fee\": 95670999999043.29\n")
    expect run_command("", input: input).stdout.contains(" 95,670,999,999,043.29\n")
  })
}

test "a mistake in the request exits with 1, and says where it is" with scenarios {
  with_tool(() => {
    expect run_command("", input: example.replace(": 75", ": 175"))
      == refusal(1, `"links.MIL-VIE-100G.exit_fee_percent": must be 0 to 100`)
    expect run_command("", input: example.replace(`["MIL-VIE-400G"]`, `["X"]`))
      == refusal(1, `link "MIL-VIE-100G" is replaced by the order "X", which isn't listed`)
  })
}

test "an amount is refused first, and then twins, a replacement and an agreed order"
    with scenarios {
  twin = `"N0 ": {"carrier": "A", "value": 50000, "live_on": "2027-04-01"}`

  // Each row has some of the sample's text, a mistake to put in its place, and the refusal.
  mistakes: List<(Text, Text, Text)> = [
    ("3000", `"3.000"`, `"links.R0.monthly_charge": must have at most 2 digits after the point`),
    (`01"}`, `01"}, ` + twin, `the orders "N0" and "N0 " look the same`),
    (`["N0"]`, `["N9"]`, `link "R0" is replaced by the order "N9", which isn't listed`),
    (
      `"notice_days"`,
      `"agreed_waiver": "N8", "notice_days"`,
      `link "R0" has the agreed order "N8", which isn't listed`,
    ),
  ]

  mended = each(0..mistakes.size)
  var input: Text = route_json
  for (before, after, _) in mistakes[mended..] { input = input.replace(before, after) }
  with_tool(() => {
    expect run_command("", input: input) == refusal(1, mistakes[mended].2)
  })
}

test "weekdays_only moves the example's notice from a Saturday, unless it's false" with scenarios {
  marked = example.replace(`"Nordfiber": {}`, `"Nordfiber": {"weekdays_only": true}`)
  with_tool(() => {
    expect run_command("", input: marked.replace("true", "false")).stdout == example_report
    expect run_command("", input: marked).stdout
      .lines()[2]
      .starts_with("HAM-CPH-10G   2027-04-30  ")
    expect run_command("--json", input: marked).stdout == example_plan.replace(
      "HAM-CPH-10G\",\n      \"notice_on\": \"2027-05-01",
      "HAM-CPH-10G\",\n      \"notice_on\": \"2027-04-30",
    )
  })
}

test "a file that can't be read, or a wrong option, exits with 2" with scenarios {
  with_tool(() => {
    expect run_command("x") == refusal(2, `"x": no such file or folder`)
    expect run_command("--cheaper").exit_code == 2
  })
}

test "output that's lost exits with 3" with scenarios {
  with_tool(() => {
    process = start_command("backbone.json")
    process.close_output()
    expect process.wait_for_exit(1m) == 3
  })
}
