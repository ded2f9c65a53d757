// These tests run the real main on a simulated machine.
import json
import server/scenarios { CommandResult, run_command, start_command }

const example: Str = embed "../examples/backbone.json"
const example_report: Str = embed "../examples/backbone.txt"
const example_plan: Str = embed "../examples/backbone.plan.json"

fn with_tool(scene: fn()) {
  scenarios.run(main, autostart: false, files: [("backbone.json", example)], scene)
}

fn refusal(exit_code: u8, message: Str) -> CommandResult {
  CommandResult { exit_code, stderr: "commitments: {message}\n" }
}

test "the example's plan is printed as a report, from a file or standard input" with scenarios {
  with_tool(() => {
    expect run_command("backbone.json") == CommandResult { stdout: example_report }
    expect run_command("", input: example) == CommandResult { stdout: example_report }
  })
}

test "a name can't add a line to the report, or control the terminal" with scenarios {
  with_tool(() => {
    printed = run_command("", input: example.replace("HAM-CPH-10G", `HAM\n\u001b[2J`)).stdout
    expect printed.lines().size == example_report.lines().size and not printed.bytes.has(0x1b)
  })
}

test "the example's plan is printed as JSON" with scenarios {
  with_tool(() => {
    expect run_command("--json backbone.json") == CommandResult { stdout: example_plan }
    expect json.decode_strict<commitments.Plan>(example_plan)
      == commitments.plan(Request.from_json(example))
  })
}

// The example on 2027-04-30, when its first notice has been given.
fn example_under_way() -> Text {
  notice = `"notice": {"given_on": "2027-04-01", "last_day": "2027-06-30"}`
  example
    .replace("2027-01-31", "2027-04-30")
    .replace(": 75,", ": 75, {notice}, \"agreed_waiver\": \"GVA-MIL-400G\",")
}

test "three months on, the example keeps its dates and its pairing" with scenarios {
  with_tool(() => {
    first = json.decode_strict<commitments.Plan>(example_plan)
    printed = run_command("--json", input: example_under_way()).stdout
    again = json.decode_strict<commitments.Plan>(printed)
    expect again.exits.map(exit => (exit.notice_on, exit.last_day, exit.excused_by))
      == first.exits.map(exit => (exit.notice_on, exit.last_day, exit.excused_by))
    expect again.totals.cost == 43_503.50 and again.saving == 250_000
  })
}

test "a mistake in what's recorded exits with 1" with scenarios {
  (before, after, message) = each(
    ("2027-04-30", "2027-03-31", "a notice whose given_on is after today"),
    ("240000,", `240000, "spent": true,`, `the agreed order "GVA-MIL-400G", which is spent`),
  )
  with_tool(() => {
    expect run_command("", input: example_under_way().replace(before, after))
      == refusal(1, "link \"MIL-VIE-100G\" has {message}")
  })
}

test "a plan with no links has every field in JSON" with scenarios {
  request = `{"today": "2027-01-31", "overlap_days": 0, "carriers": {}, "links": {}, "orders": {}}`
  zeros = `{"rent":0.00,"double_running":0.00,"exit_fees":0.00,"cost":0.00}`
  with_tool(() => {
    expect run_command("--json", input: request).stdout.words().list().join("")
      == `{"exits":[],"totals":` + zeros + `,"without_waivers":` + zeros + `,"saving":0.00}`
  })
}

test "JSON escapes a name" with scenarios {
  name = `Køln \"1\"\\\n`
  with_tool(() => {
    expect run_command("--json", input: example.replace("HAM-CPH-10G", name)).stdout
      == example_plan.replace("HAM-CPH-10G", name)
  })
}

test "an amount that a float can't hold is printed to the cent" with scenarios {
  // The fee is all of 95,671 months' rent.
  input = example
    .replace("2500.50", "999999999.99")
    .replace("2028-05-31", "9999-12-31")
    .replace(": 50,", ": 100,")
  with_tool(() => {
    expect run_command("--json", input: input).stdout.contains("\"exit_fee\": 95670999999043.29\n")
    expect run_command("", input: input).stdout.contains(" 95,670,999,999,043.29\n")
  })
}

test "a mistake in the request exits with 1, and says where it is" with scenarios {
  with_tool(() => {
    expect run_command("", input: example.replace(": 75", ": 175"))
      == refusal(1, `"links.MIL-VIE-100G.exit_fee_percent": must be 0 to 100`)
    expect run_command("", input: example.replace(`["MIL-VIE-400G"]`, `["X"]`))
      == refusal(1, `link "MIL-VIE-100G" is replaced by the order "X", which isn't listed`)
  })
}

// The owner's sample, as a planner would write it.
const sample: Str = """
  \{
    "today": "2027-04-15", "overlap_days": 30,
    "carriers": \{"A": \{"waiver": \{"min_value_percent": 100}}, "B": \{}},
    "links": \{"R0": \{
      "carrier": "A", "monthly_charge": 3000, "term_end": "2028-04-30", "notice_days": 30,
      "replaced_by": ["N0"]
    }},
    "orders": \{"N0": \{"carrier": "A", "value": 50000, "live_on": "2027-04-01"}}
  }
  """

test "an amount is refused first, and then twins, a replacement and an agreed order"
    with scenarios {
  twin = `"N0 ": {"carrier": "A", "value": 50000, "live_on": "2027-04-01"}`

  // Each row has some of the sample's text, a mistake to put in its place, and the refusal.
  mistakes: List<(Text, Text, Text)> = [
    ("3000", `"3.000"`, `"links.R0.monthly_charge": must have at most 2 digits after the point`),
    (`01"}`, `01"}, ` + twin, `the orders "N0" and "N0 " look the same`),
    (`["N0"]`, `["N9"]`, `link "R0" is replaced by the order "N9", which isn't listed`),
    (
      `"notice_days"`,
      `"agreed_waiver": "N8", "notice_days"`,
      `link "R0" has the agreed order "N8", which isn't listed`,
    ),
  ]

  mended = each(0..mistakes.size)
  var input: Text = sample
  for (before, after, _) in mistakes[mended..] { input = input.replace(before, after) }
  with_tool(() => {
    expect run_command("", input: input) == refusal(1, mistakes[mended].2)
  })
}

test "a name with a point in it is given whole, and a percentage can't have one" with scenarios {
  with_tool(() => {
    no_term = sample.replace("R0", "R.0").replace(`"term_end": "2028-04-30",`, "")
    expect run_command("", input: no_term) == refusal(1, `"links.R.0.term_end": is needed`)

    fraction = sample.replace(`"notice_days"`, `"exit_fee_percent": 37.5, "notice_days"`)
    expect run_command("", input: fraction)
      == refusal(1, `"links.R0.exit_fee_percent": must be a whole number`)
  })
}

test "weekdays_only moves the example's notice from a Saturday, unless it's false" with scenarios {
  marked = example.replace(`"Nordfiber": {}`, `"Nordfiber": {"weekdays_only": true}`)
  with_tool(() => {
    expect run_command("", input: marked.replace("true", "false")).stdout == example_report
    expect run_command("", input: marked).stdout
      .lines()[2]
      .starts_with("HAM-CPH-10G   2027-04-30  ")
    expect run_command("--json", input: marked).stdout == example_plan.replace(
      "HAM-CPH-10G\",\n      \"notice_on\": \"2027-05-01",
      "HAM-CPH-10G\",\n      \"notice_on\": \"2027-04-30",
    )
  })
}

test "a weekdays_only that isn't true or false exits with 1, and names its carrier" with scenarios {
  (value, reason) = each(
    (`"yes"`, "must be true or false"),
    (`"true"`, "must be true or false"),
    ("1", "must be true or false"),
    ("[]", "must be true or false"),
    ("null", "is null"),
  )
  input = example.replace(`"Nordfiber": {}`, "\"Nordfiber\": \{\"weekdays_only\": {value}}")
  with_tool(() => {
    expect run_command("", input: input)
      == refusal(1, "\"carriers.Nordfiber.weekdays_only\": {reason}")
  })
}

test "a name can't add a line to a refusal, or control the terminal" with scenarios {
  input = example.replace(": 75", ": 175").replace("MIL-VIE-100G", `MIL\n\u001b[2J`)
  with_tool(() => {
    printed = run_command("", input: input).stderr
    expect printed.contains("links.MIL") and printed.lines().size == 1
    expect not printed.bytes.has(0x1b)
  })
}

test "a file that can't be read, or a wrong option, exits with 2" with scenarios {
  with_tool(() => {
    expect run_command("x") == refusal(2, `"x": no such file or folder`)
    expect run_command("--cheaper").exit_code == 2
  })
}

test "output that's lost exits with 3" with scenarios {
  with_tool(() => {
    process = start_command("backbone.json")
    process.close_output()
    expect process.wait_for_exit(1m) == 3
  })
}

// Writes each character as a \u escape, or as a pair of them.
fn escaped(name: Str) -> Text {
  name.char_list()
    .map(c => {
      code = Int(c)
      if code <= 0xffff { return "\\u{code.hex(4)}" }
      above = code - 0x10000
      "\\u{(0xd800 + above / 1024).hex(4)}\\u{(0xdc00 + above % 1024).hex(4)}"
    })
    .join("")
}

test "a refusal gives a Greek name or a long one whole, with or without escapes" with scenarios {
  link = each("Θεσσαλονίκη-Λάρισα-2", "a".repeat(120) + "-2", "Θ".repeat(5000) + "-2")
  carrier = "Οργανισμός Τηλεπικοινωνιών"
  wrong_fee = example.replace(": 75", ": 175").replace("MIL-VIE-100G", each(link, escaped(link)))
  wrong_mark =
    example.replace(": \{}", `: {"weekdays_only": "yes"}`).replace("Nordfiber", escaped(carrier))
  with_tool(() => {
    expect run_command("", input: wrong_fee)
      == refusal(1, "\"links.{link}.exit_fee_percent\": must be 0 to 100")
    expect run_command("", input: wrong_mark)
      == refusal(1, "\"carriers.{carrier}.weekdays_only\": must be true or false")
  })
}

// A refusal writes a quote, a backslash or a control character as \xhh.
fn unescaped(message: Str) -> Text? {
  message.replace("%", "%25").replace(`\x`, "%").percent_decode()
}

test "any name can be read back from the refusal of any kind of mistake" (part: Text)
    with scenarios {
  name = part.repeat(each(1, 300)) + "-2"
  (owner, before, after, message) = each(
    ("MIL-VIE-100G", ": 75", ": 175", `"links.@.exit_fee_percent": must be 0 to 100`),
    ("MIL-VIE-100G", ": 75", `: 75, "notice": {}`, `"links.@.notice.given_on": is needed`),
    ("MIL-VIE-100G", ": 75", `: 75, "carrier": ""`, `"links.@.carrier": appears twice`),
    ("MIL-VIE-100G", "GVA-MIL-10G", "MIL-VIE-100G", `"links.@": appears twice`),
    ("MIL-VIE-100G", `VIE-400G"]`, `VIE-400G", 1]`, `"links.@.replaced_by[1]": must be a string`),
    ("MIL-VIE-400G", `"value": 120000,`, "", `"orders.@.value": is needed`),
    ("Nordfiber", `: {}`, ": null", `"carriers.@": is null`),
  )
  input = example.replace(before, after)
  with_tool(() => {
    plain = run_command("", input: input.replace("\"{owner}\"", json.quote(name)))
    expect plain == run_command("", input: input.replace(owner, escaped(name)))
    expect plain.exit_code == 1 and plain.stderr.lines().size == 1
    expect unescaped(plain.stderr) == "commitments: {message.replace("@", name)}\n"
  })
}
