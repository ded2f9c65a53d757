import server/scenarios { run_command }
import ./main { refusal, with_tool }
import ./request { Carrier, Link, Order, Waiver }
import ./samples { example, example_with, route_json }

test "the example is read, with defaults for what it leaves out" {
  request = Request.from_json(example)
  request.validate()
  expect request.links["HAM-CPH-10G"].monthly_charge == 2500.50
  expect request.links["GVA-MIL-10G"].exit_fee_percent == 100
  expect request.carriers["Nordfiber"].waiver is none
}

test "a value that makes no sense is refused" {
  (before, after) = each(
    ("2500.50", "-1"),
    ("2500.50", "2500.505"),
    ("2500.50", "1000000000.01"),
    ("240000", "-240000"),
    (`"exit_fee_percent": 75`, `"exit_fee_percent": 101`),
    (`"min_value_percent": 100`, `"min_value_percent": -1`),
    (`"overlap_days": 30`, `"overlap_days": -30`),
    ("2029-04-30", "2029-04-31"),
  )
  expect example_with(before, after) fails json.Error { .. }
}

test "a misspelled field, a repeated name or a forgotten replacement is refused" {
  (before, after) = each(
    ("window_days", "windows_days"),
    ("MIL-VIE-100G", "GVA-MIL-10G"),
    (`"MIL-VIE-400G":`, `"GVA-MIL-400G":`),
    (`"replaced_by": ["GVA-MIL-400G"]`, `"overlap_days": 30`),
    (`["GVA-MIL-400G"]`, "null"),
  )
  expect example_with(before, after) fails json.Error { .. }
}

// Returns what a caller would print if the JSON can't be read.
fn json_refusal(source: [u8]) -> Text? {
  _ = Request.from_json(source) catch e { return "{e}" }
  none
}

test "a mistake in the JSON names its link, order or carrier, even on one line" {
  (before, after, message) = each(
    (": 75", ": 175", `"links.MIL-VIE-100G.exit_fee_percent": must be 0 to 100`),
    (`"notice_days": 90,`, "", `"links.MIL-VIE-100G.notice_days": is needed`),
    ("MIL-VIE-100G", "GVA-MIL-10G", `"links.GVA-MIL-10G": appears twice`),
    ("120000", "null", `"orders.MIL-VIE-400G.value": is null`),
    (
      "2027-12-31",
      "2027-12-32",
      `"carriers.Alpenlicht.waiver.valid_until": must be a date, such as 2026-01-02`,
    ),
  )
  source = example.replace(before, after).replace("\n", each("", "\n"))
  expect json_refusal(source) == message
}

test "a refusal spells out a name that the JSON wrote with an escape" {
  expect json_refusal(example.replace(": 75", ": 175").replace("MIL-VIE-100G", `Z\u00fcrich`))
    == `"links.Zürich.exit_fee_percent": must be 0 to 100`
}

test "no field that's required can be left out" {
  path = each(
    "today",
    "overlap_days",
    "carriers",
    "links",
    "orders",
    "carriers.Alpenlicht.waiver.min_value_percent",
    "links.GVA-MIL-10G.carrier",
    "links.GVA-MIL-10G.monthly_charge",
    "links.GVA-MIL-10G.term_end",
    "links.GVA-MIL-10G.notice_days",
    "links.GVA-MIL-10G.replaced_by",
    "orders.GVA-MIL-400G.carrier",
    "orders.GVA-MIL-400G.value",
    "orders.GVA-MIL-400G.live_on",
  )
  var tree = json.parse(example).tree()
  expect tree.remove_at(path.split('.').list()) is not none
  expect json_refusal(tree.json()) == "\"{path}\": is needed"
}

test "a notice needs both of its dates" {
  (given, missing) = each(("given_on", "last_day"), ("last_day", "given_on"))
  source = example.replace(": 75,", ": 75, \"notice\": \{\"{given}\": \"2027-01-31\"},")
  expect json_refusal(source) == "\"links.MIL-VIE-100G.notice.{missing}\": is needed"
}

test "an amount with a third place is refused, even if that's a zero" {
  written = each("50.000", `"50.000"`, "50000.000", `"3.000"`, `"50\u002e000"`, "0.000", "1.2500")
  (before, path) =
    each(("240000", "orders.GVA-MIL-400G.value"), ("2500.50", "links.HAM-CPH-10G.monthly_charge"))
  expect json_refusal(example.replace(before, written))
    == "\"{path}\": must have at most 2 digits after the point"
}

test "an amount may have two places, or an exponent after any number of them" {
  written = each("50000.00", `"50000.0"`, `"50000"`, "5e4", "5.0000E4", "5.0e+4", "50000.000e0")
  expect example_with("240000", written).orders["GVA-MIL-400G"].value == 50_000
}

fn paths_of_numbers(node: json.Node, path: [Text] = []) -> List<List<Text>> {
  match node.value() {
    :number(_) => [path]
    :object(members) =>
      members.list().flat_map(member => paths_of_numbers(member.value, path + ["{member.name}"]))
    else => []
  }
}

// It finds the numbers in a written request, so that it covers a field that's added later.
test "no number in a request can have a point between its thousands" (
  link: Link,
  order: Order,
  waiver: Waiver,
  thousands: u8,
  tens: u8,
) {
  name = "Θ".repeat(200)
  written = json.parse(json.encode(Request {
    ..Request.from_json(example),
    carriers: Map.of_pairs([(name, Carrier { waiver })]),
    links: Map.of_pairs([("L", link), (name, link)]),
    orders: Map.of_pairs([("N", order), (name, order)]),
  }))

  digits = "{thousands}.{(tens % 100).zero_pad(2)}0"
  for path in paths_of_numbers(written.root()) {
    for spelling in [digits, json.quote(digits)] {
      var tree = written.tree()
      expect tree.put_at(path.map(step => step[..]), json.parse(spelling).tree())
      expect json_refusal(tree.json()) is some(refusal)
        and refusal.starts_with("\"{path.join(".")}\": ")
    }
  }
}

// The rest run the command, whose refusals go through `explain`.

test "a weekdays_only that isn't true or false exits with 1, and names its carrier" with scenarios {
  (value, reason) = each(
    (`"yes"`, "must be true or false"),
    (`"true"`, "must be true or false"),
    ("1", "must be true or false"),
    ("[]", "must be true or false"),
    ("null", "is null"),
  )
  input = example.replace(`"Nordfiber": {}`, "\"Nordfiber\": \{\"weekdays_only\": {value}}")
  with_tool(() => {
    expect run_command("", input: input)
      == refusal(1, "\"carriers.Nordfiber.weekdays_only\": {reason}")
  })
}

test "a name with a point in it is given whole, and a percentage can't have one" with scenarios {
  with_tool(() => {
    no_term = route_json.replace("R0", "R.0").replace(`"term_end": "2028-04-30",`, "")
    expect run_command("", input: no_term) == refusal(1, `"links.R.0.term_end": is needed`)

    fraction = route_json.replace(`"notice_days"`, `"exit_fee_percent": 37.5, "notice_days"`)
    expect run_command("", input: fraction)
      == refusal(1, `"links.R0.exit_fee_percent": must be a whole number`)
  })
}

test "a name can't add a line to a refusal, or control the terminal" with scenarios {
  input = example.replace(": 75", ": 175").replace("MIL-VIE-100G", `MIL\n\u001b[2J`)
  with_tool(() => {
    printed = run_command("", input: input).stderr
    expect printed.contains("links.MIL") and printed.lines().size == 1
    expect not printed.bytes.has(0x1b)
  })
}

// Writes each character as a \u escape, or as a pair of them.
fn escaped(name: Str) -> Text {
  name.char_list()
    .map(c => {
      code = Int(c)
      if code <= 0xffff { return "\\u{code.hex(4)}" }
      above = code - 0x10000
      "\\u{(0xd800 + above / 1024).hex(4)}\\u{(0xdc00 + above % 1024).hex(4)}"
    })
    .join("")
}

test "a refusal gives a Greek name or a long one whole, with or without escapes" with scenarios {
  link = each("Θεσσαλονίκη-Λάρισα-2", "a".repeat(120) + "-2", "Θ".repeat(5000) + "-2")
  carrier = "Οργανισμός Τηλεπικοινωνιών"
  wrong_fee = example.replace(": 75", ": 175").replace("MIL-VIE-100G", each(link, escaped(link)))
  wrong_mark =
    example.replace(": \{}", `: {"weekdays_only": "yes"}`).replace("Nordfiber", escaped(carrier))
  with_tool(() => {
    expect run_command("", input: wrong_fee)
      == refusal(1, "\"links.{link}.exit_fee_percent\": must be 0 to 100")
    expect run_command("", input: wrong_mark)
      == refusal(1, "\"carriers.{carrier}.weekdays_only\": must be true or false")
  })
}

// A refusal writes a quote, a backslash or a control character as \xhh.
fn unescaped(message: Str) -> Text? {
  message.replace("%", "%25").replace(`\x`, "%").percent_decode()
}

test "any name can be read back from the refusal of any kind of mistake" (part: Text)
    with scenarios {
  name = part.repeat(each(1, 300)) + "-2"
  (owner, before, after, message) = each(
    ("MIL-VIE-100G", ": 75", ": 175", `"links.@.exit_fee_percent": must be 0 to 100`),
    ("MIL-VIE-100G", ": 75", `: 75, "notice": {}`, `"links.@.notice.given_on": is needed`),
    ("MIL-VIE-100G", ": 75", `: 75, "carrier": ""`, `"links.@.carrier": appears twice`),
    ("MIL-VIE-100G", "GVA-MIL-10G", "MIL-VIE-100G", `"links.@": appears twice`),
    ("MIL-VIE-100G", `VIE-400G"]`, `VIE-400G", 1]`, `"links.@.replaced_by[1]": must be a string`),
    ("MIL-VIE-400G", `"value": 120000,`, "", `"orders.@.value": is needed`),
    ("Nordfiber", `: {}`, ": null", `"carriers.@": is null`),
  )
  input = example.replace(before, after)
  with_tool(() => {
    plain = run_command("", input: input.replace("\"{owner}\"", json.quote(name)))
    expect plain == run_command("", input: input.replace(owner, escaped(name)))
    expect plain.exit_code == 1 and plain.stderr.lines().size == 1
    expect unescaped(plain.stderr) == "commitments: {message.replace("@", name)}\n"
  })
}
