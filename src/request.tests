import random
import ./planner
import ./samples { april_order, date, full_waiver, outcome_of, route, route_request }

const example: [u8] = embed "../examples/backbone.json"

fn example_with(before: Str, after: Str) -> Request {
  expect example.contains(before)
  Request.from_json(example.replace(before, after))
}

test "the example is read, with defaults for what it leaves out" {
  request = Request.from_json(example)
  request.validate()
  expect request.links["HAM-CPH-10G"].monthly_charge == 2500.50
  expect request.links["GVA-MIL-10G"].exit_fee_percent == 100
  expect request.carriers["Nordfiber"].waiver is none
}

test "a value that makes no sense is refused" {
  (before, after) = each(
    ("2500.50", "-1"),
    ("2500.50", "2500.505"),
    ("2500.50", "1000000000.01"),
    ("240000", "-240000"),
    (`"exit_fee_percent": 75`, `"exit_fee_percent": 101`),
    (`"min_value_percent": 100`, `"min_value_percent": -1`),
    (`"overlap_days": 30`, `"overlap_days": -30`),
    ("2029-04-30", "2029-04-31"),
  )
  expect example_with(before, after) fails json.Error { .. }
}

test "a misspelled field, a repeated name or a forgotten replacement is refused" {
  (before, after) = each(
    ("window_days", "windows_days"),
    ("MIL-VIE-100G", "GVA-MIL-10G"),
    (`"MIL-VIE-400G":`, `"GVA-MIL-400G":`),
    (`"replaced_by": ["GVA-MIL-400G"]`, `"overlap_days": 30`),
    (`["GVA-MIL-400G"]`, "null"),
  )
  expect example_with(before, after) fails json.Error { .. }
}

// Returns what a caller would print if the JSON can't be read.
fn json_refusal(source: [u8]) -> Text? {
  _ = Request.from_json(source) catch e { return "{e}" }
  none
}

test "a mistake in the JSON names its link, order or carrier, even on one line" {
  (before, after, message) = each(
    (": 75", ": 175", `"links.MIL-VIE-100G.exit_fee_percent": must be 0 to 100`),
    (`"notice_days": 90,`, "", `"links.MIL-VIE-100G.notice_days": is needed`),
    ("MIL-VIE-100G", "GVA-MIL-10G", `"links.GVA-MIL-10G": appears twice`),
    ("120000", "null", `"orders.MIL-VIE-400G.value": is null`),
    (
      "2027-12-31",
      "2027-12-32",
      `"carriers.Alpenlicht.waiver.valid_until": must be a date, such as 2026-01-02`,
    ),
  )
  source = example.replace(before, after).replace("\n", each("", "\n"))
  expect json_refusal(source) == message
}

test "a refusal spells out a name that the JSON wrote with an escape" {
  expect json_refusal(example.replace(": 75", ": 175").replace("MIL-VIE-100G", `Z\u00fcrich`))
    == `"links.Zürich.exit_fee_percent": must be 0 to 100`
}

test "no field that's required can be left out" {
  path = each(
    "today",
    "overlap_days",
    "carriers",
    "links",
    "orders",
    "carriers.Alpenlicht.waiver.min_value_percent",
    "links.GVA-MIL-10G.carrier",
    "links.GVA-MIL-10G.monthly_charge",
    "links.GVA-MIL-10G.term_end",
    "links.GVA-MIL-10G.notice_days",
    "links.GVA-MIL-10G.replaced_by",
    "orders.GVA-MIL-400G.carrier",
    "orders.GVA-MIL-400G.value",
    "orders.GVA-MIL-400G.live_on",
  )
  var tree = json.parse(example).tree()
  expect tree.remove_at(path.split('.').list()) is not none
  expect json_refusal(tree.json()) == "\"{path}\": is needed"
}

test "every name has to be listed" {
  expect example_with(`["MIL-VIE-400G"]`, `["MIL-VIE"]`).validate() fails :unknown_replacement(
    "MIL-VIE-100G",
    "MIL-VIE",
  )
  expect example_with(`"Nordfiber", "value"`, `"nordfiber", "value"`)
    .validate() fails :unknown_order_carrier("HAM-CPH-400G", "nordfiber")
  expect example_with("\"Nordfiber\",\n", `"Nord",`).validate() fails :unknown_link_carrier(
    "HAM-CPH-10G",
    "Nord",
  )
}

test "a waiver's period may be one day, but not less" {
  example_with("2027-12-31", "2027-01-01").validate()
  expect example_with("2027-12-31", "2026-12-31").validate() fails :empty_waiver_period(
    "Alpenlicht"
  )
}

test "a notice needs both of its dates" {
  (given, missing) = each(("given_on", "last_day"), ("last_day", "given_on"))
  source = example.replace(": 75,", ": 75, \"notice\": \{\"{given}\": \"2027-01-31\"},")
  expect json_refusal(source) == "\"links.MIL-VIE-100G.notice.{missing}\": is needed"
}

test "an amount with a third place is refused, even if that's a zero" {
  written = each("50.000", `"50.000"`, "50000.000", `"3.000"`, `"50\u002e000"`, "0.000", "1.2500")
  (before, path) =
    each(("240000", "orders.GVA-MIL-400G.value"), ("2500.50", "links.HAM-CPH-10G.monthly_charge"))
  expect json_refusal(example.replace(before, written))
    == "\"{path}\": must have at most 2 digits after the point"
}

test "an amount may have two places, or an exponent after any number of them" {
  written = each("50000.00", `"50000.0"`, `"50000"`, "5e4", "5.0000E4", "5.0e+4", "50000.000e0")
  expect example_with("240000", written).orders["GVA-MIL-400G"].value == 50_000
}

fn paths_of_numbers(node: json.Node, path: [Text] = []) -> List<List<Text>> {
  match node.value() {
    :number(_) => [path]
    :object(members) =>
      members.list().flat_map(member => paths_of_numbers(member.value, path + ["{member.name}"]))
    else => []
  }
}

// It finds the numbers in a written request, so that it covers a field that's added later.
test "no number in a request can have a point between its thousands" (
  link: Link,
  order: Order,
  waiver: Waiver,
  thousands: u8,
  tens: u8,
) {
  name = "Θ".repeat(200)
  written = json.parse(json.encode(Request {
    ..Request.from_json(example),
    carriers: Map.of_pairs([(name, Carrier { waiver })]),
    links: Map.of_pairs([("L", link), (name, link)]),
    orders: Map.of_pairs([("N", order), (name, order)]),
  }))

  digits = "{thousands}.{(tens % 100).zero_pad(2)}0"
  for path in paths_of_numbers(written.root()) {
    for spelling in [digits, json.quote(digits)] {
      var tree = written.tree()
      expect tree.put_at(path.map(step => step[..]), json.parse(spelling).tree())
      expect json_refusal(tree.json()) is some(refusal)
        and refusal.starts_with("\"{path.join(".")}\": ")
    }
  }
}

// The links are alike. The first is replaced by the first order, and the second by the second.
fn request_with_names(
  carriers: [Str] = ["A"],
  links: [Str] = ["R0", "R1"],
  orders: [Str] = ["N0", "N1"],
) -> Request {
  var request = Request { ..route_request([], []), carriers: Map() }
  for name in carriers { request.carriers[name] = Carrier { waiver: full_waiver } }
  for name in orders {
    request.orders[name] = Order { ..april_order, carrier: carriers[0] }
  }

  for at, name in links {
    request.links[name] = Link { ..route, carrier: carriers[0], replaced_by: [orders[at % 2]] }
  }

  request
}

test "two orders, links or carriers whose names look the same are refused" {
  expect outcome_of(request_with_names(orders: ["N0", "N0 "]))
    == `the orders "N0" and "N0 " look the same`
  expect outcome_of(request_with_names(links: ["Z\u{fc}rich", "Zu\u{308}rich"]))
    == "the links \"Z\u{fc}rich\" and \"Zu\u{308}rich\" look the same"
  expect outcome_of(request_with_names(carriers: ["A", " A"]))
    == `the carriers "A" and " A" look the same`
}

test "capitals, accents and inner spaces tell names apart, and a link may share an order's name" {
  (first, second) =
    each(("N0", "n0"), ("Zürich", "Zurich"), ("N 0", "N  0"), ("N2", "N²"), ("A", "Α"))
  names = [first, second]
  expect outcome_of(request_with_names(names, names, names)) == "costs 5903.22"
}

test "a K and the Kelvin sign look the same, but a zero-width space tells names apart" {
  var request = route_request([])
  request.links = Map.of_pairs([("RK", route), ("R\u{212a}", route)])
  expect outcome_of(request) == "the links \"RK\" and \"R\u{212a}\" look the same"

  request.links = Map.of_pairs([("R0", route), ("R0\u{200b}", route)])
  expect outcome_of(request) == "costs 40451.61"
}

test "a name is kept as it's given, and a reference has to match it exactly" {
  (name, twin) = each(("N0 ", "N0"), ("Zu\u{308}rich", "Z\u{fc}rich"))
  var request = request_with_names(links: [name], orders: [name])
  exit = planner.plan(request).exits[0]
  expect exit.link == name and exit.excused_by == name

  request.links[name].replaced_by = [twin]
  expect planner.plan(request) fails :unknown_replacement(_, _)
}

// Each row has the ways to write one letter. Two accents may come in either order.
const letters: List<List<Text>> = [
  ["u"],
  ["U"],
  ["u u"],
  ["\u{fc}", "u\u{308}"],
  ["\u{dc}", "U\u{308}"],
  ["\u{3af}", "\u{3b9}\u{301}"],
  ["\u{1ec7}", "\u{ea}\u{323}", "e\u{323}\u{302}", "e\u{302}\u{323}"],
]

const margins: List<Text> = [
  "",
  " ",
  "  ",
  "\t",
  "\r\n",
  "\u{85}",
  "\u{a0}",
  "\u{202f}",
  "\u{3000}",
]

fn spell(edit rng: random.Rng, word: [Int]) -> Text {
  var name = copy margins[rng.below(margins.size)]
  for letter in word { name += letters[letter][rng.below(letters[letter].size)] }
  name + margins[rng.below(margins.size)]
}

test "a request is refused just when two of a list's names spell the same word" {
  list = each("carriers", "links", "orders")
  var rng = random.new(3), refused = 0
  for _ in 0..500 {
    var words = Map<Text, List<Int>>()
    while words.size < 4 {
      word = List.filled_by(rng.below(3), _ => rng.below(letters.size))
      words[spell(edit rng, word)] = word
    }

    keys = words.keys()
    names = keys.map(name => name[..])
    request = match list {
      "carriers" => request_with_names(carriers: names)
      "links" => request_with_names(links: names)
      else => request_with_names(orders: names)
    }

    _ = planner.plan(request) catch problem {
      :twin_names(kind, first, second) = problem else fail problem
      expect kind.name == list and first != second and words[first] == words[second]
      refused += 1
      continue
    }

    expect Set.of(words.values()).size == words.size
  }

  // The requests would show little if nearly all of them, or hardly any, had twins.
  expect 100 <= refused <= 400
}
