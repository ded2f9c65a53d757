import random
import ./planner
import ./request { Carrier, Order }
import ./samples {
  agreed, april_order, date, example_with, full_waiver, order_live_on, outcome_of, route,
  route_plan, route_request, under_notice, with_notice,
}

test "every name has to be listed" {
  expect example_with(`["MIL-VIE-400G"]`, `["MIL-VIE"]`).validate() fails :unknown_replacement(
    "MIL-VIE-100G",
    "MIL-VIE",
  )
  expect example_with(`"Nordfiber", "value"`, `"nordfiber", "value"`)
    .validate() fails :unknown_order_carrier("HAM-CPH-400G", "nordfiber")
  expect example_with("\"Nordfiber\",\n", `"Nord",`).validate() fails :unknown_link_carrier(
    "HAM-CPH-10G",
    "Nord",
  )
}

test "a waiver's period may be one day, but not less" {
  example_with("2027-12-31", "2027-01-01").validate()
  expect example_with("2027-12-31", "2026-12-31").validate() fails :empty_waiver_period(
    "Alpenlicht"
  )
}

test "notice may have been given today, but not later" {
  expect route_plan([under_notice], today: "2027-03-31").totals.cost == 3000
  expect route_plan([under_notice], today: "2027-03-30") fails :notice_after_today("R0")
}

test "a notice that's too short is refused, with a day that would mend all of it" {
  short = with_notice(route, "2027-04-01", "2027-04-30")
  expect route_plan([short]) fails :notice_too_short("R0", date("2027-05-01"), none)

  needed = Link { ..short, needed_until: date("2027-05-10") }
  expect route_plan([needed]) fails :notice_too_short("R0", date("2027-05-10"), none)
}

test "a notice that ends a link while it's needed is refused, even once that's past" {
  today = each("2027-04-15", "2027-12-31")
  links = [Link { ..under_notice, needed_until: date("2027-05-10") }]
  expect route_plan(links, today: today) fails :ends_while_needed("R0", date("2027-05-10"), none)

  late = [Order { ..order_live_on("2027-04-12"), spent: each(false, true) }]
  expect route_plan(links, late, today) fails :ends_while_needed("R0", date("2027-05-11"), none)
}

test "an agreed order has to be listed, unspent, with the link's carrier and agreed only once" {
  expect route_plan([Link { ..agreed, agreed_waiver: "N9" }]) fails :unknown_agreed_order(
    "R0",
    "N9",
  )
  (spent, foreign) = (Order { ..april_order, spent: true }, Order { ..april_order, carrier: "B" })
  expect route_plan([agreed], [spent]) fails :agreed_order_spent("R0", "N0")
  expect route_plan([agreed], [foreign]) fails :agreed_order_of_other_carrier("R0", "N0")
  expect route_plan([agreed, route, agreed]) fails :order_agreed_twice("R0", "R2", "N0")
}

// The links are alike. The first is replaced by the first order, and the second by the second.
fn request_with_names(
  carriers: [Str] = ["A"],
  links: [Str] = ["R0", "R1"],
  orders: [Str] = ["N0", "N1"],
) -> Request {
  var request = Request { ..route_request([], []), carriers: Map() }
  for name in carriers { request.carriers[name] = Carrier { waiver: full_waiver } }
  for name in orders {
    request.orders[name] = Order { ..april_order, carrier: carriers[0] }
  }

  for at, name in links {
    request.links[name] = Link { ..route, carrier: carriers[0], replaced_by: [orders[at % 2]] }
  }

  request
}

test "two orders, links or carriers whose names look the same are refused" {
  expect outcome_of(request_with_names(orders: ["N0", "N0 "]))
    == `the orders "N0" and "N0 " look the same`
  expect outcome_of(request_with_names(links: ["Z\u{fc}rich", "Zu\u{308}rich"]))
    == "the links \"Z\u{fc}rich\" and \"Zu\u{308}rich\" look the same"
  expect outcome_of(request_with_names(carriers: ["A", " A"]))
    == `the carriers "A" and " A" look the same`
}

test "capitals, accents and inner spaces tell names apart, and a link may share an order's name" {
  (first, second) =
    each(("N0", "n0"), ("Zürich", "Zurich"), ("N 0", "N  0"), ("N2", "N²"), ("A", "Α"))
  names = [first, second]
  expect outcome_of(request_with_names(names, names, names)) == "costs 5903.22"
}

test "a K and the Kelvin sign look the same, but a zero-width space tells names apart" {
  var request = route_request([])
  request.links = Map.of_pairs([("RK", route), ("R\u{212a}", route)])
  expect outcome_of(request) == "the links \"RK\" and \"R\u{212a}\" look the same"

  request.links = Map.of_pairs([("R0", route), ("R0\u{200b}", route)])
  expect outcome_of(request) == "costs 40451.61"
}

test "a name is kept as it's given, and a reference has to match it exactly" {
  (name, twin) = each(("N0 ", "N0"), ("Zu\u{308}rich", "Z\u{fc}rich"))
  var request = request_with_names(links: [name], orders: [name])
  exit = planner.plan(request).exits[0]
  expect exit.link == name and exit.excused_by == name

  request.links[name].replaced_by = [twin]
  expect planner.plan(request) fails :unknown_replacement(_, _)
}

// Each row has the ways to write one letter. Two accents may come in either order.
const letters: List<List<Text>> = [
  ["u"],
  ["U"],
  ["u u"],
  ["\u{fc}", "u\u{308}"],
  ["\u{dc}", "U\u{308}"],
  ["\u{3af}", "\u{3b9}\u{301}"],
  ["\u{1ec7}", "\u{ea}\u{323}", "e\u{323}\u{302}", "e\u{302}\u{323}"],
]

const margins: List<Text> = [
  "",
  " ",
  "  ",
  "\t",
  "\r\n",
  "\u{85}",
  "\u{a0}",
  "\u{202f}",
  "\u{3000}",
]

fn spell(edit rng: random.Rng, word: [Int]) -> Text {
  var name = copy margins[rng.below(margins.size)]
  for letter in word { name += letters[letter][rng.below(letters[letter].size)] }
  name + margins[rng.below(margins.size)]
}

test "a request is refused just when two of a list's names spell the same word" {
  list = each("carriers", "links", "orders")
  var rng = random.new(3), refused = 0
  for _ in 0..500 {
    var words = Map<Text, List<Int>>()
    while words.size < 4 {
      word = List.filled_by(rng.below(3), _ => rng.below(letters.size))
      words[spell(edit rng, word)] = word
    }

    keys = words.keys()
    names = keys.map(name => name[..])
    request = match list {
      "carriers" => request_with_names(carriers: names)
      "links" => request_with_names(links: names)
      else => request_with_names(orders: names)
    }

    _ = planner.plan(request) catch problem {
      :twin_names(kind, first, second) = problem else fail problem
      expect kind.name == list and first != second and words[first] == words[second]
      refused += 1
      continue
    }

    expect Set.of(words.values()).size == words.size
  }

  // The requests would show little if nearly all of them, or hardly any, had twins.
  expect 100 <= refused <= 400
}
