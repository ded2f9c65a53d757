// Small requests for tests to vary, and ways to read their plans.
import time { Date }
import ./plan { Plan }
import ./planner
import ./report
import ./request { Carrier, Link, Notice, Order, Request, Waiver }

pub fn date(text: Str) -> Date { Date.read(text) else panic("not a date") }

pub fn order_live_on(day: Str) -> Order {
  Order { carrier: "A", value: 50_000, live_on: date(day) }
}

fn numbered<T: Copy>(prefix: Str, items: [T]) -> Map<Text, T> {
  Map.of_pairs(List.filled_by(items.size, i => ("{prefix}{i}", items[i])))
}

// The first sample is the owner's: a link, R0, whose route is taken over by an order, N0.

pub const route = Link {
  carrier: "A",
  monthly_charge: 3000,
  term_end: date("2028-04-30"),
  notice_days: 30,
  replaced_by: ["N0"],
}

// Its overlap is complete on 2027-04-30, when 36,000 of the route's commitment remains.
pub const april_order = order_live_on("2027-04-01")

// It's only enough to excuse the route from 2027-05-31.
pub const small_order = Order { ..april_order, value: 33_000 }

pub fn with_notice(link: Link, given_on: Str, last_day: Str) -> Link {
  Link { ..link, notice: Notice { given_on: date(given_on), last_day: date(last_day) } }
}

pub const under_notice = with_notice(route, "2027-03-31", "2027-04-30")

// It is under notice, and N0 is agreed for it.
pub const agreed = Link { ..under_notice, agreed_waiver: "N0" }

pub const full_waiver = Waiver { min_value_percent: 100 }

// The links are named R0, R1 and so on, and the orders N0, N1 and so on. Carrier A offers the full
// waiver, and B offers none. By default, today is a Thursday.
pub fn route_request(
  links: [Link],
  orders: [Order] = [april_order],
  today: Str = "2027-04-15",
) -> Request {
  Request {
    today: date(today),
    overlap_days: 30,
    carriers: Map.of_pairs([("A", Carrier { waiver: full_waiver }), ("B", Carrier {})]),
    links: numbered("R", links),
    orders: numbered("N", orders),
  }
}

pub fn route_plan(
  links: [Link],
  orders: [Order] = [april_order],
  today: Str = "2027-04-15",
) -> Plan {
  planner.plan(route_request(links, orders, today))
}

// The request for that link and that order, as a planner would write it.
pub const route_json: Str = """
  \{
    "today": "2027-04-15", "overlap_days": 30,
    "carriers": \{"A": \{"waiver": \{"min_value_percent": 100}}, "B": \{}},
    "links": \{"R0": \{
      "carrier": "A", "monthly_charge": 3000, "term_end": "2028-04-30", "notice_days": 30,
      "replaced_by": ["N0"]
    }},
    "orders": \{"N0": \{"carrier": "A", "value": 50000, "live_on": "2027-04-01"}}
  }
  """

// The second sample starts on a new year, so that its amounts are easy to work out by hand.

// Its notice lets it end on 2027-01-31, which leaves 11,000 of its commitment.
pub fn sample_link() -> Link {
  Link {
    carrier: "A",
    monthly_charge: 1000,
    term_end: date("2027-12-31"),
    notice_days: 31,
    replaced_by: [],
  }
}

// The links are named L0, L1 and so on, and the orders N0, N1 and so on. The carriers A and B both
// offer `waiver`.
pub fn request_of(links: [Link], orders: [Order], waiver: Waiver? = none) -> Request {
  Request {
    today: date("2026-12-31"),
    overlap_days: 10,
    carriers: Map.of_pairs([("A", Carrier { waiver }), ("B", Carrier { waiver })]),
    links: numbered("L", links),
    orders: numbered("N", orders),
  }
}

pub fn plan_with_waivers(links: [Link], orders: [Order]) -> Plan {
  planner.plan(request_of(links, orders, full_waiver))
}

// The third sample is the example that comes with the program.

pub const example: Str = embed "../examples/backbone.json"

pub fn example_with(before: Str, after: Str) -> Request {
  expect example.contains(before)
  Request.from_json(example.replace(before, after))
}

// The rest read the answer to any request.

pub fn excusing_orders(chosen: Plan) -> List<Text?> { chosen.exits.map(exit => exit.excused_by) }

// Returns a line of the report, with one space between its words. The first link is in row 1.
pub fn report_row(chosen: Plan, row: Int) -> Text {
  report.render(chosen).lines()[row].words().list().join(" ")
}

// Returns the text of the refusal, or else the plan's cost.
pub fn outcome_of(request: Request) -> Text {
  chosen = planner.plan(request) catch problem { return "{problem}" }
  "costs {chosen.totals.cost}"
}
