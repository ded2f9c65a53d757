// Planning again, with a request that records what's already done.
import ./plan { Plan }
import ./planner
import ./request { Carrier, Link, Order, Request, Waiver }
import ./samples { date, order_live_on }

const april_order = order_live_on("2027-04-01")

const route = Link {
  carrier: "A",
  monthly_charge: 3000,
  term_end: date("2028-04-30"),
  notice_days: 30,
  replaced_by: ["N0"],
}

// The links are named R0, R1 and so on, and the orders N0 and SPARE.
fn plan_of(links: [Link], orders: [Order] = [april_order], today: Str = "2027-04-15") -> Plan {
  waiving = Carrier { waiver: Waiver { min_value_percent: 100 } }
  order_names: List<Text> = ["N0", "SPARE"]
  planner.plan(Request {
    today: date(today),
    overlap_days: 30,
    carriers: Map.of_pairs([("A", waiving), ("B", Carrier {})]),
    links: Map.of_pairs(List.filled_by(links.size, i => ("R{i}", links[i]))),
    orders: Map.of_pairs(List.filled_by(orders.size, i => (order_names[i], orders[i]))),
  })
}

test "a spent order excuses nothing, but still counts for overlap and double-running" {
  exit = plan_of([route], [Order { ..order_live_on("2027-06-01"), spent: true }]).exits[0]
  expect exit.excused_by is none and exit.last_day == date("2027-06-30")
  expect exit.rent == 7500 and exit.double_running == 3000 and exit.exit_fee == 30_000
}
