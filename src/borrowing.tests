// Which of several equally cheap plans is chosen. Each request is tried in every order of listing.
import ./billing { Money, MonthlyCharge }
import ./plan { Plan }
import ./planner
import ./request { Link, Order }
import ./samples { april_order, date, excusing_orders, order_live_on, route, route_request }

fn link_costing(monthly_charge: MonthlyCharge, take replaced_by: List<Text>) -> Link {
  Link { ..route, monthly_charge, replaced_by }
}

// Lists the entries in any order.
fn any_listing<T: Copy>(entries: [(Text, T)]) -> Map<Text, T> {
  var left = copy entries, listed = List<(Text, T)>()
  while not left.is_empty() { listed.push(left.remove(each(0..left.size))) }
  Map.of_pairs(listed)
}

// The plan's exits are put back in the order of `links`.
fn plan_in_any_listing(links: [Link], orders: [(Text, Order)]) -> Plan {
  var request = route_request(links, today: "2027-01-31")
  request.links = any_listing(request.links.map((name, link) => (name, link)))
  request.orders = any_listing(orders)
  chosen = planner.plan(request)
  Plan { ..chosen, exits: chosen.exits.sorted_by(exit => exit.link[..]) }
}

fn plan_that_ends_in_april(links: [Link], orders: [(Text, Order)]) -> Plan {
  chosen = plan_in_any_listing(links, orders)
  for exit in chosen.exits {
    expect (exit.notice_on, exit.last_day) == (date("2027-03-31"), date("2027-04-30"))
  }

  chosen
}

test "each link is excused by its own order" {
  chosen = plan_that_ends_in_april(
    [link_costing(1000, ["N0"]), link_costing(2000, ["N1"]), link_costing(3000, ["N2"])],
    [("N0", april_order), ("N1", april_order), ("N2", april_order)],
  )
  expect excusing_orders(chosen) == ["N0", "N1", "N2"]
  expect chosen.totals.cost == 18_000 and chosen.saving == 72_000
}

test "a spare order is left alone if the link's own will do" {
  orders: List<(Text, Order)> = [("N0", april_order), ("SPARE", order_live_on("2027-02-01"))]
  chosen = plan_that_ends_in_april([link_costing(3000, ["N0"])], orders)
  expect excusing_orders(chosen) == ["N0"] and chosen.totals.double_running == 3000
}

test "if two routes have to swap orders, the others keep their own" {
  chosen = plan_that_ends_in_april(
    [link_costing(3000, ["N0"]), link_costing(1000, ["N1"]), link_costing(2000, ["N2"])],
    [("N0", Order { ..april_order, value: 12_000 }), ("N1", april_order), ("N2", april_order)],
  )
  expect excusing_orders(chosen) == ["N1", "N0", "N2"] and chosen.totals.cost == 18_000
}

// R0 is replaced by the only order, and R1 by nothing.
fn plan_for_one_order(rival_charge: MonthlyCharge) -> Plan {
  own = Link { ..link_costing(3000, ["N0"]), term_end: date("2027-05-31") }
  rival = Link {
    ..own,
    monthly_charge: rival_charge,
    replaced_by: [],
    needed_until: date("2027-04-30"),
  }

  plan_that_ends_in_april([own, rival], [("N0", april_order)])
}

test "an order that saves the same on two links excuses its own" {
  chosen = plan_for_one_order(3000)
  expect excusing_orders(chosen) == ["N0", none]
  expect chosen.exits[1].exit_fee == 3000 and chosen.totals.cost == 21_000
}

test "an order is borrowed to save one cent" {
  chosen = plan_for_one_order(3000.01)
  expect excusing_orders(chosen) == [none, "N0"]
  expect chosen.exits[0].exit_fee == 3000 and chosen.totals.cost == 21_000.03
}

test "any of a link's replacements is its own, and two links can share one" {
  chosen = plan_that_ends_in_april(
    [link_costing(3000, ["N0", "N1"]), link_costing(1000, ["N0"])],
    [("N0", april_order), ("N1", april_order)],
  )
  expect excusing_orders(chosen) == ["N1", "N0"] and chosen.totals.cost == 12_000
}

test "a link that has to borrow takes a spare order, and not another route's" {
  chosen = plan_that_ends_in_april(
    [link_costing(3000, ["N0"]), link_costing(1000, ["N1"])],
    [("N0", Order { ..april_order, carrier: "B" }), ("N1", april_order), ("SPARE", april_order)],
  )
  expect excusing_orders(chosen) == ["SPARE", "N1"] and chosen.totals.cost == 12_000
}

test "a link's own order isn't used if it saves nothing" {
  link = Link { ..link_costing(3000, ["N0"]), exit_fee_percent: 0 }
  expect excusing_orders(plan_that_ends_in_april([link], [("N0", april_order)])) == [none]
}

test "a link whose days are free keeps its own order, and still ends as soon as it may" {
  orders: List<(Text, Order)> = [
    ("N0", order_live_on("2027-03-20")),
    ("SPARE", order_live_on("2027-03-05")),
  ]
  exit = plan_in_any_listing([link_costing(0.01, ["N0"])], orders).exits[0]
  expect exit.excused_by == "N0" and exit.last_day == date("2027-04-18")
}

test "at the largest charges and the longest terms, one cent still comes before borrowing" {
  dearest = Link { ..link_costing(1_000_000_000, []), term_end: date("9999-12-31") }
  links = ["N0", "N1", "N2"].map(name => Link { ..dearest, replaced_by: [name] })
  vast = Order { ..april_order, value: Money.units(Int.max_value()) }
  chosen = plan_that_ends_in_april(links, [("N0", vast), ("N1", vast), ("N2", vast)])
  expect excusing_orders(chosen) == ["N0", "N1", "N2"]
  expect chosen.totals.cost == 9_000_000_000 and chosen.saving == 287_016_000_000_000

  // Each of these links has a month's charge to save.
  own = Link { ..dearest, replaced_by: ["N0"], needed_until: date("9999-11-30") }
  rivals = [Link { ..own, monthly_charge: 999_999_999.99 }, Link { ..own, replaced_by: [] }]
  expect excusing_orders(plan_in_any_listing(rivals, [("N0", vast)])) == [none, "N0"]
}
