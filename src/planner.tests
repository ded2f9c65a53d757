import ./billing { Money }
import ./request { Notice, Waiver }
import ./samples {
  date, excusing_orders, order_live_on, plan_with_waivers, report_row, request_of, route,
  route_plan, sample_link,
}

fn exit_of(link: Link, orders: [Order] = []) -> Exit { plan(request_of([link], orders)).exits[0] }

test "a link with no replacement ends when its notice runs out" {
  expect exit_of(Link { ..sample_link(), exit_fee_percent: 50 }) == Exit {
    link: "L0",
    notice_on: date("2026-12-31"),
    last_day: date("2027-01-31"),
    excused_by: none,
    rent: 1000,
    double_running: 0,
    exit_fee: 5500,
  }
}

test "a link waits for its last replacement, and runs double from its first" {
  orders = [Order { ..order_live_on("2027-04-21"), carrier: "B" }, order_live_on("2027-03-01")]
  exit = exit_of(Link { ..sample_link(), replaced_by: ["N0", "N1"] }, orders)
  expect (exit.notice_on, exit.last_day) == (date("2027-03-30"), date("2027-04-30"))
  expect exit.rent == 4000 and exit.double_running == 2000 and exit.exit_fee == 8000
}

test "with an overlap of 0, a link ends on the eve of its replacement" {
  link = Link { ..sample_link(), replaced_by: ["N0"], overlap_days: 0 }
  exit = exit_of(link, [order_live_on("2027-04-01")])
  expect exit.last_day == date("2027-03-31") and exit.double_running == 0
}

test "double-running that has already happened isn't counted" {
  link = Link { ..sample_link(), replaced_by: ["N0"] }
  expect exit_of(link, [order_live_on(each("2026-06-01", "0000-01-01"))]).double_running == 1000
}

test "a link that's needed past its term pays rent and no fee" {
  exit = exit_of(Link { ..sample_link(), needed_until: date("2028-02-29") })
  expect exit.last_day == date("2028-02-29") and exit.rent == 14_000 and exit.exit_fee == 0
}

test "a link whose term is over still needs notice" {
  exit = exit_of(Link { ..sample_link(), term_end: date("2020-01-31") })
  expect exit.last_day == date("2027-01-31") and exit.rent == 1000 and exit.exit_fee == 0
}

test "the totals add up the links, if there are any" {
  count = each(0..4)
  expect plan(request_of(List.filled(count, sample_link()), [])).totals == Totals {
    rent: Money(1000) * count,
    double_running: 0,
    exit_fees: Money(11_000) * count,
    cost: Money(12_000) * count,
  }
}

test "a link may end on the calendar's last day, and no later" {
  link = Link { ..sample_link(), replaced_by: ["N0"] }
  expect exit_of(link, [order_live_on("9999-12-22")]).last_day == date("9999-12-31")
  expect exit_of(link, [order_live_on("9999-12-23")]) fails :past_the_calendar("L0")
}

test "a total that doesn't fit is refused" {
  link = Link { ..sample_link(), monthly_charge: 1_000_000_000, term_end: date("9999-12-31") }
  expect plan(request_of(List.filled(1000, link), [])) fails :total_too_large
}

test "the largest total is planned, and one cent more is refused" {
  dearest = Link { ..sample_link(), monthly_charge: 1_000_000_000, term_end: date("9999-12-31") }
  var links = List.filled(964, dearest)
  links.push(Link { ..dearest, term_end: date("2198-04-30") })
  links.push(Link { ..dearest, monthly_charge: 368_547_758.07, term_end: date("2027-01-31") })
  expect plan(request_of(links, [])).totals.cost.units == Int.max_value()

  links[links.size - 1].monthly_charge += 0.01
  expect plan(request_of(links, [])) fails :total_too_large
}

test "a link waits out its overlap with the order that excuses it" {
  chosen = plan_with_waivers([sample_link()], [order_live_on("2027-04-21")])
  expect chosen.exits[0] == Exit {
    link: "L0",
    notice_on: date("2027-03-30"),
    last_day: date("2027-04-30"),
    excused_by: "N0",
    rent: 4000,
    double_running: 333.34,
    exit_fee: 0,
  }

  expect chosen.without_waivers.cost == 12_000 and chosen.saving == 8000
}

test "a waiver is passed up unless it saves more than the wait costs" {
  // Ending on January 31 costs a fee of 3,000, which is the rent through April 30.
  link = Link { ..sample_link(), term_end: date("2027-07-31"), exit_fee_percent: 50 }
  expect plan_with_waivers([link], [order_live_on("2027-04-20")]).saving == 33.34
  too_late = order_live_on(each("2027-04-21", "2027-04-22", "9999-12-31"))
  expect plan_with_waivers([link], [too_late]).exits == [exit_of(link)]
}

test "an excused link still waits for the order that carries its traffic" {
  orders = [Order { ..order_live_on("2027-06-21"), carrier: "B" }, order_live_on("2027-02-01")]
  exit = plan_with_waivers([Link { ..sample_link(), replaced_by: ["N0"] }], orders).exits[0]
  expect exit.excused_by == "N1" and exit.last_day == date("2027-06-30")
  expect exit.double_running == 5000
}

test "with an overlap of 0, an order excuses a link that ends on its eve" {
  chosen = route_plan([Link { ..route, overlap_days: 0 }], [order_live_on("2027-07-01")])
  expect report_row(chosen, 1) == "R0 2027-05-31 2027-06-30 N0 7,500.00 0.00 0.00"
  expect chosen.saving == 30_000
}

test "a replacement that's listed twice counts once" {
  chosen = route_plan([Link { ..route, replaced_by: ["N0", "N0"] }])
  expect report_row(chosen, 1) == "R0 2027-04-15 2027-05-15 N0 2,951.61 2,951.61 0.00"
  expect chosen == route_plan([route])
}

test "one order excuses only the link that it saves the most on" {
  links = [sample_link(), Link { ..sample_link(), monthly_charge: 2000 }, sample_link()]
  expect excusing_orders(plan_with_waivers(links, [order_live_on("2027-01-01")]))
    == [none, "N0", none]
}

test "of two links that are alike, only the first is excused" {
  links = [sample_link(), sample_link()]
  expect excusing_orders(plan_with_waivers(links, [order_live_on("2027-01-01")])) == ["N0", none]
}

test "the largest single saving is given up where that saves more in all" {
  // The short, dear link would save the most with N0, but only N0 is large enough for the long one.
  short = Link { ..sample_link(), monthly_charge: 3000, term_end: date("2027-06-30") }
  long = Link { ..sample_link(), term_end: date("2030-12-31"), exit_fee_percent: 25 }
  orders = [order_live_on("2027-01-01"), Order { ..order_live_on("2027-02-19"), value: 12_000 }]
  chosen = plan_with_waivers([short, long], orders)
  expect excusing_orders(chosen) == ["N1", "N0"] and chosen.saving == 23_750
}

fn problem_with(request: Request) -> Problem? {
  _ = plan(request) catch problem { return problem }
  none
}

fn mistake_in_dates(request: Request, name: Str, link: Link) -> Problem? {
  var given_on = link.notice?.given_on else request.today
  if given_on > request.today { return :notice_after_today(name) }
  if link.notice is none and request.carriers[link.carrier].weekdays_only {
    while given_on.weekday() is 6 | 7 {
      given_on = given_on.plus_days(1) else return :past_the_calendar(name)
    }
  }

  served = given_on.plus_days(link.notice_days) else return :past_the_calendar(name)
  var earliest = max(served, link.needed_until else served)
  overlap = link.overlap_days else request.overlap_days
  for order in link.replaced_by {
    live_on = request.orders[order].live_on
    if time.days_between(live_on, earliest) + 1 < overlap {
      earliest = live_on.plus_days(overlap - 1) else return :past_the_calendar(name)
    }
  }

  notice = try link.notice
  if notice.last_day >= earliest { return none }
  day = waiver_day_after_moving(request, link, Notice { ..notice, last_day: earliest })
  if notice.last_day < served { return :notice_too_short(name, earliest, day) }
  :ends_while_needed(name, earliest, day)
}

// The day that the link's waiver is said to need, if it's planned alone with this notice.
fn waiver_day_after_moving(request: Request, link: Link, notice: Notice) -> time.Date? {
  alone = Request { ..request, links: Map.of_pairs([("L", Link { ..link, notice })]) }
  chosen = plan(alone) catch :empty_waiver_period(_) { return none }
  chosen.exits[0].waiver_needs_last_day
}

// Generated values reach the ends of the calendar and of every range, which the model can't.
test "any request is planned, unless its dates are impossible" (
  links: List<Link>,
  orders: List<Order>,
  waiver: Waiver,
  today: time.Date,
) {
  replaced_by: List<Text> = if orders.is_empty() { [] } else { ["N0"] }
  var request = request_of(
    links.map(link => Link { ..link, carrier: "A", replaced_by, agreed_waiver: none }),
    orders.map(order => Order { ..order, carrier: "A" }),
    waiver,
  )
  request.today = today
  request.carriers["A"].weekdays_only = each(false, true)

  // A generated name would hardly ever be listed, so the first link's agreement is for N0.
  if links.first()?.agreed_waiver is not none and orders.first()?.spent == false {
    request.links["L0"].agreed_waiver = "N0"
  }

  // Most generated notices are refused, so each request is also tried without them.
  if each(false, true) {
    for _, edit link in request.links { link.notice = none }
  }

  mistakes = request.links.filter_map((name, link) => mistake_in_dates(request, name, link))
  if waiver.valid_from is some(opens) and waiver.valid_until is some(closes) and closes < opens {
    expect plan(request) fails :empty_waiver_period("A")
  } else if not mistakes.is_empty() {
    expect problem_with(request) is some(problem) and mistakes.has(problem)
  } else {
    expect plan(request).exits.all(exit => exit.double_running <= exit.rent)
  }
}
