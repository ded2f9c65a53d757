// Planning again, with a request that records what's already done.
import json
import ./plan { Exit, Plan }
import ./planner
import ./report
import ./request { Carrier, Link, Notice, Order, Request, Waiver }
import ./samples {
  agreed, april_order, date, full_waiver, order_live_on, outcome_of, report_row, route, route_plan,
  route_request, small_order, under_notice, with_notice,
}

test "a spent order excuses nothing, but still counts for overlap and double-running" {
  exit = route_plan([route], [Order { ..order_live_on("2027-06-01"), spent: true }]).exits[0]
  expect exit.excused_by is none and exit.last_day == date("2027-06-30")
  expect exit.rent == 7500 and exit.double_running == 3000 and exit.exit_fee == 30_000
}

test "a link under notice keeps both dates, and is excused unless the order is spent" {
  excused = Exit {
    link: "R0",
    notice_on: date("2027-03-31"),
    notice_given: true,
    last_day: date("2027-04-30"),
    excused_by: "N0",
    rent: 1500,
    double_running: 1500,
    exit_fee: 0,
  }

  chosen = route_plan([under_notice])
  expect chosen.exits == [excused] and chosen.saving == 36_000

  paying = route_plan([under_notice], [Order { ..april_order, spent: true }])
  expect paying.exits == [Exit { ..excused, excused_by: none, exit_fee: 36_000 }]
  expect paying.saving == 0
}

test "links under notice compete for a free order" {
  chosen = route_plan([Link { ..under_notice, monthly_charge: 1000 }, under_notice])
  expect chosen.exits[1].excused_by == "N0" and chosen.totals.cost == 14_000
}

test "a link under notice can't wait even a day for an order" {
  exit = route_plan([under_notice], [Order { ..april_order, value: 35_999.99 }]).exits[0]
  expect exit.last_day == date("2027-04-30") and exit.exit_fee == 36_000
}

test "if an order slips, the notice is refused until its last day is put back" {
  orders = [order_live_on("2027-04-02")]
  expect route_plan([under_notice], orders) fails :ends_while_needed("R0", date("2027-05-01"), none)

  chosen = route_plan([with_notice(route, "2027-03-31", "2027-05-31")], orders)
  expect chosen.exits[0].notice_on == date("2027-03-31") and chosen.exits[0].excused_by == "N0"
  expect chosen.totals.cost == 4500 and chosen.saving == 33_000
}

test "a link can take a new waiver on its last day, and no later" {
  on_the_day = route_plan([under_notice], today: "2027-04-30")
  expect on_the_day.exits[0].excused_by == "N0" and on_the_day.totals.cost == 0

  exit = route_plan([under_notice], today: each("2027-05-01", "9999-12-31")).exits[0]
  expect exit.rent == 0 and exit.double_running == 0 and exit.exit_fee == 36_000
}

test "an agreed order stays with its link, though it would save more on another" {
  chosen = route_plan([Link { ..agreed, monthly_charge: 1000 }, under_notice])
  expect chosen.exits[0].excused_by == "N0" and chosen.exits[1].exit_fee == 36_000
  expect chosen.totals.cost == 38_000 and chosen.saving == 12_000
}

test "a link whose agreed order is too small pays its fee or waits, and takes no other" {
  paying = route_plan([agreed], [small_order, april_order]).exits[0]
  expect paying.exit_fee == 36_000 and paying.excused_by is none and paying.agreed_waiver == "N0"

  waiting = route_plan([Link { ..agreed, notice: none }], [small_order, april_order]).exits[0]
  expect (waiting.notice_on, waiting.last_day) == (date("2027-05-01"), date("2027-05-31"))
  expect waiting.excused_by == "N0" and waiting.cost() == 4500
}

test "an agreed order that goes unused still excuses no other link" {
  holder = Link {
    ..route,
    replaced_by: [],
    notice_days: 15,
    exit_fee_percent: 50,
    agreed_waiver: "N0",
  }

  chosen = route_plan([holder, route], [order_live_on("2028-03-02")])
  expect chosen.exits[0].last_day == date("2027-04-30") and chosen.exits[0].exit_fee == 18_000
  expect chosen.exits[1].last_day == date("2028-03-31") and chosen.exits[1].exit_fee == 3000
  expect chosen.totals.cost == 57_000
}

test "an agreed waiver isn't used if it saves nothing" {
  expect route_plan([Link { ..agreed, exit_fee_percent: 0 }]).exits[0].excused_by is none
}

test "an agreed waiver still excuses a link that has ended" {
  chosen = route_plan([agreed], today: each("2027-05-01", "9999-12-31"))
  expect chosen.totals.cost == 0 and chosen.saving == 36_000
}

test "the report marks a given notice, and an agreed waiver whether or not it's used" {
  (link, order, start) = each(
    (route, april_order, "R0 2027-04-15 2027-05-15 N0 2,951.61"),
    (under_notice, april_order, "R0 2027-03-31 (given) 2027-04-30 N0 1,500.00"),
    (agreed, april_order, "R0 2027-03-31 (given) 2027-04-30 N0 (agreed) 1,500.00"),
    (
      Link { ..agreed, exit_fee_percent: 0 },
      april_order,
      "R0 2027-03-31 (given) 2027-04-30 - (N0 agreed, not used) 1,500.00",
    ),
    (
      agreed,
      small_order,
      "R0 2027-03-31 (given) 2027-04-30 - (N0 agreed, not used; needs last day 2027-05-31) 1,500.00",
    ),
  )
  expect report_row(route_plan([link], [order]), 1).starts_with(start)
}

test "the JSON has a given notice and an agreed waiver, only where they apply" {
  chosen = route_plan([agreed, route], [small_order])
  printed = chosen.to_json().words().list().join("")
  expect printed.contains(
    `"notice_given":true,"last_day":"2027-04-30","agreed_waiver":"N0",`
      + `"waiver_needs_last_day":"2027-05-31","rent"`
  )
  expect printed.contains(`{"link":"R1","notice_on":"2027-04-15","last_day":"2027-05-15","rent"`)
  expect json.decode_strict<Plan>(printed) == chosen
}

// Its own order, N0, is with a carrier that waives nothing.
const borrower = Link { ..under_notice, agreed_waiver: "N1" }

fn deliveries(own: Str, spare: Str) -> List<Order> {
  [Order { ..order_live_on(own), carrier: "B" }, order_live_on(spare)]
}

fn moved_to(link: Link, last_day: Str) -> Link { with_notice(link, "2027-03-31", last_day) }

test "if an agreed order slips, the plan gives the last day that would keep its waiver" {
  orders = deliveries("2027-04-01", "2027-04-12")
  paying = route_plan([borrower], orders)
  expect paying.exits[0].last_day == date("2027-04-30")
  expect paying.totals.exit_fees == 36_000 and paying.totals.cost == 37_500
  expect report.render(paying).contains(" - (N1 agreed, not used; needs last day 2027-05-11) ")
  expect paying.to_json().contains(`"waiver_needs_last_day": "2027-05-11"`)

  excused = route_plan([moved_to(borrower, "2027-05-11")], orders)
  expect report.render(excused).contains(" N1 (agreed) ") and excused.totals.cost == 2564.51
  expect not excused.to_json().contains("waiver_needs_last_day")
}

test "an agreed order that's too small needs a later day, until the link or the offer has ended" {
  (today, valid_until, cell) = each(
    ("2027-04-15", "2027-05-31", "- (N0 agreed, not used; needs last day 2027-05-31)"),
    ("2027-04-30", "9999-12-31", "- (N0 agreed, not used; needs last day 2027-05-31)"),
    ("2027-05-01", "9999-12-31", "- (N0 agreed, not used)"),
    ("2027-04-15", "2027-05-30", "- (N0 agreed, not used)"),
  )
  var request = route_request([agreed], [small_order], today)
  request.carriers["A"].waiver = Waiver { ..full_waiver, valid_until: date(valid_until) }
  chosen = planner.plan(request)
  expect report.render(chosen).contains(cell) and chosen.totals.exit_fees == 36_000
}

test "a later day is given only if it would cost less" {
  link = Link { ..borrower, exit_fee_percent: 50 }
  orders = deliveries("2027-04-01", "2027-10-01")
  paying = route_plan([link], orders)
  expect report.render(paying).contains("needs last day 2027-10-30")
    and paying.totals.cost == 19_500
  expect route_plan([moved_to(link, "2027-10-30")], orders).totals.cost == 19_403.22

  tied = route_plan([link], deliveries("2027-04-01", "2027-10-02"))
  expect report.render(tied).contains("- (N1 agreed, not used)")
}

test "a refusal adds the day that the waiver would need, once the notice had been put back" {
  (spare, today, ending) = each(
    ("2027-04-12", "2027-04-15", "; its agreed waiver needs 2027-05-11"),
    ("2027-04-12", "2027-05-09", "; its agreed waiver needs 2027-05-11"),
    ("2027-04-12", "2027-05-10", ""),
    ("2027-04-10", "2027-04-15", ""),
    ("2027-04-01", "2027-04-15", ""),
  )

  // The second is too soon for notice_days as well.
  link = moved_to(borrower, each("2027-04-30", "2027-04-29"))
  refusal = outcome_of(route_request([link], deliveries("2027-04-10", spare), today))
  expect refusal.starts_with(`link "R0" has a notice`)
  expect refusal.ends_with("the earliest last day is 2027-05-09{ending}")
}

test "another late notice doesn't hide the waiver's day, but a second link's agreement does" {
  orders = deliveries("2027-04-10", "2027-04-12")
  expect outcome_of(route_request([borrower, under_notice], orders))
    .ends_with("waiver needs 2027-05-11")
  expect outcome_of(route_request([borrower, borrower], orders))
    .ends_with("earliest last day is 2027-05-09")
}

test "a refusal gives no day for an agreed order that's missing, spent or another carrier's" {
  var orders = deliveries("2027-04-10", "2027-04-12")
  match each(0..3) {
    0 => orders.truncate(1)
    1 => orders[1].spent = true
    else => orders[1].carrier = "B"
  }

  expect outcome_of(route_request([borrower], orders))
    .ends_with("the earliest last day is 2027-05-09")
}

test "a waiver's day has to be within the carrier's window" {
  (window_days, cell) = each(
    (60, "- (N0 agreed, not used; needs last day 2027-05-31)"),
    (59, "- (N0 agreed, not used)"),
  )
  var request = route_request([agreed], [small_order])
  request.carriers["A"].waiver = Waiver { ..full_waiver, window_days }
  chosen = planner.plan(request)
  expect report.render(chosen).contains(cell) and chosen.totals.cost == 37_500
}

test "a refusal for needed_until adds the waiver's day too" {
  link = Link { ..agreed, needed_until: date("2027-05-10") }
  expect outcome_of(route_request([link], [small_order]))
    .ends_with("the earliest last day is 2027-05-10; its agreed waiver needs 2027-05-31")
}

test "a waiver's day follows the link's own overlap, and may be a Saturday with any carrier" {
  link = Link { ..borrower, overlap_days: 20 }
  var request = route_request([link], deliveries("2027-04-01", "2027-04-12"))
  request.carriers["A"].weekdays_only = true
  expect planner.plan(request).exits[0].waiver_needs_last_day == date("2027-05-01")

  request.links["R0"] = moved_to(link, "2027-05-01")
  excused = planner.plan(request)
  expect report.render(excused).contains(" N1 (agreed) ") and excused.totals.cost == 1596.77
}
