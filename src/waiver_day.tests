import ./planner
import ./report
import ./request { Order, Waiver }
import ./samples {
  agreed, date, full_waiver, order_live_on, outcome_of, route_plan, route_request, small_order,
  under_notice, with_notice,
}

// Its own order, N0, is with a carrier that waives nothing.
const borrower = Link { ..under_notice, agreed_waiver: "N1" }

fn deliveries(own: Str, spare: Str) -> List<Order> {
  [Order { ..order_live_on(own), carrier: "B" }, order_live_on(spare)]
}

fn moved_to(link: Link, last_day: Str) -> Link { with_notice(link, "2027-03-31", last_day) }

test "if an agreed order slips, the plan gives the last day that would keep its waiver" {
  orders = deliveries("2027-04-01", "2027-04-12")
  paying = route_plan([borrower], orders)
  expect paying.exits[0].last_day == date("2027-04-30")
  expect paying.totals.exit_fees == 36_000 and paying.totals.cost == 37_500
  expect report.render(paying).contains(" - (N1 agreed, not used; needs last day 2027-05-11) ")
  expect paying.to_json().contains(`"waiver_needs_last_day": "2027-05-11"`)

  excused = route_plan([moved_to(borrower, "2027-05-11")], orders)
  expect report.render(excused).contains(" N1 (agreed) ") and excused.totals.cost == 2564.51
  expect not excused.to_json().contains("waiver_needs_last_day")
}

test "an agreed order that's too small needs a later day, until the link or the offer has ended" {
  (today, valid_until, cell) = each(
    ("2027-04-15", "2027-05-31", "- (N0 agreed, not used; needs last day 2027-05-31)"),
    ("2027-04-30", "9999-12-31", "- (N0 agreed, not used; needs last day 2027-05-31)"),
    ("2027-05-01", "9999-12-31", "- (N0 agreed, not used)"),
    ("2027-04-15", "2027-05-30", "- (N0 agreed, not used)"),
  )
  var request = route_request([agreed], [small_order], today)
  request.carriers["A"].waiver = Waiver { ..full_waiver, valid_until: date(valid_until) }
  chosen = planner.plan(request)
  expect report.render(chosen).contains(cell) and chosen.totals.exit_fees == 36_000
}

test "a later day is given only if it would cost less" {
  link = Link { ..borrower, exit_fee_percent: 50 }
  orders = deliveries("2027-04-01", "2027-10-01")
  paying = route_plan([link], orders)
  expect report.render(paying).contains("needs last day 2027-10-30")
    and paying.totals.cost == 19_500
  expect route_plan([moved_to(link, "2027-10-30")], orders).totals.cost == 19_403.22

  tied = route_plan([link], deliveries("2027-04-01", "2027-10-02"))
  expect report.render(tied).contains("- (N1 agreed, not used)")
}

test "a refusal adds the day that the waiver would need, once the notice had been put back" {
  (spare, today, ending) = each(
    ("2027-04-12", "2027-04-15", "; its agreed waiver needs 2027-05-11"),
    ("2027-04-12", "2027-05-09", "; its agreed waiver needs 2027-05-11"),
    ("2027-04-12", "2027-05-10", ""),
    ("2027-04-10", "2027-04-15", ""),
    ("2027-04-01", "2027-04-15", ""),
  )

  // The second is too soon for notice_days as well.
  link = moved_to(borrower, each("2027-04-30", "2027-04-29"))
  refusal = outcome_of(route_request([link], deliveries("2027-04-10", spare), today))
  expect refusal.starts_with(`link "R0" has a notice`)
  expect refusal.ends_with("the earliest last day is 2027-05-09{ending}")
}

test "another late notice doesn't hide the waiver's day, but a second link's agreement does" {
  orders = deliveries("2027-04-10", "2027-04-12")
  expect outcome_of(route_request([borrower, under_notice], orders))
    .ends_with("waiver needs 2027-05-11")
  expect outcome_of(route_request([borrower, borrower], orders))
    .ends_with("earliest last day is 2027-05-09")
}

test "a refusal gives no day for an agreed order that's missing, spent or another carrier's" {
  var orders = deliveries("2027-04-10", "2027-04-12")
  match each(0..3) {
    0 => orders.truncate(1)
    1 => orders[1].spent = true
    else => orders[1].carrier = "B"
  }

  expect outcome_of(route_request([borrower], orders))
    .ends_with("the earliest last day is 2027-05-09")
}

test "a waiver's day has to be within the carrier's window" {
  (window_days, cell) = each(
    (60, "- (N0 agreed, not used; needs last day 2027-05-31)"),
    (59, "- (N0 agreed, not used)"),
  )
  var request = route_request([agreed], [small_order])
  request.carriers["A"].waiver = Waiver { ..full_waiver, window_days }
  chosen = planner.plan(request)
  expect report.render(chosen).contains(cell) and chosen.totals.cost == 37_500
}

test "a refusal for needed_until adds the waiver's day too" {
  link = Link { ..agreed, needed_until: date("2027-05-10") }
  expect outcome_of(route_request([link], [small_order]))
    .ends_with("the earliest last day is 2027-05-10; its agreed waiver needs 2027-05-31")
}

test "a waiver's day follows the link's own overlap, and may be a Saturday with any carrier" {
  link = Link { ..borrower, overlap_days: 20 }
  var request = route_request([link], deliveries("2027-04-01", "2027-04-12"))
  request.carriers["A"].weekdays_only = true
  expect planner.plan(request).exits[0].waiver_needs_last_day == date("2027-05-01")

  request.links["R0"] = moved_to(link, "2027-05-01")
  excused = planner.plan(request)
  expect report.render(excused).contains(" N1 (agreed) ") and excused.totals.cost == 1596.77
}
