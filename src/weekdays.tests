// Carriers that take notice only from Monday to Friday.
import ./plan { Exit, Plan }
import ./planner
import ./request { Link, Order, Request, Waiver }
import ./samples {
  april_order, date, full_waiver, order_live_on, report_row, route, route_request, small_order,
  with_notice,
}

const may_order = order_live_on("2027-05-02")

// The link's carrier, A, is marked as `weekdays_only`.
fn marked_request(link: Link, order: Order, today: Str = "2027-04-15") -> Request {
  var request = route_request([link], [order], today)
  request.carriers["A"].weekdays_only = true
  request
}

fn marked_plan(link: Link, order: Order, today: Str = "2027-04-15") -> Plan {
  planner.plan(marked_request(link, order, today))
}

fn dates_of(exit: Exit) -> Text { "{exit.notice_on} to {exit.last_day}" }

test "a Saturday's notice is dated on the Friday, and nothing else changes" {
  var request = marked_request(route, may_order)
  chosen = planner.plan(request)
  expect dates_of(chosen.exits[0]) == "2027-04-30 to 2027-05-31"
  expect chosen.exits[0].excused_by == "N0"
  expect chosen.totals.cost == 4500 and chosen.saving == 33_000

  request.carriers["A"].weekdays_only = false
  expect planner.plan(request)
    == Plan { ..chosen, exits: [Exit { ..chosen.exits[0], notice_on: date("2027-05-01") }] }
}

test "a Sunday's notice moves too, but not a Monday's, a Friday's or a last day" {
  (live_on, dates, cents) = each(
    ("2027-05-03", "2027-04-30 to 2027-06-01", 460_000),
    ("2027-05-04", "2027-05-03 to 2027-06-02", 470_000),
    ("2027-05-01", "2027-04-30 to 2027-05-30", 440_322),
  )
  chosen = marked_plan(route, order_live_on(live_on))
  expect dates_of(chosen.exits[0]) == dates and chosen.totals.cost.units == cents
}

test "a link that waits for its waiver gives notice on a weekday too" {
  chosen = marked_plan(route, small_order)
  expect dates_of(chosen.exits[0]) == "2027-04-30 to 2027-05-31"
  expect chosen.exits[0].excused_by == "N0" and chosen.totals.cost == 4500
}

test "only a marked carrier's notice moves, and the report sorts by the Friday" {
  var request = marked_request(route, may_order)
  request.links = Map.of_pairs([("R1", Link { ..route, carrier: "B" }), ("R0", route)])
  chosen = planner.plan(request)
  expect report_row(chosen, 1) == "R0 2027-04-30 2027-05-31 N0 4,500.00 2,903.23 0.00"
  expect report_row(chosen, 2) == "R1 2027-05-01 2027-05-31 - 4,500.00 2,903.23 33,000.00"
  expect chosen.totals.cost == 42_000
}

test "a marked carrier needs no waiver" {
  var request = marked_request(route, may_order)
  request.carriers["A"].waiver = none
  exit = planner.plan(request).exits[0]
  expect dates_of(exit) == "2027-04-30 to 2027-05-31" and exit.exit_fee == 33_000
}

test "a notice that was given on a weekend keeps its dates, even on that weekend" {
  link = with_notice(route, "2027-04-10", "2027-05-10")
  chosen = marked_plan(link, april_order)
  expect report_row(chosen, 1).starts_with("R0 2027-04-10 (given) 2027-05-10 N0 ")
  expect chosen.totals.cost == 2467.74

  exit = marked_plan(link, april_order, each("2027-04-10", "2027-04-11")).exits[0]
  expect dates_of(exit) == "2027-04-10 to 2027-05-10"
}

test "a short notice that was given on a weekend still counts from that day" {
  link = with_notice(route, "2027-04-10", "2027-05-09")
  expect marked_plan(link, april_order) fails :notice_too_short("R0", date("2027-05-10"), none)
}

test "a Friday's notice can be recorded, and planning again only takes off the rent paid" {
  link = Link { ..with_notice(route, "2027-04-30", "2027-05-31"), agreed_waiver: "N0" }
  chosen = marked_plan(link, may_order, "2027-05-10")
  expect chosen.totals.cost == 2032.26 and chosen.saving == 33_000
}

test "on a weekend, a notice waits for Monday rather than be dated in the past" {
  (today, dates) = each(
    ("2027-04-30", "2027-04-30 to 2027-05-31"),
    ("2027-05-01", "2027-05-03 to 2027-06-02"),
    ("2027-05-02", "2027-05-03 to 2027-06-02"),
    ("2027-05-03", "2027-05-03 to 2027-06-02"),
  )
  expect dates_of(marked_plan(route, may_order, today).exits[0]) == dates
}

test "on a weekend, a notice that isn't due until the next one still moves to its Friday" {
  exit = marked_plan(route, may_order, each("2027-04-24", "2027-04-25")).exits[0]
  expect dates_of(exit) == "2027-04-30 to 2027-05-31"
}

test "waiting for Monday can miss a waiver's window, or the end of its offer" {
  var request = marked_request(route, may_order, "2027-05-01")
  request.carriers["A"].waiver = each(
    Waiver { ..full_waiver, window_days: 30 },
    Waiver { ..full_waiver, valid_until: date("2027-05-31") },
  )
  exit = planner.plan(request).exits[0]
  expect dates_of(exit) == "2027-05-03 to 2027-06-02" and exit.exit_fee == 32_800
  expect exit.cost() == 35_903.23
}

test "the calendar starts on a Saturday, and the wait for Monday can pass its end" {
  link = Link { ..route, replaced_by: [], notice_days: 6, exit_fee_percent: 0 }
  expect dates_of(marked_plan(link, may_order, "0000-01-01").exits[0]) == "0000-01-03 to 0000-01-09"
  expect marked_plan(link, may_order, "9999-12-25") fails :past_the_calendar("R0")
}
