// Planning again, with a request that records what's already done.
import ./plan { Exit }
import ./request { Link, Order }
import ./samples {
  agreed, april_order, date, order_live_on, route, route_plan, small_order, under_notice,
  with_notice,
}

test "a spent order excuses nothing, but still counts for overlap and double-running" {
  exit = route_plan([route], [Order { ..order_live_on("2027-06-01"), spent: true }]).exits[0]
  expect exit.excused_by is none and exit.last_day == date("2027-06-30")
  expect exit.rent == 7500 and exit.double_running == 3000 and exit.exit_fee == 30_000
}

test "a link under notice keeps both dates, and is excused unless the order is spent" {
  excused = Exit {
    link: "R0",
    notice_on: date("2027-03-31"),
    notice_given: true,
    last_day: date("2027-04-30"),
    excused_by: "N0",
    rent: 1500,
    double_running: 1500,
    exit_fee: 0,
  }

  chosen = route_plan([under_notice])
  expect chosen.exits == [excused] and chosen.saving == 36_000

  paying = route_plan([under_notice], [Order { ..april_order, spent: true }])
  expect paying.exits == [Exit { ..excused, excused_by: none, exit_fee: 36_000 }]
  expect paying.saving == 0
}

test "links under notice compete for a free order" {
  chosen = route_plan([Link { ..under_notice, monthly_charge: 1000 }, under_notice])
  expect chosen.exits[1].excused_by == "N0" and chosen.totals.cost == 14_000
}

test "a link under notice can't wait even a day for an order" {
  exit = route_plan([under_notice], [Order { ..april_order, value: 35_999.99 }]).exits[0]
  expect exit.last_day == date("2027-04-30") and exit.exit_fee == 36_000
}

test "if an order slips, the notice is refused until its last day is put back" {
  orders = [order_live_on("2027-04-02")]
  expect route_plan([under_notice], orders) fails :ends_while_needed("R0", date("2027-05-01"), none)

  chosen = route_plan([with_notice(route, "2027-03-31", "2027-05-31")], orders)
  expect chosen.exits[0].notice_on == date("2027-03-31") and chosen.exits[0].excused_by == "N0"
  expect chosen.totals.cost == 4500 and chosen.saving == 33_000
}

test "a link can take a new waiver on its last day, and no later" {
  on_the_day = route_plan([under_notice], today: "2027-04-30")
  expect on_the_day.exits[0].excused_by == "N0" and on_the_day.totals.cost == 0

  exit = route_plan([under_notice], today: each("2027-05-01", "9999-12-31")).exits[0]
  expect exit.rent == 0 and exit.double_running == 0 and exit.exit_fee == 36_000
}

test "an agreed order stays with its link, though it would save more on another" {
  chosen = route_plan([Link { ..agreed, monthly_charge: 1000 }, under_notice])
  expect chosen.exits[0].excused_by == "N0" and chosen.exits[1].exit_fee == 36_000
  expect chosen.totals.cost == 38_000 and chosen.saving == 12_000
}

test "a link whose agreed order is too small pays its fee or waits, and takes no other" {
  paying = route_plan([agreed], [small_order, april_order]).exits[0]
  expect paying.exit_fee == 36_000 and paying.excused_by is none and paying.agreed_waiver == "N0"

  waiting = route_plan([Link { ..agreed, notice: none }], [small_order, april_order]).exits[0]
  expect (waiting.notice_on, waiting.last_day) == (date("2027-05-01"), date("2027-05-31"))
  expect waiting.excused_by == "N0" and waiting.cost() == 4500
}

test "an agreed order that goes unused still excuses no other link" {
  holder = Link {
    ..route,
    replaced_by: [],
    notice_days: 15,
    exit_fee_percent: 50,
    agreed_waiver: "N0",
  }

  chosen = route_plan([holder, route], [order_live_on("2028-03-02")])
  expect chosen.exits[0].last_day == date("2027-04-30") and chosen.exits[0].exit_fee == 18_000
  expect chosen.exits[1].last_day == date("2028-03-31") and chosen.exits[1].exit_fee == 3000
  expect chosen.totals.cost == 57_000
}

test "an agreed waiver isn't used if it saves nothing" {
  expect route_plan([Link { ..agreed, exit_fee_percent: 0 }]).exits[0].excused_by is none
}

test "an agreed waiver still excuses a link that has ended" {
  chosen = route_plan([agreed], today: each("2027-05-01", "9999-12-31"))
  expect chosen.totals.cost == 0 and chosen.saving == 36_000
}
