import ./request { Order }
import ./samples { date, excusing_orders, order_live_on, plan_with_waivers, sample_link }

// Its one cent falls due on a month's last day, and its other days are free.
const penny_link = Link { ..sample_link(), monthly_charge: 0.01, notice_days: 0 }

test "of two orders that save the same, a link takes the one that ends it sooner" {
  orders = [order_live_on("2027-01-20"), order_live_on("2027-01-05"), order_live_on("2027-01-10")]
  exit = plan_with_waivers([penny_link], orders).exits[0]
  expect exit.last_day == date("2027-01-14") and exit.cost() == 0
}

test "a spent order isn't taken to end a link sooner" {
  orders = [order_live_on("2027-01-20"), Order { ..order_live_on("2027-01-05"), spent: true }]
  expect excusing_orders(plan_with_waivers([penny_link], orders)) == ["N0"]
}

test "no agreement is broken to end a link sooner" {
  orders = [order_live_on("2027-01-20"), order_live_on("2027-01-05")]
  bound = Link { ..penny_link, agreed_waiver: "N0" }
  expect excusing_orders(plan_with_waivers([bound], orders)) == ["N0"]

  holder = Link { ..sample_link(), exit_fee_percent: 0, agreed_waiver: "N1" }
  expect excusing_orders(plan_with_waivers([penny_link, holder], orders)) == ["N0", none]
}

test "an order that one link gives up can end another sooner" {
  // Only the short link can use N2, which is small.
  short = Link { ..penny_link, term_end: date("2027-06-30") }
  long = Link { ..penny_link, exit_fee_percent: 25 }
  orders = [
    order_live_on("2027-01-10"),
    order_live_on("2027-01-20"),
    Order { ..order_live_on("2027-01-01"), value: 0.06 },
  ]
  expect excusing_orders(plan_with_waivers([long, short], orders)) == ["N0", "N2"]
}
