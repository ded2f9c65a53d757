import time { Date }
import ./samples { date, full_waiver, order_live_on, request_of, sample_link }

// Its overlap with the sample link is complete on 2027-03-31, when 9,000 remains committed.
const march_order = order_live_on("2027-03-22")

fn excused_from(waiver: Waiver?, order: Order = march_order) -> Text {
  link = sample_link()
  request = request_of([link], [order], waiver)
  day = first_excused_end(request, link, order, date("2027-01-31").day_number()) else return "never"
  "{Date.from_day_number(day)}"
}

test "a fee is excused once both the notice and the overlap are complete" {
  expect excused_from(full_waiver) == "2027-03-31"
  expect excused_from(full_waiver, order_live_on("2026-06-01")) == "2027-01-31"
}

test "it takes the same carrier, and one that offers a waiver" {
  expect excused_from(full_waiver, Order { ..march_order, carrier: "B" }) == "never"
  expect excused_from(none) == "never"
}

test "an order that's too small has to wait for the commitment to shrink" {
  expect excused_from(full_waiver, Order { ..march_order, value: 9000 }) == "2027-03-31"
  expect excused_from(full_waiver, Order { ..march_order, value: 8999.99 }) == "2027-04-01"
  expect excused_from(full_waiver, Order { ..march_order, value: 3000 }) == "2027-09-30"
}

test "a carrier may ask for more or less than the commitment" {
  order = Order { ..march_order, value: 4500 }
  expect excused_from(Waiver { min_value_percent: 50 }, order) == "2027-03-31"
  expect excused_from(Waiver { min_value_percent: 150 }, order) == "2027-09-30"
  expect excused_from(Waiver { min_value_percent: Int.max_value() }, order) == "2027-12-31"
}

test "the link has to end within the window" {
  nine_days = Waiver { ..full_waiver, window_days: 9 }
  expect excused_from(nine_days) == "2027-03-31"
  expect excused_from(nine_days, Order { ..march_order, value: 8999.99 }) == "never"
  expect excused_from(Waiver { ..full_waiver, window_days: 8 }) == "never"
}

test "the order has to go live, and the link has to end, while the waiver is offered" {
  expect excused_from(Waiver { ..full_waiver, valid_from: date("2027-03-22") }) == "2027-03-31"
  expect excused_from(Waiver { ..full_waiver, valid_from: date("2027-03-23") }) == "never"
  expect excused_from(Waiver { ..full_waiver, valid_until: date("2027-03-31") }) == "2027-03-31"
  expect excused_from(Waiver { ..full_waiver, valid_until: date("2027-03-30") }) == "never"
}
