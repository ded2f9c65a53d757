import ./billing { Money }
import ./request { Order }
import ./samples { date, order_live_on, request_of, sample_link }

fn exit_of(link: Link, orders: [Order] = []) -> Exit { plan(request_of([link], orders)).exits[0] }

test "a link with no replacement ends when its notice runs out" {
  expect exit_of(Link { ..sample_link(), exit_fee_percent: 50 }) == Exit {
    link: "L0",
    notice_on: date("2026-12-31"),
    last_day: date("2027-01-31"),
    excused_by: none,
    rent: 1000,
    double_running: 0,
    exit_fee: 5500,
  }
}

test "a link waits for its last replacement, and runs double from its first" {
  orders = [Order { ..order_live_on("2027-04-21"), carrier: "B" }, order_live_on("2027-03-01")]
  exit = exit_of(Link { ..sample_link(), replaced_by: ["N0", "N1"] }, orders)
  expect (exit.notice_on, exit.last_day) == (date("2027-03-30"), date("2027-04-30"))
  expect exit.rent == 4000 and exit.double_running == 2000 and exit.exit_fee == 8000
}

test "with an overlap of 0, a link ends on the eve of its replacement" {
  link = Link { ..sample_link(), replaced_by: ["N0"], overlap_days: 0 }
  exit = exit_of(link, [order_live_on("2027-04-01")])
  expect exit.last_day == date("2027-03-31") and exit.double_running == 0
}

test "double-running that has already happened isn't counted" {
  link = Link { ..sample_link(), replaced_by: ["N0"] }
  expect exit_of(link, [order_live_on(each("2026-06-01", "0000-01-01"))]).double_running == 1000
}

test "a link that's needed past its term pays rent and no fee" {
  exit = exit_of(Link { ..sample_link(), needed_until: date("2028-02-29") })
  expect exit.last_day == date("2028-02-29") and exit.rent == 14_000 and exit.exit_fee == 0
}

test "a link whose term is over still needs notice" {
  exit = exit_of(Link { ..sample_link(), term_end: date("2020-01-31") })
  expect exit.last_day == date("2027-01-31") and exit.rent == 1000 and exit.exit_fee == 0
}

test "the totals add up the links, if there are any" {
  count = each(0..4)
  expect plan(request_of(List.filled(count, sample_link()), [])).totals == Totals {
    rent: Money(1000) * count,
    double_running: 0,
    exit_fees: Money(11_000) * count,
    cost: Money(12_000) * count,
  }
}

test "a link may end on the calendar's last day, and no later" {
  link = Link { ..sample_link(), replaced_by: ["N0"] }
  expect exit_of(link, [order_live_on("9999-12-22")]).last_day == date("9999-12-31")
  expect exit_of(link, [order_live_on("9999-12-23")]) fails :past_the_calendar("L0")
}

test "a total that doesn't fit is refused" {
  link = Link { ..sample_link(), monthly_charge: 1_000_000_000, term_end: date("9999-12-31") }
  expect plan(request_of(List.filled(1000, link), [])) fails :total_too_large
}
