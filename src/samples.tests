// Small requests for tests to vary.
import time { Date }
import ./request { Carrier, Link, Order, Request, Waiver }

pub fn date(text: Str) -> Date { Date.read(text) else panic("not a date") }

// Its notice lets it end on 2027-01-31, which leaves 11,000 of its commitment.
pub fn sample_link() -> Link {
  Link {
    carrier: "A",
    monthly_charge: 1000,
    term_end: date("2027-12-31"),
    notice_days: 31,
    replaced_by: [],
  }
}

pub fn order_live_on(day: Str) -> Order {
  Order { carrier: "A", value: 50_000, live_on: date(day) }
}

// The links are named L0, L1 and so on, and the orders N0, N1 and so on. The carriers A and B both
// offer `waiver`.
pub fn request_of(links: [Link], orders: [Order], waiver: Waiver? = none) -> Request {
  Request {
    today: date("2026-12-31"),
    overlap_days: 10,
    carriers: Map.of_pairs([("A", Carrier { waiver }), ("B", Carrier { waiver })]),
    links: Map.of_pairs(List.filled_by(links.size, i => ("L{i}", links[i]))),
    orders: Map.of_pairs(List.filled_by(orders.size, i => ("N{i}", orders[i]))),
  }
}
