// Why a binary search finds the first day on which an order is worth enough.
part of waivers

// An order that's worth enough on one day still is on every later day.
proof fn stays_covered(waiver: Waiver, link: Link, order: Order) {
  claim every day: DayNumber {
    every later: DayNumber {
      if day <= later and rules.has_enough_value(waiver, link, order, day) {
        rules.has_enough_value(waiver, link, order, later)
      }
    }
  } by {
    billing.rent_only_accrues(link.monthly_charge, day, later)
  }
}
