// Works out when one link can end, and what that costs.
import time { Date, DayNumber, epoch_day }
import ./billing { Charge }
import ./plan { Exit }
import ./request { Link, Order, Request }
import ./rules

// The day at whose end the link has run beside the order for long enough.
pub fn overlap_end(request: Request, link: Link, order: Order) -> Int {
  order.live_on.day_number() + (link.overlap_days else request.overlap_days) - 1
}

// Returns the first day on which the link may end, or none if that's past the calendar's end.
pub fn earliest_end(request: Request, link: Link) -> DayNumber? {
  claim every day: DayNumber {
    rules.may_end(request, link, day) == (result is some(earliest) and earliest <= day)
  }

  var earliest = request.today.day_number() + link.notice_days
  if link.needed_until is some(needed) { earliest = max(earliest, needed.day_number()) }
  for name in link.replaced_by {
    earliest = max(earliest, overlap_end(request, link, request.orders[name]))
  }

  DayNumber.of(earliest)
}

// The rent that's committed for the days after `last_day`.
pub fn remaining_commitment(link: Link, last_day: DayNumber) -> Charge {
  billing.rent(link.monthly_charge, last_day, link.term_end.day_number())
}

pub fn rent_through(request: Request, link: Link, last_day: DayNumber) -> Charge {
  billing.rent(link.monthly_charge, request.today.day_number(), last_day)
}

// The link's rent for the days after today on which any of these orders is live.
fn double_running(request: Request, link: Link, orders: [Text], last_day: DayNumber) -> Charge {
  first_live = orders.map(name => request.orders[name].live_on.day_number()).min() else return 0
  billing.rent(link.monthly_charge, max(first_live - 1, request.today.day_number()), last_day)
}

// Returns the dates and costs of ending a link on `last_day`.
pub fn exit_on(
  request: Request,
  name: Str,
  link: Link,
  last_day: DayNumber,
  excused_by: Text?,
) -> Exit {
  proved require rules.may_end(request, link, last_day)
  proved require if excused_by is some(order_name) {
    request.orders.get(order_name) is some(order) and rules.excuses(request, link, order, last_day)
  }

  claim rules.is_valid_exit(request, link, result)
  claim result.link == name and epoch_day(result.last_day) == last_day
  claim result.excused_by == excused_by

  var replacements = copy link.replaced_by
  if excused_by is some(order_name) { replacements.push(order_name) }
  fee = billing.share(remaining_commitment(link, last_day), link.exit_fee_percent)

  Exit {
    link: name,
    notice_on: Date.from_day_number(last_day - link.notice_days),
    last_day: Date.from_day_number(last_day),
    excused_by,
    rent: rent_through(request, link, last_day),
    double_running: double_running(request, link, replacements, last_day),
    exit_fee: if excused_by is none { fee } else { 0 },
  }
}
