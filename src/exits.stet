// Works out when one link can end, and what that costs.
part proofs/exits

import time { Date, DayNumber, epoch_day }
import ./billing { Charge }
import ./plan { Exit }
import ./request { Link, Order, Request }
import ./rules { rent_to }

// The day at whose end the link has run beside the order for long enough.
pub fn overlap_end(request: Request, link: Link, order: Order) -> Int {
  order.live_on.day_number() + (link.overlap_days else request.overlap_days) - 1
}

const friday = 5

// The link's carrier takes no notice on this day.
fn is_closed_on(request: Request, link: Link, day: Date) -> Bool {
  proved require request.carriers.has(link.carrier)

  request.carriers[link.carrier].weekdays_only and day.weekday() > friday
}

// The first day from which the link's notice can run. If its carrier is closed today, that's
// Monday, since the Friday before is past.
fn first_notice_day(request: Request, link: Link) -> Int {
  proved require request.carriers.has(link.carrier)

  claim every day: DayNumber {
    rules.has_time_for_notice(request, link, day) == (result + link.notice_days <= day)
  }

  if link.notice is some(notice) { return notice.given_on.day_number() }
  today = request.today
  today.day_number() + if is_closed_on(request, link, today) { 8 - today.weekday() } else { 0 }
}

// The day on which notice was given, or else the latest on which it can be.
fn notice_date(request: Request, link: Link, last_day: DayNumber) -> Date {
  proved require request.carriers.has(link.carrier), rules.may_end(request, link, last_day)

  claim if link.notice is some(notice) {
    result == notice.given_on
  } else {
    epoch_day(result) == rules.latest_notice_day(request, link, last_day)
  }

  if link.notice is some(notice) { return notice.given_on }
  due = Date.from_day_number(last_day - link.notice_days)
  if not is_closed_on(request, link, due) { return due }
  Date.from_day_number(due.day_number() - (due.weekday() - friday))
}

// Returns the first day on which the link may end, or none if that's past the calendar's end.
pub fn earliest_end(request: Request, link: Link) -> DayNumber? {
  proved require rules.names_are_listed(request, link), rules.notice_can_be_kept(request, link)

  claim every day: DayNumber {
    rules.may_end(request, link, day)
      == (result is some(earliest) and earliest <= day and not rules.has_ended_before(link, day))
  }

  if link.notice is some(notice) {
    notice.last_day.day_number()
  } else {
    first_safe_end(request, link)
  }
}

// Returns the first day that the notice period, `needed_until` and the overlaps in `replaced_by`
// allow, whatever last day a notice has named. This is none if it's past the calendar's end.
pub fn first_safe_end(request: Request, link: Link) -> DayNumber? {
  proved require rules.names_are_listed(request, link)

  claim every day: DayNumber {
    rules.is_safe_end(request, link, day) == (result is some(earliest) and earliest <= day)
  }

  var earliest = first_notice_day(request, link) + link.notice_days
  if link.needed_until is some(needed) { earliest = max(earliest, needed.day_number()) }
  for name in link.replaced_by {
    earliest = max(earliest, overlap_end(request, link, request.orders[name]))
  }

  DayNumber.of(earliest)
}

// The rent that's committed for the days after `last_day`.
pub fn remaining_commitment(link: Link, last_day: DayNumber) -> Charge {
  billing.rent(link.monthly_charge, last_day, link.term_end.day_number())
}

pub fn fee(link: Link, last_day: DayNumber) -> Charge {
  billing.share(remaining_commitment(link, last_day), link.exit_fee_percent)
}

pub fn rent_through(request: Request, link: Link, last_day: DayNumber) -> Charge {
  billing.rent(link.monthly_charge, request.today.day_number(), last_day)
}

// The first day on which an order that takes the link's traffic, or excuses its fee, is live.
fn first_replaced_day(request: Request, link: Link, excused_by: Text?) -> DayNumber? {
  proved require replacements_are_listed(request, link, excused_by)

  claim every day: DayNumber {
    rules.has_live_replacement(request, link, excused_by, day)
      == (result is some(first) and first <= day)
  }

  var replacements = copy link.replaced_by
  if excused_by is some(name) { replacements.push(name) }
  replacements.map(name => request.orders[name].live_on.day_number()).min()
}

fn double_running(request: Request, link: Link, excused_by: Text?, last_day: DayNumber) -> Charge {
  proved require replacements_are_listed(request, link, excused_by)

  claim result.units == rules.double_running_cents(request, link, excused_by, last_day)

  replaced_from = first_replaced_day(request, link, excused_by)
  proof double_running_is_one_period(request, link, excused_by, replaced_from, last_day)
  first = replaced_from else return 0
  billing.rent(link.monthly_charge, max(first - 1, request.today.day_number()), last_day)
}

// Returns the dates and costs of ending a link on `last_day`.
pub fn exit_on(
  request: Request,
  name: Str,
  link: Link,
  last_day: DayNumber,
  excused_by: Text?,
) -> Exit {
  proved require request.carriers.has(link.carrier), rules.may_end(request, link, last_day)
  proved require if excused_by is some(order_name) {
    request.orders.get(order_name) is some(order)
      and rules.may_take(request, link, order_name)
      and rules.excuses(request, link, order, last_day)
  }

  claim rules.is_valid_exit(request, link, result)
  claim result.link == name and epoch_day(result.last_day) == last_day
  claim result.excused_by == excused_by

  Exit {
    link: name,
    notice_on: notice_date(request, link, last_day),
    notice_given: link.notice is not none,
    last_day: Date.from_day_number(last_day),
    excused_by,
    agreed_waiver: link.agreed_waiver,
    rent: rent_through(request, link, last_day),
    double_running: double_running(request, link, excused_by, last_day),
    exit_fee: if excused_by is none { fee(link, last_day) } else { 0 },
  }
}
