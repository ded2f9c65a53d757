// The terms in which `is_valid_exit` speaks of one link.
part of rules

// When it may end, and when its notice is due.

// The day is safe, and is the one in the link's notice, if that's been given.
pub spec fn may_end(request: Request, link: Link, last_day: Int) -> Bool {
  is_safe_end(request, link, last_day)
    and not (link.notice is some(notice) and last_day != epoch_day(notice.last_day))
}

// Notice has been given for a last day before this one.
pub spec fn has_ended_before(link: Link, day: Int) -> Bool {
  link.notice is some(notice) and epoch_day(notice.last_day) < day
}

// A notice that's been given counts from its own day, even on a weekend. No other may be in the
// past.
pub spec fn has_time_for_notice(request: Request, link: Link, last_day: Int) -> Bool {
  if link.notice is some(notice) {
    last_day - link.notice_days >= epoch_day(notice.given_on)
  } else {
    latest_notice_day(request, link, last_day) >= epoch_day(request.today)
  }
}

// This is `notice_days` before the last day, or the Friday before that if the carrier is closed.
pub spec fn latest_notice_day(request: Request, link: Link, last_day: Int) -> Int {
  due = last_day - link.notice_days
  if not (is_weekdays_only(request, link) and is_weekend(due)) { return due }
  if is_weekend(due - 1) { due - 2 } else { due - 1 }
}

// A notice that's been given keeps its date, and any other is given as late as it can be.
pub spec fn states_its_notice(request: Request, link: Link, exit: Exit) -> Bool {
  if link.notice is some(notice) {
    exit.notice_given and exit.notice_on == notice.given_on
  } else {
    not exit.notice_given
      and epoch_day(exit.notice_on) == latest_notice_day(request, link, epoch_day(exit.last_day))
  }
}

spec fn is_weekdays_only(request: Request, link: Link) -> Bool {
  request.carriers.get(link.carrier) is some(carrier) and carrier.weekdays_only
}

// Day 0 is 1970-01-01, so day 2 is a Saturday and day 3 is a Sunday.
spec fn is_weekend(day: Int) -> Bool { day.floor_mod(7) == 2 or day.floor_mod(7) == 3 }

// Which orders are open to it.

// The order is the one that's agreed for the link. Or neither has an agreement, and the link hasn't
// ended.
pub spec fn may_take(request: Request, link: Link, order_name: Text) -> Bool {
  link.agreed_waiver == order_name
    or (link.agreed_waiver is none
      and not is_agreed(request, order_name)
      and not has_ended_before(link, epoch_day(request.today)))
}

pub spec fn is_agreed(request: Request, order_name: Text) -> Bool {
  any _, link in request.links { link.agreed_waiver == order_name }
}

// What it costs, in cents.

pub spec fn cost_cents(exit: Exit) -> Int { exit.rent.units + exit.exit_fee.units }

pub spec fn rent_to(request: Request, link: Link, day: Int) -> Int {
  billing.rent_cents(link.monthly_charge, epoch_day(request.today), day)
}

pub spec fn remaining_cents(link: Link, last_day: Int) -> Int {
  rent_cents(link.monthly_charge, last_day, epoch_day(link.term_end))
}

pub spec fn fee_cents(link: Link, last_day: Int) -> Int {
  (remaining_cents(link, last_day) * link.exit_fee_percent + 50) / 100
}

// Adds up the rent for each day after today, through `day`, on which a replacement is live too.
pub spec fn double_running_cents(request: Request, link: Link, excused_by: Text?, day: Int) -> Int {
  decreases max(day - epoch_day(request.today), 0)

  if day <= epoch_day(request.today) { return 0 }
  earlier = double_running_cents(request, link, excused_by, day - 1)
  if not has_live_replacement(request, link, excused_by, day) { return earlier }
  earlier + rent_cents(link.monthly_charge, day - 1, day)
}

pub spec fn has_live_replacement(
  request: Request,
  link: Link,
  excused_by: Text?,
  day: Int,
) -> Bool {
  any name, order in request.orders {
    is_replacement(link, excused_by, name) and epoch_day(order.live_on) <= day
  }
}

// The order takes over the link's traffic, or excuses its fee.
pub spec fn is_replacement(link: Link, excused_by: Text?, order_name: Text) -> Bool {
  link.replaced_by.has(order_name) or excused_by == order_name
}
