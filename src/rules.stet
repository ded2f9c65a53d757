// The rules that a plan has to keep. Nothing here runs: the claims in other modules use these
// terms.
import time { epoch_day }
import ./billing { rent_cents }
import ./plan { Exit }
import ./request { Link, Order, Request, Waiver }

// Both links are in service from the day when the order goes live, through the old one's last day.
pub spec fn overlap_is_complete(request: Request, link: Link, order: Order, last_day: Int) -> Bool {
  last_day - epoch_day(order.live_on) + 1 >= (link.overlap_days else request.overlap_days)
}

// There's time for notice, the link is no longer needed, and its traffic has had time to move.
pub spec fn may_end(request: Request, link: Link, last_day: Int) -> Bool {
  last_day - link.notice_days >= epoch_day(request.today)
    and (if link.needed_until is some(needed) { last_day >= epoch_day(needed) } else { true })
    and every name in link.replaced_by {
      request.orders.get(name) is some(order)
        and overlap_is_complete(request, link, order, last_day)
    }
}

pub spec fn remaining_cents(link: Link, last_day: Int) -> Int {
  rent_cents(link.monthly_charge, last_day, epoch_day(link.term_end))
}

pub spec fn fee_cents(link: Link, last_day: Int) -> Int {
  (remaining_cents(link, last_day) * link.exit_fee_percent + 50) / 100
}

pub spec fn has_enough_value(waiver: Waiver, link: Link, order: Order, last_day: Int) -> Bool {
  order.value.units * 100 >= remaining_cents(link, last_day) * waiver.min_value_percent
}

pub spec fn is_offered_on(waiver: Waiver, day: Int) -> Bool {
  not (waiver.valid_from is some(first) and day < epoch_day(first))
    and not (waiver.valid_until is some(last) and day > epoch_day(last))
}

pub spec fn dates_are_permitted(waiver: Waiver, order: Order, last_day: Int) -> Bool {
  live_on = epoch_day(order.live_on)
  is_offered_on(waiver, live_on)
    and is_offered_on(waiver, last_day)
    and not (waiver.window_days is some(days) and last_day - live_on > days)
}

// The order can take over the commitment of a link that ends on this day.
pub spec fn excuses(request: Request, link: Link, order: Order, last_day: Int) -> Bool {
  order.carrier == link.carrier
    and request.carriers.get(link.carrier) is some(carrier)
    and carrier.waiver is some(waiver)
    and has_enough_value(waiver, link, order, last_day)
    and dates_are_permitted(waiver, order, last_day)
    and overlap_is_complete(request, link, order, last_day)
}

// The order takes over the link's traffic, or excuses its fee.
pub spec fn is_replacement(link: Link, excused_by: Text?, order_name: Text) -> Bool {
  link.replaced_by.has(order_name) or excused_by == order_name
}

pub spec fn has_live_replacement(
  request: Request,
  link: Link,
  excused_by: Text?,
  day: Int,
) -> Bool {
  any name, order in request.orders {
    is_replacement(link, excused_by, name) and epoch_day(order.live_on) <= day
  }
}

// Adds up the rent for each day after today, through `day`, on which a replacement is live too.
pub spec fn double_running_cents(request: Request, link: Link, excused_by: Text?, day: Int) -> Int {
  decreases max(day - epoch_day(request.today), 0)

  if day <= epoch_day(request.today) { return 0 }
  earlier = double_running_cents(request, link, excused_by, day - 1)
  if not has_live_replacement(request, link, excused_by, day) { return earlier }
  earlier + rent_cents(link.monthly_charge, day - 1, day)
}

// The exit is safe, gives the carrier its notice, and states what is owed.
pub spec fn is_valid_exit(request: Request, link: Link, exit: Exit) -> Bool {
  last_day = epoch_day(exit.last_day)
  may_end(request, link, last_day)
    and epoch_day(exit.notice_on) + link.notice_days == last_day
    and exit.rent.units == rent_cents(link.monthly_charge, epoch_day(request.today), last_day)
    and exit.double_running.units == double_running_cents(request, link, exit.excused_by, last_day)
    and if exit.excused_by is some(name) {
      request.orders.get(name) is some(order)
        and excuses(request, link, order, last_day)
        and exit.exit_fee == 0
    } else {
      exit.exit_fee.units == fee_cents(link, last_day)
    }
}

// Each link has one valid exit, in the request's order.
pub spec fn retires_every_link(request: Request, exits: [Exit]) -> Bool {
  exits.size == request.links.size and every at, link in request.links.entry_list() {
    exits[at].link == link.key and is_valid_exit(request, link.value, exits[at])
  }
}

pub spec fn uses_each_order_once(exits: [Exit]) -> Bool {
  every a in 0..exits.size {
    every b in 0..a {
      exits[a].excused_by is none or exits[a].excused_by != exits[b].excused_by
    }
  }
}

pub spec fn is_valid_plan(request: Request, exits: [Exit]) -> Bool {
  retires_every_link(request, exits) and uses_each_order_once(exits)
}

pub spec fn uses_no_waivers(exits: [Exit]) -> Bool {
  every exit in exits { exit.excused_by is none }
}

pub spec fn cost_cents(exit: Exit) -> Int { exit.rent.units + exit.exit_fee.units }

pub spec fn total_cents(exits: [Exit]) -> Int { exits.sum(exit => cost_cents(exit)) }
