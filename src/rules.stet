// The rules, in the terms that claims use. Nothing here runs.
//
// This file has what SPEC.md promises, and `planner.plan` claims that every plan keeps it:
// - Each new order excuses at most one old link: `uses_each_order_once`.
// - That link has the same carrier, the order is worth enough and the dates are permitted:
//   `excuses`.
// - No link ends before its replacement's overlap is complete: `is_safe_end`.
// - The plan never costs more than using no waivers. That needs no term, so see the claims on
//   `result.saving` in planner.stet.
//
// The rest is in four parts:
// - rules/exit has one link's dates, orders and costs.
// - rules/plan has what else is promised of a plan.
// - rules/request says which requests get a plan.
// - rules/refusal says when a refusal is right.
part rules/exit, rules/plan, rules/request, rules/refusal

import time { Date, DayNumber, epoch_day }
import unicode
import ./billing { rent_cents }
import ./plan { Exit }
import ./problem { Listing, Problem }
import ./request { Link, Order, Request, Waiver }

pub spec fn uses_each_order_once(exits: [Exit]) -> Bool {
  every a in 0..exits.size {
    every b in 0..a {
      exits[a].excused_by is none or exits[a].excused_by != exits[b].excused_by
    }
  }
}

// The order can take over the commitment of a link that ends on this day.
pub spec fn excuses(request: Request, link: Link, order: Order, last_day: Int) -> Bool {
  not order.spent
    and order.carrier == link.carrier
    and request.carriers.get(link.carrier) is some(carrier)
    and carrier.waiver is some(waiver)
    and has_enough_value(waiver, link, order, last_day)
    and dates_are_permitted(waiver, order, last_day)
    and overlap_is_complete(request, link, order, last_day)
}

pub spec fn has_enough_value(waiver: Waiver, link: Link, order: Order, last_day: Int) -> Bool {
  order.value.units * 100 >= remaining_cents(link, last_day) * waiver.min_value_percent
}

pub spec fn dates_are_permitted(waiver: Waiver, order: Order, last_day: Int) -> Bool {
  live_on = epoch_day(order.live_on)
  is_offered_on(waiver, live_on)
    and is_offered_on(waiver, last_day)
    and not (waiver.window_days is some(days) and last_day - live_on > days)
}

pub spec fn is_offered_on(waiver: Waiver, day: Int) -> Bool {
  not (waiver.valid_from is some(first) and day < epoch_day(first))
    and not (waiver.valid_until is some(last) and day > epoch_day(last))
}

// There's time for notice, the link is no longer needed, and its traffic has had time to move.
pub spec fn is_safe_end(request: Request, link: Link, last_day: Int) -> Bool {
  has_time_for_notice(request, link, last_day)
    and (if link.needed_until is some(needed) { last_day >= epoch_day(needed) } else { true })
    and every name in link.replaced_by {
      request.orders.get(name) is some(order)
        and overlap_is_complete(request, link, order, last_day)
    }
}

// Both links are in service from the day when the order goes live, through the old one's last day.
pub spec fn overlap_is_complete(request: Request, link: Link, order: Order, last_day: Int) -> Bool {
  last_day - epoch_day(order.live_on) + 1 >= (link.overlap_days else request.overlap_days)
}

// A valid plan keeps all three of those rules. `may_end` includes `is_safe_end`.
pub spec fn is_valid_plan(request: Request, exits: [Exit]) -> Bool {
  retires_every_link(request, exits) and uses_each_order_once(exits)
}

// Each link has one valid exit, in the request's order.
pub spec fn retires_every_link(request: Request, exits: [Exit]) -> Bool {
  exits.size == request.links.size and every at, link in request.links.entry_list() {
    exits[at].link == link.key and is_valid_exit(request, link.value, exits[at])
  }
}

// The exit is safe, gives the carrier its notice, and states what is owed.
pub spec fn is_valid_exit(request: Request, link: Link, exit: Exit) -> Bool {
  last_day = epoch_day(exit.last_day)
  may_end(request, link, last_day)
    and states_its_notice(request, link, exit)
    and exit.agreed_waiver == link.agreed_waiver
    and exit.rent.units == rent_cents(link.monthly_charge, epoch_day(request.today), last_day)
    and exit.double_running.units == double_running_cents(request, link, exit.excused_by, last_day)
    and if exit.excused_by is some(name) {
      request.orders.get(name) is some(order)
        and may_take(request, link, name)
        and excuses(request, link, order, last_day)
        and exit.exit_fee == 0
    } else {
      exit.exit_fee.units == fee_cents(link, last_day)
    }
}
