// What else `planner.plan` promises of a plan, beyond what SPEC.md asks.
part of rules

// It respects the carriers, and what has already been done.

// No given notice moves. No link is excused by a spent order, or by one that's agreed for another.
pub spec fn keeps_what_is_recorded(request: Request, exits: [Exit]) -> Bool {
  every at, link in request.links.entry_list() {
    exit = exits[at]
    (if link.value.notice is some(notice) {
      exit.notice_on == notice.given_on and exit.last_day == notice.last_day
    } else {
      true
    })
      and if exit.excused_by is some(name) {
        request.orders.get(name) is some(order)
          and not order.spent
          and every other_name, other in request.links {
            other.agreed_waiver != name or other_name == exit.link
          }
      } else {
        true
      }
  }
}

pub spec fn gives_full_notice(request: Request, exits: [Exit]) -> Bool {
  every at, link in request.links.values() {
    notice_on = epoch_day(exits[at].notice_on)
    notice_on + link.notice_days <= epoch_day(exits[at].last_day)
      and (link.notice is not none or notice_on >= epoch_day(request.today))
  }
}

// A notice that's still to be given is on a weekday if its carrier asks for that. Any other
// carrier's is exactly `notice_days` before the last day, on whatever day of the week.
pub spec fn suits_each_carrier(request: Request, exits: [Exit]) -> Bool {
  every at, link in request.links.values() {
    exit = exits[at]
    exit.notice_given
      or if is_weekdays_only(request, link) {
        time.weekday_of(exit.notice_on) <= 5
      } else {
        epoch_day(exit.notice_on) + link.notice_days == epoch_day(exit.last_day)
      }
  }
}

// It is the best: the cheapest, then the one that borrows least, and then the soonest.

pub spec fn total_cents(exits: [Exit]) -> Int { exits.sum(exit => cost_cents(exit)) }

// The link's fee is waived for an order that doesn't take over its traffic.
pub spec fn is_borrowed(link: Link, exit: Exit) -> Bool {
  exit.excused_by is some(name) and not link.replaced_by.has(name)
}

pub spec fn borrowed_count(request: Request, exits: [Exit]) -> Int {
  range_list(0, request.links.size)
    .sum(at => Int(is_borrowed(request.links.entry_list()[at].value, exits[at])))
}

// It would cost more to end any one link sooner, whether it paid its fee, kept its order or took
// one that's unused.
pub spec fn ending_sooner_costs_more(request: Request, exits: [Exit]) -> Bool {
  every at, exit in exits {
    every sooner: Exit {
      if is_valid_plan(request, exits.with_item_at(at, sooner))
          and epoch_day(sooner.last_day) < epoch_day(exit.last_day) {
        cost_cents(sooner) > cost_cents(exit)
      }
    }
  }
}

pub spec fn every_waiver_saves(request: Request, exits: [Exit]) -> Bool {
  every at, link in request.links.entry_list() {
    exits[at].excused_by is none or beats_paying_the_fee(request, link.value, exits[at])
  }
}

// The exit costs at least a cent less than paying the fee would, on any day.
pub spec fn beats_paying_the_fee(request: Request, link: Link, exit: Exit) -> Bool {
  every other: Exit {
    if is_valid_exit(request, link, other) and other.excused_by is none {
      cost_cents(exit) < cost_cents(other)
    }
  }
}

// Its saving is measured against a plan with no waivers, whose links end as soon as they may.

pub spec fn uses_no_waivers(exits: [Exit]) -> Bool {
  every exit in exits { exit.excused_by is none }
}

pub spec fn ends_earliest(request: Request, link: Link, exit: Exit) -> Bool {
  every day: DayNumber {
    if may_end(request, link, day) { epoch_day(exit.last_day) <= day }
  }
}

// It gives each link its waiver day, which is the last day that would keep an agreed waiver.

pub spec fn gives_waiver_days(request: Request, exits: [Exit]) -> Bool {
  every at, link in request.links.entry_list() { gives_waiver_day(request, link.value, exits[at]) }
}

pub spec fn gives_waiver_day(request: Request, link: Link, exit: Exit) -> Bool {
  is_waiver_day(request, link, epoch_day(exit.last_day), exit.waiver_needs_last_day)
}

// `waiver_day` is the first day that's worth waiting for, or none if no day is.
pub spec fn is_waiver_day(request: Request, link: Link, last_day: Int, waiver_day: Date?) -> Bool {
  (if waiver_day is some(first) {
    is_worth_waiting(request, link, last_day, epoch_day(first))
  } else {
    true
  })
    and every day: DayNumber {
      if is_worth_waiting(request, link, last_day, day) {
        waiver_day is some(first) and epoch_day(first) <= day
      }
    }
}

// A link that's under notice for `last_day` hasn't ended, and if it ran on to `later`, its agreed
// order would excuse it and it would cost less.
pub spec fn is_worth_waiting(request: Request, link: Link, last_day: Int, later: Int) -> Bool {
  link.notice is not none
    and epoch_day(request.today) <= last_day < later
    and agreed_order_excuses(request, link, later)
    and agreed_cost_cents(request, link, later) < agreed_cost_cents(request, link, last_day)
}

// What a link that has an agreed waiver costs if it ends on this day.
pub spec fn agreed_cost_cents(request: Request, link: Link, last_day: Int) -> Int {
  rent_to(request, link, last_day)
    + if agreed_order_excuses(request, link, last_day) { 0 } else { fee_cents(link, last_day) }
}

pub spec fn agreed_order_excuses(request: Request, link: Link, last_day: Int) -> Bool {
  link.agreed_waiver is some(name)
    and request.orders.get(name) is some(order)
    and excuses(request, link, order, last_day)
}
