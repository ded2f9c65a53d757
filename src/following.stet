// A planner who follows a plan, and plans again, only sees its cost fall by the rent that's been
// paid. Nothing here runs.
part proofs/following

import time { Date, epoch_day }
import ./billing { Charge, Money }
import ./exits
import ./plan { Exit, Plan }
import ./planner
import ./request { Link, Request }
import ./rules { cost_cents, is_valid_exit, is_valid_plan, total_cents }

// `later` is the link on `today`, with its notice and its waiver recorded if the notice fell due.
// One that's due on that very day may be recorded or not.
pub spec fn records(link: Link, exit: Exit, today: Date, later: Link) -> Bool {
  notice = later.notice
    else return identical(later, link) and epoch_day(exit.notice_on) >= epoch_day(today)
  epoch_day(exit.notice_on) <= epoch_day(today)
    and notice.given_on == exit.notice_on
    and notice.last_day == exit.last_day
    and identical(later, Link {
      ..link,
      notice,
      agreed_waiver: exit.excused_by else link.agreed_waiver,
    })
}

// `later` is the request of a planner who has followed the plan, with nothing else changed.
pub spec fn follows(request: Request, followed: [Exit], later: Request) -> Bool {
  epoch_day(later.today) >= epoch_day(request.today)
    and has_same_terms(request, later)
    and followed.size == request.links.size
    and later.links.size == request.links.size
    and every at, link in request.links.entry_list() {
      recorded = later.links.entry_list()[at]
      recorded.key == link.key and records(link.value, followed[at], later.today, recorded.value)
    }
}

pub spec fn has_same_terms(request: Request, later: Request) -> Bool {
  identical(later, Request { ..request, today: later.today, links: later.links })
}

// The rent that the plan pays through `today`.
pub spec fn rent_paid(request: Request, followed: [Exit], today: Date) -> Int {
  range_list(0, request.links.size)
    .sum(at => rent_paid_for(request, link_at(request, at), followed[at], today))
}

spec fn rent_paid_for(request: Request, link: Link, exit: Exit, today: Date) -> Int {
  rules.rent_to(request, link, min(epoch_day(today), epoch_day(exit.last_day)))
}

spec fn link_at(request: Request, at: Int) -> Link { request.links.entry_list()[at].value }

// No notice or waiver that's recorded from the plan is a mistake in the later request.
pub proof fn record_is_accepted(request: Request, first: Plan, later: Request) {
  require planner.plan(request) returns chosen and identical(chosen, first)
  require follows(request, first.exits, later)

  claim rules.is_sound(later)

  record_is_sound(request, first.exits, later)
}

pub proof fn cost_falls_by_the_rent_paid(
  request: Request,
  first: Plan,
  later: Request,
  second: Plan,
) {
  require planner.plan(request) returns chosen and identical(chosen, first)
  require follows(request, first.exits, later)
  require planner.plan(later) returns again and identical(again, second)

  claim second.totals.cost.units
    == first.totals.cost.units - rent_paid(request, first.exits, later.today)

  plan_stays_open(request, first.exits, later)
  later_plan_was_open(request, first.exits, later, second.exits)
  prove first.totals.cost.units == total_cents(first.exits)
  prove second.totals.cost.units == total_cents(second.exits)
  prove first.totals.cost.units <= total_cents(restated(request, second.exits))
  prove second.totals.cost.units <= total_cents(restated(later, first.exits))
}
