// A planner who follows a plan, and plans again, only sees its cost fall by the rent that's been
// paid.
import time { Date, epoch_day }
import ../billing { Charge, Money, max_charge }
import ../exits
import ../plan { Exit, Plan }
import ../planner
import ../request { Link, Request }
import ../rules { cost_cents, is_valid_exit, is_valid_plan, total_cents }

// `later` is the link on `today`, with its notice and its waiver recorded if the notice fell due.
// One that's due on that very day may be recorded or not.
pub spec fn records(link: Link, exit: Exit, today: Date, later: Link) -> Bool {
  notice = later.notice
    else return identical(later, link) and epoch_day(exit.notice_on) >= epoch_day(today)
  epoch_day(exit.notice_on) <= epoch_day(today)
    and notice.given_on == exit.notice_on
    and notice.last_day == exit.last_day
    and identical(later, Link {
      ..link,
      notice,
      agreed_waiver: exit.excused_by else link.agreed_waiver,
    })
}

// `later` is the request of a planner who has followed the plan, with nothing else changed.
pub spec fn follows(request: Request, followed: [Exit], later: Request) -> Bool {
  epoch_day(later.today) >= epoch_day(request.today)
    and has_same_terms(request, later)
    and followed.size == request.links.size
    and later.links.size == request.links.size
    and every at, link in request.links.entry_list() {
      recorded = later.links.entry_list()[at]
      recorded.key == link.key and records(link.value, followed[at], later.today, recorded.value)
    }
}

pub spec fn has_same_terms(request: Request, later: Request) -> Bool {
  identical(later, Request { ..request, today: later.today, links: later.links })
}

// The rent that the plan pays through `today`.
pub spec fn rent_paid(request: Request, followed: [Exit], today: Date) -> Int {
  range_list(0, request.links.size)
    .sum(at => rent_paid_for(request, link_at(request, at), followed[at], today))
}

spec fn rent_paid_for(request: Request, link: Link, exit: Exit, today: Date) -> Int {
  rules.rent_to(request, link, min(epoch_day(today), epoch_day(exit.last_day)))
}

spec fn link_at(request: Request, at: Int) -> Link { request.links.entry_list()[at].value }

// No notice or waiver that's recorded from the plan is a mistake in the later request.
pub proof fn record_is_accepted(request: Request, first: Plan, later: Request) {
  require planner.plan(request) returns chosen and identical(chosen, first)
  require follows(request, first.exits, later)

  claim rules.passes_validation(later)

  record_is_consistent(request, first.exits, later)
}

pub proof fn cost_falls_by_the_rent_paid(
  request: Request,
  first: Plan,
  later: Request,
  second: Plan,
) {
  require planner.plan(request) returns chosen and identical(chosen, first)
  require follows(request, first.exits, later)
  require planner.plan(later) returns again and identical(again, second)

  claim second.totals.cost.units
    == first.totals.cost.units - rent_paid(request, first.exits, later.today)

  plan_stays_open(request, first.exits, later)
  later_plan_was_open(request, first.exits, later, second.exits)
  prove first.totals.cost.units == total_cents(first.exits)
  prove second.totals.cost.units == total_cents(second.exits)
  prove first.totals.cost.units <= total_cents(restated(request, second.exits))
  prove second.totals.cost.units <= total_cents(restated(later, first.exits))
}

// The rest says why. The first plan's dates and pairing are still open later, and any that are open
// later were open at first. Either way, the two costs differ by the rent for the days between, and
// each plan is the cheapest for its request.

// The exit with the same dates and order, as `request` would state it.
spec fn restated_exit(request: Request, link: Link, exit: Exit) -> Exit {
  opaque

  claim result.link == exit.link and result.excused_by == exit.excused_by

  last_day = epoch_day(exit.last_day)
  Exit {
    ..exit,
    notice_given: link.notice is not none,
    agreed_waiver: link.agreed_waiver,
    rent: as_charge(rules.rent_to(request, link, last_day)),
    double_running: as_charge(rules.double_running_cents(request, link, exit.excused_by, last_day)),
  }
}

// A spec function needs a value for every input, though no rent is outside this range.
spec fn as_charge(cents: Int) -> Charge {
  if 0 <= cents <= max_charge.units { Money.units(cents) } else { 0 }
}

spec fn restated(request: Request, all: [Exit]) -> [Exit] {
  require all.size == request.links.size

  range_list(0, all.size).map(at => restated_exit(request, link_at(request, at), all[at]))
}

proof fn amounts_fit(request: Request, link: Link, exit: Exit) {
  spec last_day = epoch_day(exit.last_day)

  claim 0
    <= rules.double_running_cents(request, link, exit.excused_by, last_day)
    <= rules.rent_to(request, link, last_day)
    <= max_charge.units

  exits.double_running_is_within_rent(request, link, exit.excused_by, last_day)
}

// A link's waiver is recorded for no other link, so the link may still take it.
proof fn order_stays_open(request: Request, followed: [Exit], later: Request, at: Int, name: Text) {
  require is_valid_plan(request, followed), follows(request, followed, later)
  require 0 <= at < followed.size, followed[at].excused_by == name

  claim rules.may_take(later, link_at(later, at), name)
}

// No agreement is dropped, so a link may take no order that it couldn't at first.
proof fn later_order_was_open(
  request: Request,
  followed: [Exit],
  later: Request,
  at: Int,
  name: Text,
) {
  require is_valid_plan(request, followed), follows(request, followed, later)
  require 0 <= at < followed.size, rules.may_take(later, link_at(later, at), name)

  claim rules.may_take(request, link_at(request, at), name)
}

proof fn record_is_consistent(request: Request, followed: [Exit], later: Request) {
  require rules.is_consistent(request),
    is_valid_plan(request, followed),
    follows(request, followed, later)

  claim rules.is_consistent(later)
}

proof fn plan_stays_open(request: Request, followed: [Exit], later: Request) {
  require is_valid_plan(request, followed), follows(request, followed, later)

  spec again = restated(later, followed)

  claim is_valid_plan(later, again)
  claim total_cents(again) == total_cents(followed) - rent_paid(request, followed, later.today)

  prove every at in 0..followed.size {
    is_valid_exit(later, link_at(later, at), again[at])
      and cost_cents(again[at])
        == cost_cents(followed[at])
          - rent_paid_for(request, link_at(request, at), followed[at], later.today)
  } by {
    // This is why a waiver is recorded with its notice: a link that has ended takes no new one.
    if followed[at].excused_by is some(name) {
      order_stays_open(request, followed, later, at, name)
    }

    exit_stays_open(request, link_at(request, at), followed[at], later, link_at(later, at))
  }
}

proof fn exit_stays_open(request: Request, link: Link, exit: Exit, later: Request, recorded: Link) {
  require has_same_terms(request, later), epoch_day(later.today) >= epoch_day(request.today)
  require is_valid_exit(request, link, exit), records(link, exit, later.today, recorded)
  require if exit.excused_by is some(name) { rules.may_take(later, recorded, name) }

  spec again = restated_exit(later, recorded, exit)

  claim is_valid_exit(later, recorded, again)
  claim cost_cents(again) == cost_cents(exit) - rent_paid_for(request, link, exit, later.today)

  amounts_fit(later, recorded, exit)
}

proof fn later_plan_was_open(request: Request, followed: [Exit], later: Request, other: [Exit]) {
  require is_valid_plan(request, followed),
    follows(request, followed, later),
    is_valid_plan(later, other)

  spec before = restated(request, other)

  claim is_valid_plan(request, before)
  claim total_cents(other) == total_cents(before) - rent_paid(request, followed, later.today)

  prove every at in 0..followed.size {
    is_valid_exit(request, link_at(request, at), before[at])
      and cost_cents(other[at])
        == cost_cents(before[at])
          - rent_paid_for(request, link_at(request, at), followed[at], later.today)
  } by {
    if other[at].excused_by is some(name) {
      later_order_was_open(request, followed, later, at, name)
    }

    later_exit_was_open(
      request,
      link_at(request, at),
      followed[at],
      later,
      link_at(later, at),
      other[at],
    )
  }
}

proof fn later_exit_was_open(
  request: Request,
  link: Link,
  exit: Exit,
  later: Request,
  recorded: Link,
  other: Exit,
) {
  require has_same_terms(request, later), epoch_day(later.today) >= epoch_day(request.today)
  require is_valid_exit(request, link, exit), records(link, exit, later.today, recorded)
  require is_valid_exit(later, recorded, other)
  require if other.excused_by is some(name) { rules.may_take(request, link, name) }

  spec before = restated_exit(request, link, other)

  claim is_valid_exit(request, link, before)
  claim cost_cents(other) == cost_cents(before) - rent_paid_for(request, link, exit, later.today)

  amounts_fit(request, link, other)
}
