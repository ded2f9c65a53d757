// A planner who moves a notice to its waiver day is better off, and no sooner day would have done.
import time { Date, epoch_day }
import ../billing
import ../exits
import ../plan { Exit, Plan }
import ../planner
import ../request { Link, Notice, Request }
import ../rules { cost_cents, is_valid_exit, is_valid_plan, total_cents }

spec fn is_put_back(link: Link, last_day: Date, put_back: Link) -> Bool {
  link.notice is some(notice)
    and epoch_day(notice.last_day) < epoch_day(last_day)
    and identical(put_back, Link { ..link, notice: Notice { ..notice, last_day } })
}

// `moved` is the request with a later last day in the notice of the link at `at`, and nothing else
// changed.
spec fn puts_back(request: Request, at: Int, last_day: Date, moved: Request) -> Bool {
  0 <= at < request.links.size
    and identical(moved, Request { ..request, links: moved.links })
    and moved.links.size == request.links.size
    and every other, link in request.links.entry_list() {
      after = moved.links.entry_list()[other]
      after.key == link.key
        and if other == at {
          is_put_back(link.value, last_day, after.value)
        } else {
          identical(after.value, link.value)
        }
    }
}

spec fn is_better_off(before: Exit, after: Exit) -> Bool {
  before.agreed_waiver is not none
    and after.excused_by == before.agreed_waiver
    and cost_cents(after) < cost_cents(before)
}

// A later last day is never a mistake in the request.
pub proof fn later_day_is_accepted(request: Request, at: Int, last_day: Date, moved: Request) {
  require rules.passes_validation(request), puts_back(request, at, last_day, moved)

  claim rules.passes_validation(moved)
}

pub proof fn move_is_worth_it(
  request: Request,
  first: Plan,
  at: Int,
  last_day: Date,
  moved: Request,
  second: Plan,
) {
  require planner.plan(request) returns chosen and identical(chosen, first)
  require puts_back(request, at, last_day, moved)
  require planner.plan(moved) returns again and identical(again, second)

  spec before = first.exits[at]
  spec after = second.exits[at]

  claim if before.waiver_needs_last_day == last_day { is_better_off(before, after) }
  claim if is_better_off(before, after) and epoch_day(before.last_day) >= epoch_day(request.today) {
    before.waiver_needs_last_day is some(day) and epoch_day(day) <= epoch_day(last_day)
  }

  link = request.links.entry_list()[at].value
  put_back = moved.links.entry_list()[at].value
  prove first.totals.cost.units == total_cents(first.exits)
  prove second.totals.cost.units == total_cents(second.exits)
  agreed_waiver_is_used(request, first.exits, at)
  agreed_waiver_is_used(moved, second.exits, at)
  prove is_valid_exit(request, link, before) and rules.gives_waiver_day(request, link, before)
  prove is_valid_exit(moved, put_back, after)
  time.epoch_day_round_trip(last_day)
  move_is_worth_it_for_one_link(request, link, before, last_day, moved, put_back, after)
}

proof fn move_is_worth_it_for_one_link(
  request: Request,
  link: Link,
  before: Exit,
  last_day: Date,
  moved: Request,
  put_back: Link,
  after: Exit,
) {
  require identical(moved, Request { ..request, links: moved.links }),
    is_put_back(link, last_day, put_back)
  require is_valid_exit(request, link, before), is_valid_exit(moved, put_back, after)
  require uses_agreed_waiver(request, link, before), uses_agreed_waiver(moved, put_back, after)
  require rules.gives_waiver_day(request, link, before)

  claim if before.waiver_needs_last_day == last_day { is_better_off(before, after) }
  claim if is_better_off(before, after) and epoch_day(before.last_day) >= epoch_day(request.today) {
    rules.is_worth_waiting(request, link, epoch_day(before.last_day), epoch_day(last_day))
  }

  time.epoch_day_round_trip(last_day)
  time.epoch_day_round_trip(before.last_day)

  // So a later day that costs less still has a fee to waive.
  exits.rent_outruns_the_fee(link, epoch_day(before.last_day), epoch_day(last_day))
  prove if before.waiver_needs_last_day == last_day {
    rules.fee_cents(link, epoch_day(last_day)) > 0
  }

  prove rules.fee_cents(put_back, epoch_day(after.last_day))
    == rules.fee_cents(link, epoch_day(last_day))
}

spec fn uses_agreed_waiver(request: Request, link: Link, exit: Exit) -> Bool {
  exit.exit_fee == 0 or not rules.agreed_order_excuses(request, link, epoch_day(exit.last_day))
}

// No other link can take an agreed order, so the cheapest plan uses it wherever it saves anything.
proof fn agreed_waiver_is_used(request: Request, chosen: [Exit], at: Int) {
  require rules.agreements_can_be_kept(request),
    is_valid_plan(request, chosen),
    0 <= at < chosen.size
  require every other: [Exit] {
    if is_valid_plan(request, other) { total_cents(chosen) <= total_cents(other) }
  }

  spec link = request.links.entry_list()[at].value
  spec last_day = epoch_day(chosen[at].last_day)

  claim uses_agreed_waiver(request, link, chosen[at])

  exits.double_running_is_within_rent(request, link, link.agreed_waiver, last_day)
  if rules.agreed_order_excuses(request, link, last_day) {
    excused = Exit {
      ..chosen[at],
      excused_by: link.agreed_waiver,
      double_running: billing.Money.units(
        rules.double_running_cents(request, link, link.agreed_waiver, last_day)
      ),
      exit_fee: 0,
    }

    prove is_valid_exit(request, link, excused)
    prove is_valid_plan(request, chosen.with_item_at(at, excused))
    prove cost_cents(chosen[at]) <= cost_cents(excused)
  }
}
