// Settles ties on dates, by ending each link on the earliest day that gives its cost. Ties on
// borrowing are settled before this, in matching.stet.
//
// The pairing only compares savings. If a link costs less than a cent a day, some of its days are
// free, so two orders can save the same on it and yet end it on different days. No order ends it
// sooner than one of its own does for the same cost, so this never adds a borrowed waiver.
part proofs/date_ties

import time { DayNumber, epoch_day }
import ./calendar { calendar_start }
import ./exits
import ./plan { Exit }
import ./request { Link, Request }
import ./rules { cost_cents, is_valid_exit, is_valid_plan }
import ./waivers

// Moves links to unused orders that end them sooner, until there are none. A link that moves frees
// its order, which may suit a link that was already passed.
pub fn end_sooner(request: Request, edit chosen: List<Exit>) {
  proved require rules.is_consistent(request)
  proved require is_valid_plan(request, chosen)

  claim is_valid_plan(request, chosen) and are_no_worse(chosen, old chosen)
  claim every at, link in request.links.values() {
    wins_its_ties(request, link, chosen[at], chosen)
  }

  spec start = chosen
  links = request.links.values()
  agreed = waivers.agreed_orders(request)
  var used = Set.of(chosen.map(exit => exit.excused_by))
  loop {
    invariant is_valid_plan(request, chosen) and are_no_worse(chosen, start)
    invariant lists_used_orders(used, chosen)
    decreases days_in_service(chosen)

    spec days_before = days_in_service(chosen)
    var has_moved = false
    for at, link in links {
      invariant is_valid_plan(request, chosen) and are_no_worse(chosen, start)
      invariant lists_used_orders(used, chosen)
      invariant days_in_service(chosen) + Int(has_moved) <= days_before
      invariant has_moved
        or every done in 0..at { wins_its_ties(request, links[done], chosen[done], chosen) }

      sooner = sooner_exit(request, link, chosen[at], used, agreed) else continue
      _ = used.swap_remove(chosen[at].excused_by)
      used.add(sooner.excused_by)
      chosen[at] = sooner
      has_moved = true
    }

    if not has_moved { return }
  }
}

// Returns the soonest exit that an unused order gives an excused link, if its last day was free.
fn sooner_exit(
  request: Request,
  link: Link,
  exit: Exit,
  used: Set<Text?>,
  agreed: Set<Text>,
) -> Exit? {
  proved require every name: Text { agreed.has(name) == rules.is_agreed(request, name) }
  proved require rules.names_are_listed(request, link), rules.notice_can_be_kept(request, link)
  proved require is_valid_exit(request, link, exit)

  claim if result is some(sooner) {
    is_valid_exit(request, link, sooner)
      and sooner.link == exit.link
      and epoch_day(sooner.last_day) < epoch_day(exit.last_day)
      and is_no_worse(sooner, exit)
      and is_available(sooner.excused_by, exit, used)
  }

  claim if result is none {
    every other: Exit {
      if is_sooner_tie(request, link, other, exit) {
        not is_available(other.excused_by, exit, used)
      }
    }
  }

  if exit.excused_by is none { return none }
  proof exits.rent_rises_with_time(request, link)
  earliest = exits.earliest_end(request, link) else panic("a link that has an exit can end")
  var last_day = exit.last_day.day_number()
  if last_day == earliest or exits.rent_through(request, link, last_day - 1) < exit.rent {
    return none
  }

  var soonest: Text? = none
  for name, order in request.orders {
    invariant earliest <= last_day
    invariant if soonest is some(found) {
      last_day < epoch_day(exit.last_day)
        and is_available(found, exit, used)
        and rules.may_take(request, link, found)
        and request.orders.get(found) is some(best)
        and rules.excuses(request, link, best, last_day)
    } else {
      last_day == epoch_day(exit.last_day)
    }

    invariant soonest is not none or every seen, passed in request.orders {
      _rest.has(seen)
        or not is_available(seen, exit, used)
        or not rules.may_take(request, link, seen)
        or every day: DayNumber {
          if earliest <= day < last_day { not rules.excuses(request, link, passed, day) }
        }
    }

    if used.has(name) and exit.excused_by != name { continue }
    if not waivers.may_take(request, link, name, agreed.has(name)) { continue }
    day = waivers.first_excused_end(request, link, order, earliest) else continue
    if day < last_day {
      last_day = day
      soonest = name
    }
  }

  exits.exit_on(request, exit.link, link, last_day, try soonest)
}
