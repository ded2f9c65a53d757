// Finds the mistakes in a request that its types can't rule out.
import time { Date, DayNumber }
import unicode
import ./exits
import ./problem { Listing, Problem }
import ./request { Link, Request }
import ./rules
import ./waiver_day

// Fails with the first mistake. Users see which that is, so keep the checks in this order.
pub fn validate(request: Request) fails Problem {
  claim succeeds == rules.passes_validation(request)
  claim if fails problem { rules.has_problem(request, problem) }

  // Twins come first, since one may be the cause of another mistake.
  check_names_differ(request)
  check_waiver_periods(request)
  check_order_carriers(request)
  check_links(request)
  check_agreed_waivers(request)
}

fn check_names_differ(request: Request) fails Problem {
  claim succeeds == rules.names_look_different(request)
  claim if fails problem { rules.has_problem(request, problem) }

  refuse_twins(:carriers, request.carriers.keys())
  refuse_twins(:links, request.links.keys())
  refuse_twins(:orders, request.orders.keys())
}

fn refuse_twins(listing: Listing, names: [Text]) fails Problem {
  claim succeeds == rules.has_no_twins(names)
  claim if fails problem {
    problem is :twin_names(listed, first, second)
      and listed == listing
      and names.has(first)
      and names.has(second)
      and rules.are_twins(first, second)
  }

  var by_appearance = Map<Text, Text>()
  for at, name in names {
    invariant every key, seen in by_appearance { names.has(seen) and rules.appearance(seen) == key }
    invariant every seen in names[..at] { by_appearance.get(rules.appearance(seen)) == seen }

    earlier = by_appearance.get_or_insert(unicode.nfd(unicode.trim(name)), name)
    if earlier != name { fail Problem.twin_names(listing, earlier, name) }
  }
}

fn check_waiver_periods(request: Request) fails Problem {
  claim succeeds == rules.waivers_are_offered(request)
  claim if fails problem { rules.has_problem(request, problem) }

  for name, carrier in request.carriers {
    waiver = carrier.waiver else continue
    if waiver.valid_from is some(first) and waiver.valid_until is some(last) and last < first {
      fail Problem.empty_waiver_period(name)
    }
  }
}

fn check_order_carriers(request: Request) fails Problem {
  claim succeeds == rules.order_carriers_are_listed(request)
  claim if fails problem { rules.has_problem(request, problem) }

  for name, order in request.orders {
    if not request.carriers.has(order.carrier) {
      fail Problem.unknown_order_carrier(name, order.carrier)
    }
  }
}

fn check_links(request: Request) fails Problem {
  claim succeeds == rules.links_are_consistent(request)
  claim if fails problem { rules.has_problem(request, problem) }

  for name, link in request.links {
    check_references(request, name, link)
    check_notice(request, name, link)
  }
}

fn check_references(request: Request, name: Text, link: Link) fails Problem {
  proved require request.links.get(name) == link

  claim succeeds == rules.names_are_listed(request, link)
  claim if fails problem { rules.has_problem(request, problem) }

  if not request.carriers.has(link.carrier) {
    fail Problem.unknown_link_carrier(name, link.carrier)
  }

  for order in link.replaced_by {
    if not request.orders.has(order) { fail Problem.unknown_replacement(name, order) }
  }
}

fn check_notice(request: Request, name: Text, link: Link) fails Problem {
  proved require request.links.get(name) == link, rules.names_are_listed(request, link)

  claim succeeds == rules.notice_can_be_kept(request, link)
  claim if fails problem { rules.has_problem(request, problem) }

  notice = link.notice else return
  if notice.given_on > request.today { fail Problem.notice_after_today(name) }

  first_safe = exits.first_safe_end(request, link) else fail Problem.past_the_calendar(name)
  earliest = Date.from_day_number(first_safe)
  if notice.last_day >= earliest { return }

  day = waiver_day_for_refusal(request, name, link, first_safe)
  if time.days_between(notice.given_on, notice.last_day) < link.notice_days {
    fail Problem.notice_too_short(name, earliest, day)
  }

  fail Problem.ends_while_needed(name, earliest, day)
}

// Agreements are checked after notices, so the link's order may be agreed for another link too.
// Then it's promised to neither.
fn waiver_day_for_refusal(request: Request, name: Text, link: Link, earliest: DayNumber) -> Date? {
  proved require request.carriers.has(link.carrier)

  agreed = try link.agreed_waiver
  if request.links.any((key, other) => key != name and other.agreed_waiver == agreed) {
    return none
  }

  waiver_day.of_link(request, link, earliest)
}

fn check_agreed_waivers(request: Request) fails Problem {
  claim succeeds == rules.agreements_can_be_kept(request)
  claim if fails problem { rules.has_problem(request, problem) }

  var holders = Map<Text, Text>()
  for name, link in request.links {
    invariant every held, holder in holders {
      not _rest.has(holder) and rules.is_agreed_for(request, holder, held)
    }

    invariant every seen, passed in request.links {
      if not _rest.has(seen) and passed.agreed_waiver is some(held) {
        rules.can_be_agreed(request, passed, held) and holders.get(held) == seen
      }
    }

    agreed = link.agreed_waiver else continue
    order = request.orders.get(agreed) else fail Problem.unknown_agreed_order(name, agreed)
    if order.spent { fail Problem.agreed_order_spent(name, agreed) }
    if order.carrier != link.carrier { fail Problem.agreed_order_of_other_carrier(name, agreed) }
    if holders.get(agreed) is some(holder) { fail Problem.order_agreed_twice(holder, name, agreed) }
    holders[agreed] = name
  }
}
