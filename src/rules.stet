// The rules that a plan has to keep. Nothing here runs: the claims in other modules use these
// terms.
import time { Date, DayNumber, epoch_day }
import unicode
import ./billing { rent_cents }
import ./plan { Exit }
import ./problem { Listing, Problem }
import ./request { Link, Order, Request, Waiver }

// Both links are in service from the day when the order goes live, through the old one's last day.
pub spec fn overlap_is_complete(request: Request, link: Link, order: Order, last_day: Int) -> Bool {
  last_day - epoch_day(order.live_on) + 1 >= (link.overlap_days else request.overlap_days)
}

// Day 0 is 1970-01-01, so day 2 is a Saturday and day 3 is a Sunday.
spec fn is_weekend(day: Int) -> Bool { day.floor_mod(7) == 2 or day.floor_mod(7) == 3 }

spec fn is_weekdays_only(request: Request, link: Link) -> Bool {
  request.carriers.get(link.carrier) is some(carrier) and carrier.weekdays_only
}

// This is `notice_days` before the last day, or the Friday before that if the carrier is closed.
pub spec fn latest_notice_day(request: Request, link: Link, last_day: Int) -> Int {
  due = last_day - link.notice_days
  if not (is_weekdays_only(request, link) and is_weekend(due)) { return due }
  if is_weekend(due - 1) { due - 2 } else { due - 1 }
}

// A notice that's been given counts from its own day, even on a weekend. No other may be in the
// past.
pub spec fn has_time_for_notice(request: Request, link: Link, last_day: Int) -> Bool {
  if link.notice is some(notice) {
    last_day - link.notice_days >= epoch_day(notice.given_on)
  } else {
    latest_notice_day(request, link, last_day) >= epoch_day(request.today)
  }
}

// There's time for notice, the link is no longer needed, and its traffic has had time to move.
pub spec fn is_safe_end(request: Request, link: Link, last_day: Int) -> Bool {
  has_time_for_notice(request, link, last_day)
    and (if link.needed_until is some(needed) { last_day >= epoch_day(needed) } else { true })
    and every name in link.replaced_by {
      request.orders.get(name) is some(order)
        and overlap_is_complete(request, link, order, last_day)
    }
}

// The day is safe, and is the one in the link's notice, if that's been given.
pub spec fn may_end(request: Request, link: Link, last_day: Int) -> Bool {
  is_safe_end(request, link, last_day)
    and not (link.notice is some(notice) and last_day != epoch_day(notice.last_day))
}

// Notice has been given for a last day before this one.
pub spec fn has_ended_before(link: Link, day: Int) -> Bool {
  link.notice is some(notice) and epoch_day(notice.last_day) < day
}

pub spec fn is_agreed(request: Request, order_name: Text) -> Bool {
  any _, link in request.links { link.agreed_waiver == order_name }
}

// The order is the one that's agreed for the link. Or neither has an agreement, and the link hasn't
// ended.
pub spec fn may_take(request: Request, link: Link, order_name: Text) -> Bool {
  link.agreed_waiver == order_name
    or (link.agreed_waiver is none
      and not is_agreed(request, order_name)
      and not has_ended_before(link, epoch_day(request.today)))
}

pub spec fn rent_to(request: Request, link: Link, day: Int) -> Int {
  billing.rent_cents(link.monthly_charge, epoch_day(request.today), day)
}

pub spec fn remaining_cents(link: Link, last_day: Int) -> Int {
  rent_cents(link.monthly_charge, last_day, epoch_day(link.term_end))
}

pub spec fn fee_cents(link: Link, last_day: Int) -> Int {
  (remaining_cents(link, last_day) * link.exit_fee_percent + 50) / 100
}

pub spec fn has_enough_value(waiver: Waiver, link: Link, order: Order, last_day: Int) -> Bool {
  order.value.units * 100 >= remaining_cents(link, last_day) * waiver.min_value_percent
}

pub spec fn is_offered_on(waiver: Waiver, day: Int) -> Bool {
  not (waiver.valid_from is some(first) and day < epoch_day(first))
    and not (waiver.valid_until is some(last) and day > epoch_day(last))
}

pub spec fn dates_are_permitted(waiver: Waiver, order: Order, last_day: Int) -> Bool {
  live_on = epoch_day(order.live_on)
  is_offered_on(waiver, live_on)
    and is_offered_on(waiver, last_day)
    and not (waiver.window_days is some(days) and last_day - live_on > days)
}

// The order can take over the commitment of a link that ends on this day.
pub spec fn excuses(request: Request, link: Link, order: Order, last_day: Int) -> Bool {
  not order.spent
    and order.carrier == link.carrier
    and request.carriers.get(link.carrier) is some(carrier)
    and carrier.waiver is some(waiver)
    and has_enough_value(waiver, link, order, last_day)
    and dates_are_permitted(waiver, order, last_day)
    and overlap_is_complete(request, link, order, last_day)
}

// The order takes over the link's traffic, or excuses its fee.
pub spec fn is_replacement(link: Link, excused_by: Text?, order_name: Text) -> Bool {
  link.replaced_by.has(order_name) or excused_by == order_name
}

pub spec fn has_live_replacement(
  request: Request,
  link: Link,
  excused_by: Text?,
  day: Int,
) -> Bool {
  any name, order in request.orders {
    is_replacement(link, excused_by, name) and epoch_day(order.live_on) <= day
  }
}

// Adds up the rent for each day after today, through `day`, on which a replacement is live too.
pub spec fn double_running_cents(request: Request, link: Link, excused_by: Text?, day: Int) -> Int {
  decreases max(day - epoch_day(request.today), 0)

  if day <= epoch_day(request.today) { return 0 }
  earlier = double_running_cents(request, link, excused_by, day - 1)
  if not has_live_replacement(request, link, excused_by, day) { return earlier }
  earlier + rent_cents(link.monthly_charge, day - 1, day)
}

// A notice that's been given keeps its date, and any other is given as late as it can be.
pub spec fn states_its_notice(request: Request, link: Link, exit: Exit) -> Bool {
  if link.notice is some(notice) {
    exit.notice_given and exit.notice_on == notice.given_on
  } else {
    not exit.notice_given
      and epoch_day(exit.notice_on) == latest_notice_day(request, link, epoch_day(exit.last_day))
  }
}

// The exit is safe, gives the carrier its notice, and states what is owed.
pub spec fn is_valid_exit(request: Request, link: Link, exit: Exit) -> Bool {
  last_day = epoch_day(exit.last_day)
  may_end(request, link, last_day)
    and states_its_notice(request, link, exit)
    and exit.agreed_waiver == link.agreed_waiver
    and exit.rent.units == rent_cents(link.monthly_charge, epoch_day(request.today), last_day)
    and exit.double_running.units == double_running_cents(request, link, exit.excused_by, last_day)
    and if exit.excused_by is some(name) {
      request.orders.get(name) is some(order)
        and may_take(request, link, name)
        and excuses(request, link, order, last_day)
        and exit.exit_fee == 0
    } else {
      exit.exit_fee.units == fee_cents(link, last_day)
    }
}

pub spec fn ends_earliest(request: Request, link: Link, exit: Exit) -> Bool {
  every day: DayNumber {
    if may_end(request, link, day) { epoch_day(exit.last_day) <= day }
  }
}

// Each link has one valid exit, in the request's order.
pub spec fn retires_every_link(request: Request, exits: [Exit]) -> Bool {
  exits.size == request.links.size and every at, link in request.links.entry_list() {
    exits[at].link == link.key and is_valid_exit(request, link.value, exits[at])
  }
}

pub spec fn uses_each_order_once(exits: [Exit]) -> Bool {
  every a in 0..exits.size {
    every b in 0..a {
      exits[a].excused_by is none or exits[a].excused_by != exits[b].excused_by
    }
  }
}

pub spec fn is_valid_plan(request: Request, exits: [Exit]) -> Bool {
  retires_every_link(request, exits) and uses_each_order_once(exits)
}

// No given notice moves. No link is excused by a spent order, or by one that's agreed for another.
pub spec fn keeps_what_is_recorded(request: Request, exits: [Exit]) -> Bool {
  every at, link in request.links.entry_list() {
    exit = exits[at]
    (if link.value.notice is some(notice) {
      exit.notice_on == notice.given_on and exit.last_day == notice.last_day
    } else {
      true
    })
      and if exit.excused_by is some(name) {
        request.orders.get(name) is some(order)
          and not order.spent
          and every other_name, other in request.links {
            other.agreed_waiver != name or other_name == exit.link
          }
      } else {
        true
      }
  }
}

pub spec fn gives_full_notice(request: Request, exits: [Exit]) -> Bool {
  every at, link in request.links.values() {
    notice_on = epoch_day(exits[at].notice_on)
    notice_on + link.notice_days <= epoch_day(exits[at].last_day)
      and (link.notice is not none or notice_on >= epoch_day(request.today))
  }
}

// A notice that's still to be given is on a weekday if its carrier asks for that. Any other
// carrier's is exactly `notice_days` before the last day, on whatever day of the week.
pub spec fn suits_each_carrier(request: Request, exits: [Exit]) -> Bool {
  every at, link in request.links.values() {
    exit = exits[at]
    exit.notice_given
      or if is_weekdays_only(request, link) {
        time.weekday_of(exit.notice_on) <= 5
      } else {
        epoch_day(exit.notice_on) + link.notice_days == epoch_day(exit.last_day)
      }
  }
}

pub spec fn uses_no_waivers(exits: [Exit]) -> Bool {
  every exit in exits { exit.excused_by is none }
}

pub spec fn cost_cents(exit: Exit) -> Int { exit.rent.units + exit.exit_fee.units }

pub spec fn total_cents(exits: [Exit]) -> Int { exits.sum(exit => cost_cents(exit)) }

// The link's fee is waived for an order that doesn't take over its traffic.
pub spec fn is_borrowed(link: Link, exit: Exit) -> Bool {
  exit.excused_by is some(name) and not link.replaced_by.has(name)
}

pub spec fn borrowed_count(request: Request, exits: [Exit]) -> Int {
  range_list(0, request.links.size)
    .sum(at => Int(is_borrowed(request.links.entry_list()[at].value, exits[at])))
}

// The exit costs at least a cent less than paying the fee would, on any day.
pub spec fn beats_paying_the_fee(request: Request, link: Link, exit: Exit) -> Bool {
  every other: Exit {
    if is_valid_exit(request, link, other) and other.excused_by is none {
      cost_cents(exit) < cost_cents(other)
    }
  }
}

pub spec fn every_waiver_saves(request: Request, exits: [Exit]) -> Bool {
  every at, link in request.links.entry_list() {
    exits[at].excused_by is none or beats_paying_the_fee(request, link.value, exits[at])
  }
}

// It would cost more to end any one link sooner, whether it paid its fee, kept its order or took
// one that's unused.
pub spec fn ending_sooner_costs_more(request: Request, exits: [Exit]) -> Bool {
  every at, exit in exits {
    every sooner: Exit {
      if is_valid_plan(request, exits.with_item_at(at, sooner))
          and epoch_day(sooner.last_day) < epoch_day(exit.last_day) {
        cost_cents(sooner) > cost_cents(exit)
      }
    }
  }
}

pub spec fn agreed_order_excuses(request: Request, link: Link, last_day: Int) -> Bool {
  link.agreed_waiver is some(name)
    and request.orders.get(name) is some(order)
    and excuses(request, link, order, last_day)
}

// What a link that has an agreed waiver costs if it ends on this day.
pub spec fn agreed_cost_cents(request: Request, link: Link, last_day: Int) -> Int {
  rent_to(request, link, last_day)
    + if agreed_order_excuses(request, link, last_day) { 0 } else { fee_cents(link, last_day) }
}

// A link that's under notice for `last_day` hasn't ended, and if it ran on to `later`, its agreed
// order would excuse it and it would cost less.
pub spec fn is_worth_waiting(request: Request, link: Link, last_day: Int, later: Int) -> Bool {
  link.notice is not none
    and epoch_day(request.today) <= last_day < later
    and agreed_order_excuses(request, link, later)
    and agreed_cost_cents(request, link, later) < agreed_cost_cents(request, link, last_day)
}

// `waiver_day` is the first day that's worth waiting for, or none if no day is.
pub spec fn is_waiver_day(request: Request, link: Link, last_day: Int, waiver_day: Date?) -> Bool {
  (if waiver_day is some(first) {
    is_worth_waiting(request, link, last_day, epoch_day(first))
  } else {
    true
  })
    and every day: DayNumber {
      if is_worth_waiting(request, link, last_day, day) {
        waiver_day is some(first) and epoch_day(first) <= day
      }
    }
}

pub spec fn gives_waiver_day(request: Request, link: Link, exit: Exit) -> Bool {
  is_waiver_day(request, link, epoch_day(exit.last_day), exit.waiver_needs_last_day)
}

pub spec fn gives_waiver_days(request: Request, exits: [Exit]) -> Bool {
  every at, link in request.links.entry_list() { gives_waiver_day(request, link.value, exits[at]) }
}

pub spec fn is_ever_offered(waiver: Waiver) -> Bool {
  any day: DayNumber { is_offered_on(waiver, day) }
}

pub spec fn waivers_are_offered(request: Request) -> Bool {
  every _, carrier in request.carriers {
    if carrier.waiver is some(waiver) { is_ever_offered(waiver) }
  }
}

// Two names look the same if they differ only in white space at either end, or in whether an
// accented letter is one character or several.
pub spec fn appearance(name: Text) -> Text { unicode.nfd(unicode.trim(name)) }

pub spec fn are_twins(name: Text, other_name: Text) -> Bool {
  name != other_name and appearance(name) == appearance(other_name)
}

pub spec fn has_no_twins(names: [Text]) -> Bool {
  every name in names {
    every other_name in names { not are_twins(name, other_name) }
  }
}

pub spec fn names_look_different(request: Request) -> Bool {
  has_no_twins(request.carriers.keys())
    and has_no_twins(request.links.keys())
    and has_no_twins(request.orders.keys())
}

// Every name is listed, every waiver is offered on some day, and every notice and agreement can be
// kept.
pub spec fn is_consistent(request: Request) -> Bool {
  waivers_are_offered(request)
    and order_carriers_are_listed(request)
    and agreements_can_be_kept(request)
    and links_are_consistent(request)
}

pub spec fn order_carriers_are_listed(request: Request) -> Bool {
  every _, order in request.orders { request.carriers.has(order.carrier) }
}

pub spec fn links_are_consistent(request: Request) -> Bool {
  every _, link in request.links {
    names_are_listed(request, link) and notice_can_be_kept(request, link)
  }
}

// A request is also refused for twin names, which would mislead the plan's reader. Planning doesn't
// depend on that, so its helpers only require `is_consistent`. If they required this, their proofs
// would have to assume that Unicode's normalization returns.
pub spec fn passes_validation(request: Request) -> Bool {
  names_look_different(request) and is_consistent(request)
}

pub spec fn names_are_listed(request: Request, link: Link) -> Bool {
  request.carriers.has(link.carrier) and every name in link.replaced_by { request.orders.has(name) }
}

pub spec fn notice_can_be_kept(request: Request, link: Link) -> Bool {
  notice = link.notice else return true
  epoch_day(notice.given_on) <= epoch_day(request.today)
    and is_safe_end(request, link, epoch_day(notice.last_day))
}

// Each agreed order suits its link, and is agreed for that link alone.
pub spec fn agreements_can_be_kept(request: Request) -> Bool {
  every name, link in request.links {
    if link.agreed_waiver is some(agreed) {
      can_be_agreed(request, link, agreed) and every other_name, other in request.links {
        other_name == name or other.agreed_waiver != agreed
      }
    }
  }
}

pub spec fn can_be_agreed(request: Request, link: Link, order_name: Text) -> Bool {
  request.orders.get(order_name) is some(order)
    and not order.spent
    and order.carrier == link.carrier
}

pub spec fn is_agreed_for(request: Request, link_name: Text, order_name: Text) -> Bool {
  request.links.get(link_name) is some(link) and link.agreed_waiver == order_name
}

pub spec fn is_first_safe_end(request: Request, link: Link, last_day: Int) -> Bool {
  every day: DayNumber { is_safe_end(request, link, day) == (last_day <= day) }
}

// The link has an agreed order, and another link has agreed the same one.
spec fn is_disputed(request: Request, name: Text, link: Link) -> Bool {
  link.agreed_waiver is some(agreed) and any other_name, other in request.links {
    other_name != name and other.agreed_waiver == agreed
  }
}

// A refusal's two days are right. An order that two links have agreed is promised to neither.
spec fn gives_days_to_ask_for(
  request: Request,
  name: Text,
  link: Link,
  earliest: Int,
  waiver_day: Date?,
) -> Bool {
  is_first_safe_end(request, link, earliest)
    and if is_disputed(request, name, link) {
      waiver_day is none
    } else {
      is_waiver_day(request, link, earliest, waiver_day)
    }
}

pub spec fn can_ever_end(request: Request, link: Link) -> Bool {
  any day: DayNumber { is_safe_end(request, link, day) }
}

// Some plan with no waivers keeps the rules, and its cost fits in 64 bits of cents.
pub spec fn has_plan_that_fits(request: Request) -> Bool {
  any exits: [Exit] {
    is_valid_plan(request, exits)
      and uses_no_waivers(exits)
      and total_cents(exits) <= Int.max_value()
  }
}

spec fn is_listed(request: Request, listing: Listing, name: Text) -> Bool {
  match listing {
    :carriers => request.carriers.has(name)
    :links => request.links.has(name)
    :orders => request.orders.has(name)
  }
}

// What the problem says is true of the request, and of each link, order or carrier that it names.
pub spec fn has_problem(request: Request, problem: Problem) -> Bool {
  // This lets a refusal be passed on without a look at each case, some of which call Unicode code.
  opaque

  match problem {
    :twin_names(listing, name, twin) => is_listed(request, listing, name)
      and is_listed(request, listing, twin)
      and are_twins(name, twin)
    :unknown_link_carrier(name, carrier) => request.links.get(name) is some(link)
      and link.carrier == carrier
      and not request.carriers.has(carrier)
    :unknown_order_carrier(name, carrier) => request.orders.get(name) is some(order)
      and order.carrier == carrier
      and not request.carriers.has(carrier)
    :unknown_replacement(name, order) => request.links.get(name) is some(link)
      and link.replaced_by.has(order)
      and not request.orders.has(order)
    :empty_waiver_period(name) => request.carriers.get(name) is some(carrier)
      and carrier.waiver is some(waiver)
      and not is_ever_offered(waiver)
    :notice_after_today(name) => request.links.get(name) is some(link)
      and link.notice is some(notice)
      and epoch_day(notice.given_on) > epoch_day(request.today)
    :notice_too_short(name, earliest, waiver_day) => request.links.get(name) is some(link)
      and link.notice is some(notice)
      and epoch_day(notice.last_day) - epoch_day(notice.given_on) < link.notice_days
      and gives_days_to_ask_for(request, name, link, epoch_day(earliest), waiver_day)
    :ends_while_needed(name, earliest, waiver_day) => request.links.get(name) is some(link)
      and link.notice is some(notice)
      and epoch_day(notice.last_day) - epoch_day(notice.given_on) >= link.notice_days
      and not is_safe_end(request, link, epoch_day(notice.last_day))
      and gives_days_to_ask_for(request, name, link, epoch_day(earliest), waiver_day)
    :unknown_agreed_order(name, agreed) =>
      is_agreed_for(request, name, agreed) and not request.orders.has(agreed)
    :agreed_order_spent(name, agreed) => is_agreed_for(request, name, agreed)
      and request.orders.get(agreed) is some(order)
      and order.spent
    :agreed_order_of_other_carrier(name, agreed) => is_agreed_for(request, name, agreed)
      and request.orders.get(agreed) is some(order)
      and order.carrier != request.links[name].carrier
    :order_agreed_twice(name, other_name, agreed) => name != other_name
      and is_agreed_for(request, name, agreed)
      and is_agreed_for(request, other_name, agreed)
    :past_the_calendar(name) => request.links.get(name) is some(link)
      and names_are_listed(request, link)
      and not can_ever_end(request, link)
    :total_too_large => (any exits: [Exit] {
      is_valid_plan(request, exits) and uses_no_waivers(exits)
    }) and not has_plan_that_fits(request)
  }
}
