// What planners supply: contracts, waiver conditions, new orders and the overlap.
import json { Json }
import time { Date }
import unicode
import ./billing { Money, MonthlyCharge, Percent }
import ./exits
import ./request_json
import ./problem { Listing, Problem }
import ./rules
import ./waivers

// No period can be longer than the calendar, which has the years 0 to 9999.
pub type Days = Int where 0 <= it <= 3_652_425
pub type OrderValue = Money where it >= 0

// This may be over 100, for a carrier that wants more new business than it gives up.
pub type ValuePercent = Int where it >= 0

// The conditions on which a carrier waives an exit fee. Every bound is inclusive.
pub data Waiver {
  // The least that the order may be worth, as a share of the link's remaining commitment.
  min_value_percent: ValuePercent,
  // The link has to end within this many days after the order goes live.
  window_days: Days? = none,
  // The order has to go live, and the link has to end, in this period.
  valid_from: Date? = none,
  valid_until: Date? = none,
}

pub data Carrier {
  waiver: Waiver? = none,
  // It takes notice only from Monday to Friday. Public holidays aren't covered.
  weekdays_only: Bool = false,
}

// Notice that the carrier has already had. Its dates may be more than `notice_days` apart.
pub data Notice { given_on: Date, last_day: Date }

// The contract for a link that is to be retired.
pub data Link {
  carrier: Text,
  monthly_charge: MonthlyCharge,
  // The last day that is committed.
  term_end: Date,
  notice_days: Days,
  // The orders that take over its traffic. This has no default, because a link whose replacement
  // was left out by mistake would be cut off while it's still in use.
  replaced_by: List<Text>,
  // The fee for leaving early, as a share of the remaining commitment.
  exit_fee_percent: Percent = 100,
  // This takes the place of the request's overlap.
  overlap_days: Days? = none,
  // The link stays in service at least to the end of this day.
  needed_until: Date? = none,
  // The plan keeps both of its dates, even if another day would be cheaper.
  notice: Notice? = none,
  // The link takes no order but this one, and no other link takes it, even if it goes unused.
  agreed_waiver: Text? = none,
}

// An order for a new link. Its value is all that it commits to the carrier.
pub data Order {
  carrier: Text,
  value: OrderValue,
  live_on: Date,
  // It was used on a link that's no longer listed, so it excuses nothing.
  spent: Bool = false,
}

// Carriers, links and orders are each listed by name.
pub data Request {
  // The first day on which notice can be given. Rent is counted from the day after.
  today: Date,
  // For how many days an old link and its replacement both have to be in service.
  overlap_days: Days,
  carriers: Map<Text, Carrier>,
  links: Map<Text, Link>,
  orders: Map<Text, Order>,
}

pub Request is Json

// Reads a request from JSON. It refuses unknown fields and repeated names, so that a slip can't
// drop a condition or a link unnoticed.
pub fn Request.from_json(source: [u8]) -> Request fails json.Error { request_json.read(source) }

// Fails with the first mistake that the types can't rule out.
pub fn Request.validate(self) fails Problem {
  claim succeeds == rules.is_sound(self)
  claim if fails problem { rules.has_problem(self, problem) }

  // Twins come first, since one may be the cause of another mistake.
  @validate_names()
  @validate_waivers()
  for name, order in @orders {
    if not @carriers.has(order.carrier) { fail Problem.unknown_order_carrier(name, order.carrier) }
  }

  for name, link in @links { @validate_link(name, link) }
  @validate_agreements()
}

fn Request.validate_names(self) fails Problem {
  claim succeeds == rules.names_look_different(self)
  claim if fails problem { rules.has_problem(self, problem) }

  refuse_twins(:carriers, @carriers.keys())
  refuse_twins(:links, @links.keys())
  refuse_twins(:orders, @orders.keys())
}

fn refuse_twins(listing: Listing, names: [Text]) fails Problem {
  claim succeeds == rules.has_no_twins(names)
  claim if fails problem {
    problem is :twin_names(listed, first, second)
      and listed == listing
      and names.has(first)
      and names.has(second)
      and rules.are_twins(first, second)
  }

  var by_appearance = Map<Text, Text>()
  for at, name in names {
    invariant every key, seen in by_appearance { names.has(seen) and rules.appearance(seen) == key }
    invariant every seen in names[..at] { by_appearance.get(rules.appearance(seen)) == seen }

    earlier = by_appearance.get_or_insert(unicode.nfd(unicode.trim(name)), name)
    if earlier != name { fail Problem.twin_names(listing, earlier, name) }
  }
}

fn Request.validate_waivers(self) fails Problem {
  claim succeeds == rules.waivers_are_offered(self)
  claim if fails problem { rules.has_problem(self, problem) }

  for name, carrier in @carriers {
    waiver = carrier.waiver else continue
    if waiver.valid_from is some(first) and waiver.valid_until is some(last) and last < first {
      fail Problem.empty_waiver_period(name)
    }
  }
}

fn Request.validate_link(self, name: Text, link: Link) fails Problem {
  proved require @links.get(name) == link

  claim succeeds == (rules.names_are_listed(self, link) and rules.notice_is_sound(self, link))
  claim if fails problem { rules.has_problem(self, problem) }

  if not @carriers.has(link.carrier) { fail Problem.unknown_link_carrier(name, link.carrier) }
  for order in link.replaced_by {
    if not @orders.has(order) { fail Problem.unknown_replacement(name, order) }
  }

  notice = link.notice else return
  if notice.given_on > @today { fail Problem.notice_after_today(name) }

  first_safe = exits.first_safe_end(self, link) else fail Problem.past_the_calendar(name)
  earliest = Date.from_day_number(first_safe)
  if notice.last_day >= earliest { return }

  is_disputed =
    @links.any((key, other) => key != name and other.agreed_waiver == link.agreed_waiver)
  waiver_needs = if is_disputed { none } else { waivers.needed_last_day(self, link, first_safe) }
  if time.days_between(notice.given_on, notice.last_day) < link.notice_days {
    fail Problem.notice_too_short(name, earliest, waiver_needs)
  }

  fail Problem.ends_while_needed(name, earliest, waiver_needs)
}

fn Request.validate_agreements(self) fails Problem {
  claim succeeds == rules.agreements_are_sound(self)
  claim if fails problem { rules.has_problem(self, problem) }

  var holders = Map<Text, Text>()
  for name, link in @links {
    invariant every held, holder in holders {
      not _rest.has(holder) and rules.is_agreed_for(self, holder, held)
    }

    invariant every seen, passed in @links {
      if not _rest.has(seen) and passed.agreed_waiver is some(held) {
        rules.can_be_agreed(self, passed, held) and holders.get(held) == seen
      }
    }

    agreed = link.agreed_waiver else continue
    order = @orders.get(agreed) else fail Problem.unknown_agreed_order(name, agreed)
    if order.spent { fail Problem.agreed_order_spent(name, agreed) }
    if order.carrier != link.carrier { fail Problem.agreed_order_of_other_carrier(name, agreed) }
    if holders.get(agreed) is some(holder) { fail Problem.order_agreed_twice(holder, name, agreed) }
    holders[agreed] = name
  }
}
