// What planners supply: contracts, waiver conditions, new orders and the overlap.
import json { Json }
import time { Date }
import unicode
import ./billing { Money, MonthlyCharge, Percent }
import ./exits
import ./json_errors
import ./rules
import ./waivers

// No period can be longer than the calendar, which has the years 0 to 9999.
pub type Days = Int where 0 <= it <= 3_652_425
pub type OrderValue = Money where it >= 0

// This may be over 100, for a carrier that wants more new business than it gives up.
pub type ValuePercent = Int where it >= 0

// The conditions on which a carrier waives an exit fee. Every bound is inclusive.
pub data Waiver {
  // The least that the order may be worth, as a share of the link's remaining commitment.
  min_value_percent: ValuePercent,
  // The link has to end within this many days after the order goes live.
  window_days: Days? = none,
  // The order has to go live, and the link has to end, in this period.
  valid_from: Date? = none,
  valid_until: Date? = none,
}

pub data Carrier {
  waiver: Waiver? = none,
  // It takes notice only from Monday to Friday. Public holidays aren't covered.
  weekdays_only: Bool = false,
}

// Notice that the carrier has already had. Its dates may be more than `notice_days` apart.
pub data Notice { given_on: Date, last_day: Date }

// The contract for a link that is to be retired.
pub data Link {
  carrier: Text,
  monthly_charge: MonthlyCharge,
  // The last day that is committed.
  term_end: Date,
  notice_days: Days,
  // The orders that take over its traffic. This has no default, because a link whose replacement
  // was left out by mistake would be cut off while it's still in use.
  replaced_by: List<Text>,
  // The fee for leaving early, as a share of the remaining commitment.
  exit_fee_percent: Percent = 100,
  // This takes the place of the request's overlap.
  overlap_days: Days? = none,
  // The link stays in service at least to the end of this day.
  needed_until: Date? = none,
  // The plan keeps both of its dates, even if another day would be cheaper.
  notice: Notice? = none,
  // The link takes no order but this one, and no other link takes it, even if it goes unused.
  agreed_waiver: Text? = none,
}

// An order for a new link. Its value is all that it commits to the carrier.
pub data Order {
  carrier: Text,
  value: OrderValue,
  live_on: Date,
  // It was used on a link that's no longer listed, so it excuses nothing.
  spent: Bool = false,
}

// Carriers, links and orders are each listed by name.
pub data Request {
  // The first day on which notice can be given. Rent is counted from the day after.
  today: Date,
  // For how many days an old link and its replacement both have to be in service.
  overlap_days: Days,
  carriers: Map<Text, Carrier>,
  links: Map<Text, Link>,
  orders: Map<Text, Order>,
}

pub Request is Json

pub type Listing = carriers | links | orders

// Why a request can't be planned.
pub type Problem =
  | twin_names(listing: Listing, name: Text, other_name: Text)
  | unknown_link_carrier(link: Text, carrier: Text)
  | unknown_order_carrier(order: Text, carrier: Text)
  | unknown_replacement(link: Text, order: Text)
  | empty_waiver_period(carrier: Text)
  | notice_after_today(link: Text)
  // In these two, `earliest` is the first last day that neither would refuse, and `waiver_needs` is
  // the `waiver_needs_last_day` that the link would have if its notice named that day.
  | notice_too_short(link: Text, earliest: Date, waiver_needs: Date?)
  | ends_while_needed(link: Text, earliest: Date, waiver_needs: Date?)
  | unknown_agreed_order(link: Text, order: Text)
  | agreed_order_spent(link: Text, order: Text)
  | agreed_order_of_other_carrier(link: Text, order: Text)
  | order_agreed_twice(link: Text, other_link: Text, order: Text)
  | past_the_calendar(link: Text)
  | total_too_large

pub Problem is Shown {
  fn text(self) -> Text {
    match self {
      :twin_names(listing, name, other_name) =>
        "the {listing.name} {json.quote(name)} and {json.quote(other_name)} look the same"
      :unknown_link_carrier(link, carrier) =>
        "link {json.quote(link)} has the carrier {json.quote(carrier)}, which isn't listed"
      :unknown_order_carrier(order, carrier) =>
        "order {json.quote(order)} has the carrier {json.quote(carrier)}, which isn't listed"
      :unknown_replacement(link, order) =>
        "link {json.quote(link)} is replaced by the order {json.quote(order)}, which isn't listed"
      :empty_waiver_period(carrier) =>
        "carrier {json.quote(carrier)} has a waiver whose valid_until is before its valid_from"
      :notice_after_today(link) =>
        "link {json.quote(link)} has a notice whose given_on is after today"
      :notice_too_short(link, earliest, waiver_needs) =>
        "link {json.quote(link)} has a notice whose last_day is less than notice_days after its "
          + "given_on; {days_to_ask_for(earliest, waiver_needs)}"
      :ends_while_needed(link, earliest, waiver_needs) =>
        "link {json.quote(link)} has a notice whose last_day is before needed_until, or before "
          + "an overlap is complete; {days_to_ask_for(earliest, waiver_needs)}"
      :unknown_agreed_order(link, order) => "{agreement(link, order)}, which isn't listed"
      :agreed_order_spent(link, order) => "{agreement(link, order)}, which is spent"
      :agreed_order_of_other_carrier(link, order) =>
        "{agreement(link, order)}, which is with another carrier"
      :order_agreed_twice(link, other_link, order) =>
        "{agreement(link, order)}, and so has link {json.quote(other_link)}"
      :past_the_calendar(link) => "link {json.quote(link)} can't end before the year 10000"
      :total_too_large => "the costs add up to more cents than fit in 64 bits"
    }
  }
}

fn days_to_ask_for(earliest: Date, waiver_needs: Date?) -> Text {
  addition = if waiver_needs is some(day) { "; its agreed waiver needs {day}" } else { "" }
  "the earliest last day is {earliest}{addition}"
}

fn agreement(link: Str, order: Str) -> Text {
  "link {json.quote(link)} has the agreed order {json.quote(order)}"
}

// Reads a request from JSON. It refuses unknown fields and repeated names, so that a slip can't
// drop a condition or a link unnoticed.
pub fn Request.from_json(source: [u8]) -> Request fails json.Error {
  request = json.decode_strict<Request>(source) catch e {
    fail json_errors.with_whole_path(e, source)
  }

  written = json.parse(source)
  check_decimal_places(written, "links", "monthly_charge")
  check_decimal_places(written, "orders", "value")
  request
}

// Money is read with any number of zeros after its cents, but 50.000 may mean fifty thousand.
fn check_decimal_places(written: json.Doc, list: Str, field: Str) fails json.Error {
  for entry in written.at(list).entries() {
    amount = entry.value.at(field)
    digits = amount.as_text() else amount.as_written()
    (_, some(places)) = digits.cut('.') else continue
    has_exponent = places.has('e') or places.has('E')
    if places.size > 2 and not has_exponent {
      mistake = amount.error("must have at most 2 digits after the point")
      fail json_errors.with_path(mistake, "{list}.{entry.name}.{field}")
    }
  }
}

// Fails with the first mistake that the types can't rule out.
pub fn Request.validate(self) fails Problem {
  claim succeeds == rules.is_sound(self)
  claim if fails problem { rules.has_problem(self, problem) }

  // Twins come first, since one may be the cause of another mistake.
  @validate_names()
  @validate_waivers()
  for name, order in @orders {
    if not @carriers.has(order.carrier) { fail Problem.unknown_order_carrier(name, order.carrier) }
  }

  for name, link in @links { @validate_link(name, link) }
  @validate_agreements()
}

fn Request.validate_names(self) fails Problem {
  claim succeeds == rules.names_look_different(self)
  claim if fails problem { rules.has_problem(self, problem) }

  refuse_twins(:carriers, @carriers.keys())
  refuse_twins(:links, @links.keys())
  refuse_twins(:orders, @orders.keys())
}

fn refuse_twins(listing: Listing, names: [Text]) fails Problem {
  claim succeeds == rules.has_no_twins(names)
  claim if fails problem {
    problem is :twin_names(listed, first, second)
      and listed == listing
      and names.has(first)
      and names.has(second)
      and rules.are_twins(first, second)
  }

  var by_appearance = Map<Text, Text>()
  for at, name in names {
    invariant every key, seen in by_appearance { names.has(seen) and rules.appearance(seen) == key }
    invariant every seen in names[..at] { by_appearance.get(rules.appearance(seen)) == seen }

    earlier = by_appearance.get_or_insert(unicode.nfd(unicode.trim(name)), name)
    if earlier != name { fail Problem.twin_names(listing, earlier, name) }
  }
}

fn Request.validate_waivers(self) fails Problem {
  claim succeeds == rules.waivers_are_offered(self)
  claim if fails problem { rules.has_problem(self, problem) }

  for name, carrier in @carriers {
    waiver = carrier.waiver else continue
    if waiver.valid_from is some(first) and waiver.valid_until is some(last) and last < first {
      fail Problem.empty_waiver_period(name)
    }
  }
}

fn Request.validate_link(self, name: Text, link: Link) fails Problem {
  proved require @links.get(name) == link

  claim succeeds == (rules.names_are_listed(self, link) and rules.notice_is_sound(self, link))
  claim if fails problem { rules.has_problem(self, problem) }

  if not @carriers.has(link.carrier) { fail Problem.unknown_link_carrier(name, link.carrier) }
  for order in link.replaced_by {
    if not @orders.has(order) { fail Problem.unknown_replacement(name, order) }
  }

  notice = link.notice else return
  if notice.given_on > @today { fail Problem.notice_after_today(name) }

  first_safe = exits.first_safe_end(self, link) else fail Problem.past_the_calendar(name)
  earliest = Date.from_day_number(first_safe)
  if notice.last_day >= earliest { return }

  is_disputed =
    @links.any((key, other) => key != name and other.agreed_waiver == link.agreed_waiver)
  waiver_needs = if is_disputed { none } else { waivers.needed_last_day(self, link, first_safe) }
  if time.days_between(notice.given_on, notice.last_day) < link.notice_days {
    fail Problem.notice_too_short(name, earliest, waiver_needs)
  }

  fail Problem.ends_while_needed(name, earliest, waiver_needs)
}

fn Request.validate_agreements(self) fails Problem {
  claim succeeds == rules.agreements_are_sound(self)
  claim if fails problem { rules.has_problem(self, problem) }

  var holders = Map<Text, Text>()
  for name, link in @links {
    invariant every held, holder in holders {
      not _rest.has(holder) and rules.is_agreed_for(self, holder, held)
    }

    invariant every seen, passed in @links {
      if not _rest.has(seen) and passed.agreed_waiver is some(held) {
        rules.can_be_agreed(self, passed, held) and holders.get(held) == seen
      }
    }

    agreed = link.agreed_waiver else continue
    order = @orders.get(agreed) else fail Problem.unknown_agreed_order(name, agreed)
    if order.spent { fail Problem.agreed_order_spent(name, agreed) }
    if order.carrier != link.carrier { fail Problem.agreed_order_of_other_carrier(name, agreed) }
    if holders.get(agreed) is some(holder) { fail Problem.order_agreed_twice(holder, name, agreed) }
    holders[agreed] = name
  }
}
