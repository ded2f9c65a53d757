// What planners supply: contracts, waiver conditions, new orders and the overlap.
import json { Json }
import time { Date }
import ./billing { Money, MonthlyCharge, Percent }
import ./problem { Problem }
import ./request_json
import ./rules
import ./validation

// No period can be longer than the calendar, which has the years 0 to 9999.
pub type Days = Int where 0 <= it <= 3_652_425
pub type OrderValue = Money where it >= 0

// This may be over 100, for a carrier that wants more new business than it gives up.
pub type ValuePercent = Int where it >= 0

// The conditions on which a carrier waives an exit fee. Every bound is inclusive.
pub data Waiver {
  // The least that the order may be worth, as a share of the link's remaining commitment.
  min_value_percent: ValuePercent,
  // The link has to end within this many days after the order goes live.
  window_days: Days? = none,
  // The order has to go live, and the link has to end, in this period.
  valid_from: Date? = none,
  valid_until: Date? = none,
}

pub data Carrier {
  waiver: Waiver? = none,
  // It takes notice only from Monday to Friday. Public holidays aren't covered.
  weekdays_only: Bool = false,
}

// Notice that the carrier has already had. Its dates may be more than `notice_days` apart.
pub data Notice { given_on: Date, last_day: Date }

// The contract for a link that is to be retired.
pub data Link {
  carrier: Text,
  monthly_charge: MonthlyCharge,
  // The last day that is committed.
  term_end: Date,
  notice_days: Days,
  // The orders that take over its traffic. This has no default, because a link whose replacement
  // was left out by mistake would be cut off while it's still in use.
  replaced_by: List<Text>,
  // The fee for leaving early, as a share of the remaining commitment.
  exit_fee_percent: Percent = 100,
  // This takes the place of the request's overlap.
  overlap_days: Days? = none,
  // The link stays in service at least to the end of this day.
  needed_until: Date? = none,
  // The plan keeps both of its dates, even if another day would be cheaper.
  notice: Notice? = none,
  // The link takes no order but this one, and no other link takes it, even if it goes unused.
  agreed_waiver: Text? = none,
}

// An order for a new link. Its value is all that it commits to the carrier.
pub data Order {
  carrier: Text,
  value: OrderValue,
  live_on: Date,
  // It was used on a link that's no longer listed, so it excuses nothing.
  spent: Bool = false,
}

// Carriers, links and orders are each listed by name.
pub data Request {
  // The first day on which notice can be given. Rent is counted from the day after.
  today: Date,
  // For how many days an old link and its replacement both have to be in service.
  overlap_days: Days,
  carriers: Map<Text, Carrier>,
  links: Map<Text, Link>,
  orders: Map<Text, Order>,
}

pub Request is Json

// Callers of the library use the next two as methods, and only this module can declare those.
// That's the only reason why it imports request_json, rules and validation, which import it back.

// Reads a request from JSON. It refuses unknown fields and repeated names, so that a slip can't
// drop a condition or a link unnoticed.
pub fn Request.from_json(source: [u8]) -> Request fails json.Error { request_json.read(source) }

// Fails with the first mistake that the types can't rule out.
pub fn Request.validate(self) fails Problem {
  claim succeeds == rules.passes_validation(self)
  claim if fails problem { rules.has_problem(self, problem) }

  validation.validate(self)
}
