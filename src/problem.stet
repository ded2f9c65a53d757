// The mistakes for which a request is refused, and the wording of each refusal.
import json
import time { Date }

pub type Listing = carriers | links | orders

// Why a request can't be planned.
pub type Problem =
  | twin_names(listing: Listing, name: Text, other_name: Text)
  | unknown_link_carrier(link: Text, carrier: Text)
  | unknown_order_carrier(order: Text, carrier: Text)
  | unknown_replacement(link: Text, order: Text)
  | empty_waiver_period(carrier: Text)
  | notice_after_today(link: Text)
  // In these two, `earliest` is the first last day that neither would refuse, and `waiver_needs` is
  // the waiver day that the link would have if its notice named that day.
  | notice_too_short(link: Text, earliest: Date, waiver_needs: Date?)
  | ends_while_needed(link: Text, earliest: Date, waiver_needs: Date?)
  | unknown_agreed_order(link: Text, order: Text)
  | agreed_order_spent(link: Text, order: Text)
  | agreed_order_of_other_carrier(link: Text, order: Text)
  | order_agreed_twice(link: Text, other_link: Text, order: Text)
  | past_the_calendar(link: Text)
  | total_too_large

pub Problem is Shown {
  fn text(self) -> Text {
    match self {
      :twin_names(listing, name, other_name) =>
        "the {listing.name} {json.quote(name)} and {json.quote(other_name)} look the same"
      :unknown_link_carrier(link, carrier) =>
        "link {json.quote(link)} has the carrier {json.quote(carrier)}, which isn't listed"
      :unknown_order_carrier(order, carrier) =>
        "order {json.quote(order)} has the carrier {json.quote(carrier)}, which isn't listed"
      :unknown_replacement(link, order) =>
        "link {json.quote(link)} is replaced by the order {json.quote(order)}, which isn't listed"
      :empty_waiver_period(carrier) =>
        "carrier {json.quote(carrier)} has a waiver whose valid_until is before its valid_from"
      :notice_after_today(link) =>
        "link {json.quote(link)} has a notice whose given_on is after today"
      :notice_too_short(link, earliest, waiver_day) =>
        "link {json.quote(link)} has a notice whose last_day is less than notice_days after its "
          + "given_on; {days_to_ask_for(earliest, waiver_day)}"
      :ends_while_needed(link, earliest, waiver_day) =>
        "link {json.quote(link)} has a notice whose last_day is before needed_until, or before "
          + "an overlap is complete; {days_to_ask_for(earliest, waiver_day)}"
      :unknown_agreed_order(link, order) => "{agreement(link, order)}, which isn't listed"
      :agreed_order_spent(link, order) => "{agreement(link, order)}, which is spent"
      :agreed_order_of_other_carrier(link, order) =>
        "{agreement(link, order)}, which is with another carrier"
      :order_agreed_twice(link, other_link, order) =>
        "{agreement(link, order)}, and so has link {json.quote(other_link)}"
      :past_the_calendar(link) => "link {json.quote(link)} can't end before the year 10000"
      :total_too_large => "the costs add up to more cents than fit in 64 bits"
    }
  }
}

fn days_to_ask_for(earliest: Date, waiver_day: Date?) -> Text {
  addition = if waiver_day is some(day) { "; its agreed waiver needs {day}" } else { "" }
  "the earliest last day is {earliest}{addition}"
}

fn agreement(link: Str, order: Str) -> Text {
  "link {json.quote(link)} has the agreed order {json.quote(order)}"
}
