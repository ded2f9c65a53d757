// Decides whether an order can excuse a link's exit fee, and from which day.
part proofs/waivers

import time { Date, DayNumber }
import ./billing
import ./calendar { calendar_end }
import ./exits
import ./request { Link, Order, Request, Waiver }
import ./rules

// The names of the orders that are agreed for some link.
pub fn agreed_orders(request: Request) -> Set<Text> {
  claim every name: Text { result.has(name) == rules.is_agreed(request, name) }

  var agreed = Set<Text>()
  for _, link in request.links {
    if link.agreed_waiver is some(name) { agreed.add(name) }
  }

  agreed
}

// A link with an agreed waiver keeps to that order. Any other competes for the free ones, until it
// has ended.
pub fn may_take(request: Request, link: Link, order_name: Text, is_agreed: Bool) -> Bool {
  proved require is_agreed == rules.is_agreed(request, order_name)

  claim result == rules.may_take(request, link, order_name)

  if link.agreed_waiver is some(agreed) { return agreed == order_name }
  has_ended = link.notice is some(notice) and notice.last_day < request.today
  not is_agreed and not has_ended
}

// Returns the first day from `earliest` on which the link can end with its fee excused by the
// order. A link under notice can't wait past its last day.
pub fn first_excused_end(
  request: Request,
  link: Link,
  order: Order,
  earliest: DayNumber,
) -> DayNumber? {
  proved require request.carriers.has(link.carrier)

  claim if result is some(first) {
    earliest <= first
      and not rules.has_ended_before(link, first)
      and rules.excuses(request, link, order, first)
  }

  claim every day: DayNumber {
    if earliest <= day
        and not rules.has_ended_before(link, day)
        and rules.excuses(request, link, order, day) {
      result is some(first) and first <= day
    }
  }

  if order.spent or order.carrier != link.carrier { return none }
  waiver = try request.carriers[link.carrier].waiver
  live_on = order.live_on.day_number()

  var first: Int = max(earliest, exits.overlap_end(request, link, order)), last: Int = calendar_end
  if waiver.valid_from is some(opens) {
    if live_on < opens.day_number() { return none }
    first = max(first, opens.day_number())
  }

  if waiver.valid_until is some(closes) {
    if live_on > closes.day_number() { return none }
    last = closes.day_number()
  }

  if waiver.window_days is some(days) { last = min(last, live_on + days) }
  if link.notice is some(notice) { last = min(last, notice.last_day.day_number()) }
  if first > last { return none }
  first_covered_day(waiver, link, order, first, last)
}

// A commitment shrinks with each day's rent, so an order that's too small at first may be enough
// later. This finds that day by binary search.
fn first_covered_day(
  waiver: Waiver,
  link: Link,
  order: Order,
  first: DayNumber,
  last: DayNumber,
) -> DayNumber? {
  require first <= last

  claim if result is some(found) { first <= found <= last }
  claim every day in first..=last {
    rules.has_enough_value(waiver, link, order, day) == (result is some(found) and found <= day)
  }

  proof stays_covered(waiver, link, order)
  if covers(waiver, link, order, first) { return first }
  if not covers(waiver, link, order, last) { return none }

  var too_soon = first, covered = last
  while covered - too_soon > 1 {
    invariant first <= too_soon < covered <= last
    invariant not rules.has_enough_value(waiver, link, order, too_soon)
    invariant rules.has_enough_value(waiver, link, order, covered)

    middle = too_soon + (covered - too_soon) / 2
    if covers(waiver, link, order, middle) { covered = middle } else { too_soon = middle }
  }

  covered
}

fn covers(waiver: Waiver, link: Link, order: Order, last_day: DayNumber) -> Bool {
  claim result == rules.has_enough_value(waiver, link, order, last_day)

  remaining = exits.remaining_commitment(link, last_day)
  i128(order.value.units) * 100 >= i128(remaining.units) * waiver.min_value_percent
}
