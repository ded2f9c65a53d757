// Compares the planner with a slow model, which adds up rent a day at a time, and tries every last
// day with every pairing. It calls nothing of the library's.
import random { Rng }
import time { Date }
import ./billing { Money }
import ./plan { Exit, Plan }
import ./planner
import ./request { Carrier, Link, Notice, Order, Request, Waiver }
import ./samples { date }

// The model's days include a new year and a leap day. Every link can end within them.
const days: List<Date> = date("2027-12-20").through(date("2028-03-31"))

fn cents_for_day(link: Link, day: Date) -> Int {
  length = time.days_in_month(day.year, day.month)
  link.monthly_charge.units * day.day / length - link.monthly_charge.units * (day.day - 1) / length
}

fn rent_where(link: Link, is_counted: fn(Date) -> Bool) -> Money {
  Money.units(days.filter(is_counted).sum(day => cents_for_day(link, day)))
}

fn is_waived(request: Request, link: Link, order: Order, last_day: Date, remaining: Money) -> Bool {
  waiver = request.carriers[link.carrier].waiver else return false
  order.carrier == link.carrier
    and not order.spent
    and order.value * 100 >= remaining * waiver.min_value_percent
    and time.days_between(order.live_on, last_day) <= (waiver.window_days else days.size)
    and [order.live_on, last_day].all(
      day => (waiver.valid_from else day) <= day <= (waiver.valid_until else day)
    )
}

// The model's first day is a Monday.
const weekends: List<Date> = days.filter(day => time.days_between(days[0], day) % 7 >= 5)

// Returns none if the link can't end in this way.
fn model_exit(request: Request, name: Str, last_day: Date, excused_by: Text?) -> Exit? {
  link = request.links[name]
  var notice_on = try last_day.plus_days(-link.notice_days)
  if link.notice is some(notice) {
    if last_day != notice.last_day or notice_on < notice.given_on { return none }
    notice_on = notice.given_on
  } else {
    while request.carriers[link.carrier].weekdays_only and weekends.has(notice_on) {
      notice_on = try notice_on.plus_days(-1)
    }

    if notice_on < request.today { return none }
  }

  if last_day < (link.needed_until else last_day) { return none }

  replacements = request.orders.filter_map(
    (key, order) => if link.replaced_by.has(key) or excused_by == key { order } else { none }
  )
  overlap = link.overlap_days else request.overlap_days
  for order in replacements {
    has_gap = days.any(day => last_day < day < order.live_on)
    if has_gap or days.count(day => order.live_on <= day <= last_day) < overlap { return none }
  }

  remaining = rent_where(link, day => last_day < day <= link.term_end)
  var exit_fee = (remaining * link.exit_fee_percent).div(100, :half_up)
  if excused_by is some(order) {
    if last_day < request.today and link.agreed_waiver is none { return none }
    if link.agreed_waiver is some(agreed) and agreed != order { return none }
    if request.links.any((key, rival) => key != name and rival.agreed_waiver == order) {
      return none
    }

    if not is_waived(request, link, request.orders[order], last_day, remaining) { return none }
    exit_fee = 0
  }

  rent = rent_where(link, day => request.today < day <= last_day)
  double_running = rent_where(
    link,
    day => request.today < day <= last_day and replacements.any(order => order.live_on <= day),
  )
  Exit {
    link: name,
    notice_on,
    notice_given: link.notice is not none,
    last_day,
    excused_by,
    agreed_waiver: link.agreed_waiver,
    rent,
    double_running,
    exit_fee,
  }
}

fn with_last_day(take request: Request, name: Str, last_day: Date) -> Request {
  if edit request.links[name].notice is some(notice) { notice.last_day = last_day }
  request
}

fn model_waiver_day(request: Request, exit: Exit) -> Date? {
  if not exit.notice_given or exit.excused_by is not none or exit.last_day < request.today {
    return none
  }

  agreed = try exit.agreed_waiver
  for day in days.filter(later => later > exit.last_day) {
    moved = with_last_day(request, exit.link, day)
    excused = model_exit(moved, exit.link, day, agreed) else continue
    return if excused.rent < exit.rent + exit.exit_fee { day } else { none }
  }

  none
}

// The cheapest exit for each choice of an order, or of none. A tie goes to the earliest day.
fn choices_for(request: Request, name: Str) -> List<Exit> {
  var excuses: List<Text?> = [none]
  for order, _ in request.orders { excuses.push(order) }
  excuses.filter_map(excuse => {
    cheapest = try days
      .filter_map(day => model_exit(request, name, day, excuse))
      .min_by(exit => exit.rent + exit.exit_fee)
    Exit { ..cheapest, waiver_needs_last_day: model_waiver_day(request, cheapest) }
  })
}

fn borrows(request: Request, exit: Exit) -> Bool {
  exit.excused_by is some(order) and not request.links[exit.link].replaced_by.has(order)
}

// The least cost, and the fewest borrowed waivers of any plan with that cost.
fn best_outcome(request: Request, choices: [List<Exit>], free_orders: [Text]) -> (Money, Int) {
  first = choices.first() else return (0, 0)
  outcomes = first
    .filter(exit => exit.excused_by is none or free_orders.any(order => exit.excused_by == order))
    .map(exit => {
      still_free = free_orders.filter(order => exit.excused_by != order)
      (cost, borrowed) = best_outcome(request, choices[1..], still_free)
      (exit.rent + exit.exit_fee + cost, Int(borrows(request, exit)) + borrowed)
    })

  outcomes.min() else panic("a link can always pay its fee")
}

// The link could have had `other` for no more, and would have ended sooner or needed no waiver.
fn is_preferred(other: Exit, exit: Exit, chosen: [Exit]) -> Bool {
  if other.rent + other.exit_fee > exit.rent + exit.exit_fee { return false }
  if other.excused_by is none { return other != exit }
  other.last_day < exit.last_day and not chosen.any(rival => rival.excused_by == other.excused_by)
}

fn sometimes<T>(edit rng: Rng, take value: T) -> T? {
  if rng.below(3) == 0 { value } else { none }
}

fn random_waiver(edit rng: Rng) -> Waiver {
  (window, opens, closes) = (rng.below(50), days[rng.below(30)], days[30 + rng.below(60)])
  Waiver {
    min_value_percent: 50 * rng.below(4),
    window_days: sometimes(edit rng, window),
    valid_from: sometimes(edit rng, opens),
    valid_until: sometimes(edit rng, closes),
  }
}

// Most links and orders have the same carrier, so that they compete.
fn random_carrier(edit rng: Rng) -> Text { ["A", "A", "A", "A", "B", "C"][rng.below(6)] }

fn random_link(edit rng: Rng, orders: [Text], scale: Int) -> Link {
  (overlap, needed) = (rng.below(20), days[rng.below(70)])
  Link {
    carrier: random_carrier(edit rng),
    monthly_charge: Money.units(rng.below(scale)),
    term_end: days[rng.below(days.size)],
    notice_days: rng.below(20),
    replaced_by: orders.filter(_ => rng.below(4) == 0),
    exit_fee_percent: 100 - 20 * rng.below(6),
    overlap_days: sometimes(edit rng, overlap),
    needed_until: sometimes(edit rng, needed),
  }
}

fn random_request(edit rng: Rng, scale: Int) -> Request {
  var carriers = Map<Text, Carrier>(), orders = Map<Text, Order>(), links = Map<Text, Link>()
  for name in ["A", "B"] { carriers[name] = Carrier { waiver: random_waiver(edit rng) } }
  carriers["C"] = Carrier {}
  for number in 0..rng.below(6) {
    orders["N{number}"] = Order {
      carrier: random_carrier(edit rng),
      value: Money.units(rng.below(2 * scale)),
      live_on: days[rng.below(50)],
    }
  }

  for number in 0..rng.below(7) {
    links["L{number}"] = random_link(edit rng, orders.keys(), scale)
  }

  Request { today: days[rng.below(10)], overlap_days: rng.below(10), carriers, links, orders }
}

// The links differ in little but their routes, and the orders go live in two waves. So many plans
// cost the same.
fn request_with_ties(edit rng: Rng, scale: Int) -> Request {
  var request = random_request(edit rng, scale)
  for _, edit order in request.orders {
    order = Order {
      carrier: "A",
      value: Money.units(scale * (1 + rng.below(3))),
      live_on: days[15 + 10 * rng.below(2)],
    }
  }

  for _, edit link in request.links {
    link = Link {
      carrier: "A",
      monthly_charge: Money.units(scale / (1 + rng.below(2))),
      term_end: days[days.size - 1],
      notice_days: 0,
      replaced_by: link.replaced_by,
    }
  }

  request
}

// Some of the migration is already done.
fn request_under_way(edit rng: Rng, scale: Int) -> Request {
  var request = if rng.below(2) == 0 {
    random_request(edit rng, scale)
  } else {
    request_with_ties(edit rng, scale)
  }

  for _, edit order in request.orders { order.spent = rng.below(6) == 0 }

  var free = request.orders.keys().filter(name => not request.orders[name].spent)
  rng.shuffle(edit free)
  for _, edit link in request.links {
    if rng.below(3) == 0
        and free.pop() is some(name)
        and request.orders[name].carrier == link.carrier {
      link.agreed_waiver = name
    }
  }

  // A notice may be for any day that was open to the link, and be longer than it had to be.
  today = days[10 + rng.below(70)]
  for name in request.links.keys() {
    possible = days
      .filter_map(day => model_exit(request, name, day, none))
      .filter(exit => exit.notice_on <= today)
    if rng.below(2) == 0 and rng.choice(possible) is some(exit) {
      given_on = [request.today, exit.notice_on][rng.below(2)]
      request.links[name].notice = Notice { given_on, last_day: exit.last_day }
    }
  }

  request.today = today
  request
}

fn plan_as_modeled(request: Request) -> Plan {
  chosen = planner.plan(request)
  choices = request.links.keys().map(name => choices_for(request, name))

  expect chosen.exits.size == choices.size
  for at, exit in chosen.exits {
    expect choices[at].has(exit)
    expect not choices[at].any(other => is_preferred(other, exit, chosen.exits))
  }

  borrowed = chosen.exits.count(exit => borrows(request, exit))
  expect (chosen.totals.cost, borrowed) == best_outcome(request, choices, request.orders.keys())
  expect chosen.without_waivers.cost == best_outcome(request, choices, []).0
  expect chosen.totals.exit_fees <= chosen.without_waivers.exit_fees
  chosen
}

test "the plan is the model's cheapest, and has the model's dates and amounts" {
  // With charges of a few cents, rounding and ties decide the plan.
  scale = each(10, 50, 1_000_000)
  var rng = random.new(scale), plans_that_save = 0
  for _ in 0..200 {
    if plan_as_modeled(random_request(edit rng, scale)).saving > 0 { plans_that_save += 1 }
  }

  // The requests would show little if waivers seldom applied.
  expect plans_that_save >= 50
}

test "where many plans cost the same, the plan borrows as few waivers as the model's" {
  scale = each(2, 10, 1_000_000)
  var rng = random.new(scale), mixed_plans = 0
  for _ in 0..150 {
    request = request_with_ties(edit rng, scale)
    waived = plan_as_modeled(request).exits.filter(exit => exit.excused_by is not none)
    if 0 < waived.count(exit => borrows(request, exit)) < waived.size { mixed_plans += 1 }
  }

  // The requests would show little if plans seldom had both own and borrowed waivers.
  expect mixed_plans >= 20
}

test "part-way through a migration, the plan is still the model's" {
  scale = each(2, 10, 1_000_000)
  var rng = random.new(scale), plans_that_save = 0
  var kinds_of_exit = Set<(Bool, Bool, Bool, Bool)>()
  for _ in 0..400 {
    request = request_under_way(edit rng, scale)
    chosen = plan_as_modeled(request)
    if chosen.saving > 0 { plans_that_save += 1 }
    for exit in chosen.exits {
      has_ended = exit.last_day < request.today
      kinds_of_exit.add(
        (exit.notice_given, has_ended, exit.agreed_waiver is none, exit.excused_by is none)
      )
    }
  }

  // A link has no notice, is under notice or has ended. Each came up with and without an agreement,
  // both excused and paying, except that a link that has ended takes no new waiver.
  expect plans_that_save >= 80 and kinds_of_exit.size == 11
}

fn mark_some_carriers(edit rng: Rng, edit request: Request) {
  for _, edit carrier in request.carriers { carrier.weekdays_only = rng.below(3) > 0 }
}

test "where carriers take notice only on weekdays, the plan is still the model's" {
  scale = each(2, 10, 1_000_000)
  var rng = random.new(scale), moved_to_friday = 0, moved_to_monday = 0
  for _ in 0..300 {
    var request = if rng.below(2) == 0 {
      random_request(edit rng, scale)
    } else {
      request_under_way(edit rng, scale)
    }

    unmarked = planner.plan(request)
    mark_some_carriers(edit rng, edit request)
    for at, exit in plan_as_modeled(request).exits {
      before = unmarked.exits[at]
      if weekends.has(request.today) {
        if exit.notice_on > before.notice_on { moved_to_monday += 1 }
      } else {
        // On a weekday, the marks change nothing but notice dates.
        expect exit == Exit { ..before, notice_on: exit.notice_on }
        if exit.notice_on < before.notice_on { moved_to_friday += 1 }
      }
    }
  }

  // The requests would show little if notices seldom fell on a weekend.
  expect moved_to_friday >= 20 and moved_to_monday >= 20
}

// The request of a planner who has followed the plan up to `today`.
fn after_following(take request: Request, chosen: Plan, today: Date) -> Request {
  request.today = today
  for exit in chosen.exits.filter(exit => exit.notice_on <= today) {
    edit link = request.links[exit.link]
    link.notice = Notice { given_on: exit.notice_on, last_day: exit.last_day }
    link.agreed_waiver = exit.excused_by else link.agreed_waiver
  }

  request
}

test "each time that a plan is followed and made again, its cost falls by the rent between" {
  scale = each(2, 10, 1_000_000)
  has_marks = each(false, true)
  var rng = random.new(scale)
  for _ in 0..100 {
    var request = if rng.below(2) == 0 {
      request_with_ties(edit rng, scale)
    } else {
      request_under_way(edit rng, scale)
    }

    if has_marks { mark_some_carriers(edit rng, edit request) }
    var chosen = planner.plan(request)
    while request.today.plus_days(rng.below(20)) is some(today) and days.has(today) {
      paid = chosen.exits.sum(exit => {
        rent_where(
          request.links[exit.link],
          day => request.today < day <= min(today, exit.last_day),
        )
      })

      request = after_following(request, chosen, today)
      again = planner.plan(request)
      expect again.totals.cost == chosen.totals.cost - paid
      chosen = again
    }
  }
}

// Moves each refused notice to its earliest last day, and returns what its waiver was said to need.
fn mend_notices(edit request: Request) -> Map<Text, Date?> {
  var said = Map<Text, Date?>()
  loop {
    _ = planner.plan(request) catch problem {
      match problem {
        :notice_too_short(name, earliest, waiver_day)
            | :ends_while_needed(name, earliest, waiver_day) => {
          said[name] = waiver_day
          request = with_last_day(request, name, earliest)
          continue
        }
        else => fail problem
      }
    }

    return said
  }
}

test "after deliveries slip, a link is told the first later day that keeps its waiver for less" {
  scale = each(10, 50, 1_000_000)
  var rng = random.new(scale), in_plans = 0, in_refusals = 0
  for _ in 0..500 {
    var request = if rng.below(2) == 0 {
      random_request(edit rng, scale)
    } else {
      request_with_ties(edit rng, scale)
    }

    // Every notice is given on the first day, so that most links haven't ended when orders slip.
    for exit in planner.plan(request).exits {
      request.links[exit.link].notice = Notice { given_on: request.today, last_day: exit.last_day }
      request.links[exit.link].agreed_waiver = exit.excused_by
    }

    request.today = days[10 + rng.below(30)]
    for _, edit order in request.orders {
      order.live_on = order.live_on.plus_days(rng.below(20)) else panic("it's in the calendar")
    }

    said = mend_notices(edit request)
    for at, exit in plan_as_modeled(request).exits {
      if said.get(exit.link) is some(waiver_day) { expect waiver_day == exit.waiver_needs_last_day }
      day = exit.waiver_needs_last_day else continue
      moved = planner.plan(with_last_day(request, exit.link, day)).exits[at]
      expect moved.excused_by == exit.agreed_waiver and moved.cost() < exit.cost()
      if said.has(exit.link) { in_refusals += 1 } else { in_plans += 1 }
    }
  }

  // The requests would show little if slips seldom lost a waiver.
  expect in_plans >= 10 and in_refusals >= 10
}
