// The library's entry point, which turns a request into a plan.
part proofs/planner

import time { DayNumber, epoch_day }
import ./billing
import ./date_ties
import ./exits
import ./matching { Gain }
import ./plan { Exit, Plan, Totals }
import ./problem { Problem }
import ./request { Link, Order, Request }
import ./rules {
  borrowed_count, cost_cents, ends_earliest, is_valid_exit, is_valid_plan, rent_to, total_cents,
  uses_no_waivers,
}
import ./validation
import ./waiver_day
import ./waivers

// Plans how to retire every link in the request, for the least rent and exit fees together, and
// then for the fewest waivers that borrow another route's order.
pub fn plan(request: Request) -> Plan fails Problem {
  // Every request with no mistake gets a plan, and any other is refused for one that it really has.
  claim never panics
  claim terminates
  claim succeeds == (rules.passes_validation(request) and rules.has_plan_that_fits(request))
  claim if fails problem { rules.has_problem(request, problem) }

  claim if succeeds { is_valid_plan(request, result.exits) }
  claim if succeeds { result.totals.adds_up(result.exits) }

  // Nothing that's already done is undone, and no order is promised twice.
  claim if succeeds { rules.keeps_what_is_recorded(request, result.exits) }

  // Every carrier gets its full notice, and only a notice that's been given is in the past.
  claim if succeeds { rules.gives_full_notice(request, result.exits) }

  // Nobody is told to give notice on a weekend to a carrier that doesn't take it then.
  claim if succeeds { rules.suits_each_carrier(request, result.exits) }

  // No link under notice loses its agreed waiver without being told the first day that would keep
  // it for less.
  claim if succeeds { rules.gives_waiver_days(request, result.exits) }

  // Double-running is a part of the rent, and never more than it.
  claim if succeeds {
    every exit in result.exits { exit.double_running <= exit.rent }
  }

  // Waivers never raise the cost, or the fees within it.
  claim if succeeds {
    result.saving == result.without_waivers.cost - result.totals.cost
      and result.saving >= 0
      and result.totals.exit_fees <= result.without_waivers.exit_fees
  }

  // A waiver is used only if it saves at least a cent.
  claim if succeeds { rules.every_waiver_saves(request, result.exits) }

  // No plan is cheaper, whatever its dates and its pairing.
  claim if succeeds {
    every other: [Exit] {
      if is_valid_plan(request, other) { result.totals.cost.units <= total_cents(other) }
    }
  }

  // No plan that costs the same has fewer borrowed waivers.
  claim if succeeds {
    every other: [Exit] {
      if is_valid_plan(request, other) and total_cents(other) == result.totals.cost.units {
        borrowed_count(request, result.exits) <= borrowed_count(request, other)
      }
    }
  }

  // Each link ends on the earliest day that gives its least cost.
  claim if succeeds { rules.ending_sooner_costs_more(request, result.exits) }

  // The saving is measured against a real plan with no waivers, and the cheapest of those. Its
  // links end as soon as they may, which decides how its cost is split between rent and fees.
  claim if succeeds {
    any other: [Exit] {
      is_valid_plan(request, other)
        and uses_no_waivers(other)
        and result.without_waivers.adds_up(other)
        and every at, link in request.links.values() { ends_earliest(request, link, other[at]) }
    }
  }

  claim if succeeds {
    every other: [Exit] {
      if is_valid_plan(request, other) and uses_no_waivers(other) {
        result.without_waivers.cost.units <= total_cents(other)
      }
    }
  }

  validation.validate(request)
  unexcused = unexcused_exits(request)
  own_columns = own_columns_table(request)
  gains = savings_table(request, unexcused)
  spec savings = gains
  pairing = matching.best_pairing_that_borrows_least(gains, request.orders.size, own_columns)
  var chosen = paired_exits(request, unexcused, pairing)
  spec paired = chosen
  date_ties.end_sooner(request, edit chosen)
  waiver_day.add_to(request, edit chosen)

  // The two `spec` lines above keep values for this proof. None of these lines runs.
  proof chosen_plan_is_best(request, unexcused, savings, own_columns, pairing, paired, chosen)
  proof amounts_add_up(request, unexcused)
  proof amounts_add_up(request, chosen)

  totals = Totals.of(chosen)
  without_waivers = Totals.of(unexcused)
  Plan { exits: chosen, totals, without_waivers, saving: without_waivers.cost - totals.cost }
}

// The cheapest plan with no waivers. Each link ends as soon as it may, since a day's rent is never
// less than the fee for that day.
fn unexcused_exits(request: Request) -> List<Exit> {
  proved require rules.is_consistent(request)

  claim if succeeds { is_baseline(request, result) }
  claim if fails problem {
    problem is :past_the_calendar(name)
      and request.links.get(name) is some(link)
      and not rules.can_ever_end(request, link)
  }

  var unexcused = List<Exit>()
  for link in request.links.entry_list() {
    last_day = exits.earliest_end(request, link.value) else fail Problem.past_the_calendar(link.key)
    unexcused.push(exits.exit_on(request, link.key, link.value, last_day, none))
  }

  unexcused
}

// Has a row for each link, and a column for each order. An order that a link may not take saves 0.
fn savings_table(request: Request, unexcused: [Exit]) -> List<List<Gain>> {
  require unexcused.size == request.links.size
  proved require rules.is_consistent(request)

  claim is_savings_table(request, unexcused, result)

  links = request.links.values()
  agreed = waivers.agreed_orders(request)
  orders = request.orders.entry_list().map(order => (order.key, order.value, agreed.has(order.key)))
  List.filled_by(links.size, at => {
    link = links[at]
    exit = unexcused[at]
    orders.map(((name, order, is_agreed)) => {
      if waivers.may_take(request, link, name, is_agreed) {
        saving(request, link, exit, order)
      } else {
        0
      }
    })
  })
}

// The cents that the order would save on the link, after any rent that's paid to wait for it. This
// is 0 if the order can't excuse the link, or isn't worth the wait.
fn saving(request: Request, link: Link, unexcused: Exit, order: Order) -> Gain {
  proved require rules.names_are_listed(request, link)

  claim is_best_saving(request, link, unexcused, order, result)

  proof exits.rent_rises_with_time(request, link)
  earliest = unexcused.last_day.day_number()
  last_day = waivers.first_excused_end(request, link, order, earliest) else return 0
  max((unexcused.cost() - exits.rent_through(request, link, last_day)).units, 0)
}

// Has the columns of each link's own orders.
fn own_columns_table(request: Request) -> List<Set<Int>> {
  proved require rules.is_consistent(request)

  claim is_own_columns_table(request, result)

  request.links.values().map(link => columns_of_replacements(request, link))
}

fn columns_of_replacements(request: Request, link: Link) -> Set<Int> {
  proved require rules.names_are_listed(request, link)

  claim are_own_columns(request, link, result)

  Set.of(link.replaced_by.map(name => {
    request.orders.position(name) else panic("every replacement is listed")
  }))
}

fn paired_exits(request: Request, unexcused: [Exit], pairing: [Int?]) -> List<Exit> {
  proved require rules.is_consistent(request)
  proved require is_baseline(request, unexcused)
  proved require matching.is_pairing(pairing, request.links.size, request.orders.size)
  proved require every at, link in request.links.entry_list() {
    if pairing[at] is some(column) {
      order = request.orders.entry_list()[column]
      rules.may_take(request, link.value, order.key)
        and can_excuse(request, link.value, unexcused[at], order.value)
    }
  }

  claim is_valid_plan(request, result)
  claim follows_pairing(request, unexcused, pairing, result)
  claim has_pairing(request, result, pairing)
  claim only_waivers_wait(unexcused, result)

  links = request.links.entry_list()
  orders = request.orders.entry_list()
  List.filled_by(links.size, at => {
    column = pairing[at] else return unexcused[at]
    excused_exit(request, links[at].value, unexcused[at], orders[column].key)
  })
}

fn excused_exit(request: Request, link: Link, unexcused: Exit, order_name: Text) -> Exit {
  proved require rules.names_are_listed(request, link)
  proved require is_valid_exit(request, link, unexcused), rules.may_take(request, link, order_name)
  proved require request.orders.get(order_name) is some(order)
    and can_excuse(request, link, unexcused, order)

  claim is_valid_exit(request, link, result)
  claim result.link == unexcused.link and result.excused_by == order_name
  claim makes_the_most_of(request, link, unexcused, request.orders[order_name], result)

  proof exits.rent_rises_with_time(request, link)
  earliest = unexcused.last_day.day_number()
  last_day = waivers.first_excused_end(request, link, request.orders[order_name], earliest)
    else panic("a link is only paired with an order that can excuse it")
  exits.exit_on(request, unexcused.link, link, last_day, order_name)
}
