// The library's entry point, which turns a request into a plan.
import ./exits
import ./matching { Gain }
import ./plan { Exit, Plan, Totals }
import ./request { Link, Order, Problem, Request }
import ./rules
import ./waivers

// Plans how to retire every link in the request, for the least rent and exit fees together.
pub fn plan(request: Request) -> Plan fails Problem {
  claim if succeeds { rules.is_valid_plan(request, result.exits) }
  claim if succeeds { result.totals.adds_up(result.exits) }

  request.validate()
  unexcused = unexcused_exits(request)
  pairing = matching.best_pairing(savings_table(request, unexcused), request.orders.size)
  chosen = paired_exits(request, unexcused, pairing)

  totals = Totals.of(chosen)
  without_waivers = Totals.of(unexcused)
  Plan { exits: chosen, totals, without_waivers, saving: without_waivers.cost - totals.cost }
}

// The cheapest plan with no waivers. Each link ends as soon as it may, since a day's rent is never
// less than the fee for that day.
fn unexcused_exits(request: Request) -> List<Exit> {
  claim if succeeds { rules.retires_every_link(request, result) }
  claim if succeeds {
    every exit in result { exit.excused_by is none }
  }

  var unexcused = List<Exit>()
  for link in request.links.entry_list() {
    last_day = exits.earliest_end(request, link.value) else fail Problem.past_the_calendar(link.key)
    unexcused.push(exits.exit_on(request, link.key, link.value, last_day, none))
  }

  unexcused
}

// Has a row for each link, and a column for each order.
fn savings_table(request: Request, unexcused: [Exit]) -> List<List<Gain>> {
  links = request.links.values()
  orders = request.orders.values()
  List.filled_by(
    links.size,
    at => orders.map(order => saving(request, links[at], unexcused[at], order)),
  )
}

// The cents that the order would save on the link, after any rent that's paid to wait for it. This
// is 0 if the order can't excuse the link, or isn't worth the wait.
fn saving(request: Request, link: Link, unexcused: Exit, order: Order) -> Gain {
  earliest = unexcused.last_day.day_number()
  last_day = waivers.first_excused_end(request, link, order, earliest) else return 0
  max((unexcused.cost() - exits.rent_through(request, link, last_day)).units, 0)
}

fn paired_exits(request: Request, unexcused: [Exit], pairing: [Int?]) -> List<Exit> {
  proved require rules.retires_every_link(request, unexcused)
  proved require every exit in unexcused { exit.excused_by is none }
  proved require matching.is_pairing(pairing, request.links.size, request.orders.size)

  claim rules.is_valid_plan(request, result)

  links = request.links.entry_list()
  orders = request.orders.entry_list()
  List.filled_by(links.size, at => {
    column = pairing[at] else return unexcused[at]
    excused_exit(request, links[at].value, unexcused[at], orders[column].key)
  })
}

fn excused_exit(request: Request, link: Link, unexcused: Exit, order_name: Text) -> Exit {
  proved require rules.is_valid_exit(request, link, unexcused)

  claim rules.is_valid_exit(request, link, result)
  claim result.link == unexcused.link and result.excused_by == order_name

  earliest = unexcused.last_day.day_number()
  last_day = waivers.first_excused_end(request, link, request.orders[order_name], earliest)
    else panic("a link is only paired with an order that can excuse it")
  exits.exit_on(request, unexcused.link, link, last_day, order_name)
}
