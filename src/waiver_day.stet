// Works out a link's waiver day. If a link is under notice and its agreed order goes unused, that's
// the first later last day on which the order would excuse it, and it would cost less.
//
// It's only advice, so it's added once the plan has been chosen. Callers see it as an Exit's
// `waiver_needs_last_day`, and as a Problem's `waiver_needs`.
import time { Date, DayNumber }
import ./exits
import ./plan { Exit }
import ./request { Link, Request }
import ./rules
import ./waivers

// Returns the link's waiver day, if it has one while its notice names `last_day`. A link that has
// ended has none.
pub fn of_link(request: Request, link: Link, last_day: DayNumber) -> Date? {
  proved require request.carriers.has(link.carrier)

  claim rules.is_waiver_day(request, link, last_day, result)

  if link.notice is none or last_day < request.today.day_number() { return none }
  proof exits.rent_rises_with_time(request, link)
  order = try request.orders.get(try link.agreed_waiver)

  // Its notice would stop the search at `last_day`, and the question is where to move that day to.
  free_to_wait = Link { ..link, notice: none }
  first = try waivers.first_excused_end(request, free_to_wait, order, last_day)
  cost_with_fee = exits.rent_through(request, link, last_day) + exits.fee(link, last_day)
  if first == last_day or exits.rent_through(request, link, first) >= cost_with_fee { return none }
  Date.from_day_number(first)
}

// Gives each exit its link's waiver day.
pub fn add_to(request: Request, edit chosen: List<Exit>) {
  proved require rules.links_are_consistent(request), chosen.size == request.links.size

  claim differ_only_in_waiver_days(chosen, old chosen)
  claim rules.gives_waiver_days(request, chosen)

  for at, edit exit in chosen {
    link = request.links.value_at(at)
    exit.waiver_needs_last_day = of_link(request, link, exit.last_day.day_number())
  }
}

pub spec fn differ_only_in_waiver_days(after: [Exit], before: [Exit]) -> Bool {
  after.size == before.size and every at, exit in after {
    exit == Exit { ..before[at], waiver_needs_last_day: exit.waiver_needs_last_day }
  }
}
