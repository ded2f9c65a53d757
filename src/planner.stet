// The library's entry point, which turns a request into a plan.
import ./exits
import ./plan { Exit, Plan, Totals }
import ./request { Link, Problem, Request }
import ./rules

// The cheapest way to end a link with no waiver. That's to end it as soon as it may, since a day's
// rent is never less than the fee for that day.
fn unexcused_exit(request: Request, name: Str, link: Link) -> Exit {
  claim if succeeds {
    result.link == name and rules.is_valid_exit(request, link, result)
  }

  last_day = exits.earliest_end(request, link) else fail Problem.past_the_calendar(name)
  exits.exit_on(request, name, link, last_day)
}

// Plans how to retire every link in the request.
pub fn plan(request: Request) -> Plan fails Problem {
  request.validate()
  unexcused = request.links.map((name, link) => unexcused_exit(request, name, link))
  totals = Totals.of(unexcused)
  Plan { exits: unexcused, totals, without_waivers: totals, saving: 0 }
}
