// What the library returns: notice dates, double-running costs and the remaining penalties.
import json { Json }
import time { Date }
import ./billing { Charge, Money }
import ./problem { Problem }

// How one link is retired.
pub data Exit {
  link: Text,
  // The day on which to give notice for the last day. It may be more than `notice_days` before it.
  notice_on: Date,
  // The request says that this notice has been given, so there's no need to give it again.
  notice_given: Bool = false,
  // The last day on which the link is in service and is paid for.
  last_day: Date,
  // The order that takes over its remaining commitment, if its fee is waived.
  excused_by: Text?,
  // The order that the request says is agreed for it, whether or not that's used.
  agreed_waiver: Text? = none,
  // Its waiver day. If the link is under notice and its agreed order goes unused, this is the first
  // later last day on which that order would excuse it. There's none if that would cost no less, or
  // it has ended.
  waiver_needs_last_day: Date? = none,
  // The rent from the day after the request's `today`, through the last day.
  rent: Charge,
  // The part of that rent that's paid while a replacement is live too.
  double_running: Charge,
  // The penalty that remains to be paid.
  exit_fee: Charge,
}

pub Exit is Json { omits_defaults = true }

// What is still to be paid for the link. This is what the plan minimizes.
pub fn Exit.cost(self) -> Money { @rent + @exit_fee }

pub data Totals { rent: Money, double_running: Money, exit_fees: Money, cost: Money }

pub fn Totals.of(exits: [Exit]) -> Totals fails Problem {
  claim if succeeds { result.adds_up(exits) }
  claim if every exit in exits { exit.double_running <= exit.rent } {
    succeeds == (exits.sum(exit => exit.rent.units + exit.exit_fee.units) <= Int.max_value())
  }

  claim if fails { fails :total_too_large }

  var rent: Money = 0, double_running: Money = 0, exit_fees: Money = 0
  for exit in exits {
    rent = add(rent, exit.rent)
    double_running = add(double_running, exit.double_running)
    exit_fees = add(exit_fees, exit.exit_fee)
  }

  Totals { rent, double_running, exit_fees, cost: add(rent, exit_fees) }
}

fn add(a: Money, b: Money) -> Money { a.checked_add(b) else fail Problem.total_too_large }

pub spec fn Totals.adds_up(self, exits: [Exit]) -> Bool {
  @rent.units == exits.sum(exit => exit.rent.units)
    and @double_running.units == exits.sum(exit => exit.double_running.units)
    and @exit_fees.units == exits.sum(exit => exit.exit_fee.units)
    and @cost.units == @rent.units + @exit_fees.units
}

pub data Plan {
  // One for each link, in the request's order.
  exits: List<Exit>,
  totals: Totals,
  // The totals of the cheapest plan that uses no waivers.
  without_waivers: Totals,
  saving: Money,
}

pub Plan is Json

pub fn Plan.to_json(self) -> Text { json.pretty(json.encode(self)) + "\n" }
