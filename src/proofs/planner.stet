// Why no plan is cheaper than the planner's. Every plan is measured against the baseline, which has
// no waivers. Any plan saves at most the gain of its pairing in the table of savings. The planner's
// saves all of its pairing's gain, and that gain is the greatest.
//
// So a plan that costs the same has a pairing with the same gain, which has no fewer borrowers.
part of planner

// The whole argument. Its parameters are the values that `plan` works out, and it requires what is
// claimed of each.
proof fn chosen_plan_is_best(
  request: Request,
  unexcused: [Exit],
  savings: [List<Gain>],
  own_columns: [Set<Int>],
  pairing: [Int?],
  paired: [Exit],
  chosen: [Exit],
) {
  require rules.agreements_can_be_kept(request), is_baseline(request, unexcused)
  require is_savings_table(request, unexcused, savings), is_own_columns_table(request, own_columns)
  require is_best_pairing(savings, own_columns, request.orders.size, pairing)
  require is_valid_plan(request, paired), has_pairing(request, paired, pairing)
  require follows_pairing(request, unexcused, pairing, paired), only_waivers_wait(unexcused, paired)
  require is_valid_plan(request, chosen), date_ties.are_no_worse(chosen, paired)
  require every at, link in request.links.values() {
    date_ties.wins_its_ties(request, link, chosen[at], chosen)
  }

  claim rules.keeps_what_is_recorded(request, chosen)
  claim rules.gives_full_notice(request, chosen) and rules.suits_each_carrier(request, chosen)
  claim rules.every_waiver_saves(request, chosen)
  claim rules.ending_sooner_costs_more(request, chosen)
  claim total_cents(chosen) <= total_cents(unexcused)
  claim chosen.sum(exit => exit.exit_fee.units) <= unexcused.sum(exit => exit.exit_fee.units)
  claim is_cheapest(request, chosen)
  claim every other: [Exit] {
    if is_valid_plan(request, other) and total_cents(other) == total_cents(chosen) {
      borrowed_count(request, chosen) <= borrowed_count(request, other)
    }
  } by {
    plan_saves_at_most_its_gain(request, unexcused, savings, other)
    borrowers_are_borrowed_waivers(request, own_columns, pairing_of(request, other), other)
  }

  claim every other: [Exit] {
    if is_valid_plan(request, other) and uses_no_waivers(other) {
      total_cents(unexcused) <= total_cents(other)
    }
  } by {
    baseline_is_cheapest(request, unexcused, other)
  }

  pairing_delivers_its_gain(request, unexcused, savings, pairing, paired)
  totals_are_no_worse(chosen, paired)
  waivers_beat_every_fee(request, unexcused, chosen)
  prove every other: [Exit] {
    if is_valid_plan(request, other) { total_cents(chosen) <= total_cents(other) }
  } by {
    plan_saves_at_most_its_gain(request, unexcused, savings, other)
  }

  plan_saves_at_most_its_gain(request, unexcused, savings, chosen)
  ending_sooner_borrows_no_more(request, unexcused, pairing, paired, chosen)
  borrowers_are_borrowed_waivers(request, own_columns, pairing, paired)
  valid_plan_keeps_the_record(request, chosen)
  no_sooner_day_is_as_cheap(request, unexcused, chosen)
}

spec fn is_cheapest(request: Request, chosen: [Exit]) -> Bool {
  every other: [Exit] {
    if is_valid_plan(request, other) { total_cents(chosen) <= total_cents(other) }
  }
}

// Each of its pairs saves something, no pairing saves more, and none that saves as much borrows
// less.
spec fn is_best_pairing(
  savings: [List<Gain>],
  own_columns: [Set<Int>],
  column_count: Int,
  pairing: [Int?],
) -> Bool {
  gain = matching.total_gain(savings, pairing)
  matching.is_pairing(pairing, savings.size, column_count)
    and (every row, choice in pairing {
      if choice is some(column) { savings[row][column] > 0 }
    })
    and (every other: [Int?] {
      if matching.is_pairing(other, savings.size, column_count) {
        matching.total_gain(savings, other) <= gain
      }
    })
    and every other: [Int?] {
      if matching.is_pairing(other, savings.size, column_count)
          and matching.total_gain(savings, other) == gain {
        matching.borrower_count(own_columns, pairing) <= matching.borrower_count(own_columns, other)
      }
    }
}

spec fn is_baseline(request: Request, unexcused: [Exit]) -> Bool {
  rules.retires_every_link(request, unexcused)
    and uses_no_waivers(unexcused)
    and every at, link in request.links.entry_list() {
      ends_earliest(request, link.value, unexcused[at])
    }
}

spec fn can_wait_for(
  request: Request,
  link: Link,
  unexcused: Exit,
  order: Order,
  day: Int,
) -> Bool {
  epoch_day(unexcused.last_day) <= day
    and not rules.has_ended_before(link, day)
    and rules.excuses(request, link, order, day)
}

spec fn can_excuse(request: Request, link: Link, unexcused: Exit, order: Order) -> Bool {
  any day: DayNumber { can_wait_for(request, link, unexcused, order, day) }
}

// No day saves more than `gain` with this order, and some day saves that much, unless it's 0.
spec fn is_best_saving(
  request: Request,
  link: Link,
  unexcused: Exit,
  order: Order,
  gain: Int,
) -> Bool {
  cost = cost_cents(unexcused) - gain
  (every day: DayNumber {
    if can_wait_for(request, link, unexcused, order, day) { cost <= rent_to(request, link, day) }
  })
    and (gain == 0 or any day: DayNumber {
      can_wait_for(request, link, unexcused, order, day) and cost == rent_to(request, link, day)
    })
}

spec fn is_savings_table(request: Request, unexcused: [Exit], savings: [List<Gain>]) -> Bool {
  savings.size == request.links.size
    and (every row in savings { row.size == request.orders.size })
    and every at, link in request.links.entry_list() {
      every column, order in request.orders.entry_list() {
        if rules.may_take(request, link.value, order.key) {
          is_best_saving(request, link.value, unexcused[at], order.value, savings[at][column])
        } else {
          savings[at][column] == 0
        }
      }
    }
}

spec fn are_own_columns(request: Request, link: Link, columns: Set<Int>) -> Bool {
  every column, order in request.orders.entry_list() {
    columns.has(column) == link.replaced_by.has(order.key)
  }
}

spec fn is_own_columns_table(request: Request, own_columns: [Set<Int>]) -> Bool {
  own_columns.size == request.links.size and every at, link in request.links.entry_list() {
    are_own_columns(request, link.value, own_columns[at])
  }
}

// No day is cheaper or sooner with this order than `exit` is.
spec fn makes_the_most_of(
  request: Request,
  link: Link,
  unexcused: Exit,
  order: Order,
  exit: Exit,
) -> Bool {
  exit.exit_fee == 0 and every day: DayNumber {
    if can_wait_for(request, link, unexcused, order, day) {
      cost_cents(exit) <= rent_to(request, link, day) and epoch_day(exit.last_day) <= day
    }
  }
}

spec fn follows_pairing(
  request: Request,
  unexcused: [Exit],
  pairing: [Int?],
  chosen: [Exit],
) -> Bool {
  every at, link in request.links.entry_list() {
    if pairing[at] is some(column) {
      makes_the_most_of(
        request,
        link.value,
        unexcused[at],
        request.orders.entry_list()[column].value,
        chosen[at],
      )
    } else {
      chosen[at] == unexcused[at]
    }
  }
}

// Each link is excused by the order in its column.
spec fn has_pairing(request: Request, all: [Exit], pairing: [Int?]) -> Bool {
  pairing.size == all.size and every at, exit in all {
    if pairing[at] is some(column) {
      0 <= column < request.orders.size
        and exit.excused_by == request.orders.entry_list()[column].key
    } else {
      exit.excused_by is none
    }
  }
}

spec fn waivers_beat_baseline(unexcused: [Exit], chosen: [Exit]) -> Bool {
  every at, exit in chosen {
    exit.excused_by is none or cost_cents(exit) < cost_cents(unexcused[at])
  }
}

spec fn only_waivers_wait(unexcused: [Exit], chosen: [Exit]) -> Bool {
  every at, exit in chosen {
    if exit.excused_by is none {
      epoch_day(exit.last_day) <= epoch_day(unexcused[at].last_day)
    }
  }
}

spec fn column_of(request: Request, exit: Exit) -> Int? {
  request.orders.entry_list().find_where(order => exit.excused_by == order.key)
}

spec fn pairing_of(request: Request, other: [Exit]) -> [Int?] {
  other.map(exit => column_of(request, exit))
}

// This is what `Totals.of` needs, and what makes its cost the plan's.
proof fn amounts_add_up(request: Request, all: [Exit]) {
  require rules.retires_every_link(request, all)

  claim every at, exit in all { exit.double_running <= exit.rent } by {
    link = request.links.entry_list()[at].value
    time.epoch_day_round_trip(exit.last_day)
    exits.double_running_is_within_rent(request, link, exit.excused_by, epoch_day(exit.last_day))
  }

  claim every totals: Totals {
    if totals.adds_up(all) { totals.cost.units == total_cents(all) }
  }
}

proof fn valid_plan_keeps_the_record(request: Request, all: [Exit]) {
  require rules.agreements_can_be_kept(request), rules.retires_every_link(request, all)

  claim rules.keeps_what_is_recorded(request, all)
  claim rules.gives_full_notice(request, all)
  claim rules.suits_each_carrier(request, all)
}

proof fn waiting_never_pays(request: Request, link: Link, unexcused: Exit, other: Exit) {
  require is_valid_exit(request, link, unexcused), ends_earliest(request, link, unexcused)
  require is_valid_exit(request, link, other),
    unexcused.excused_by is none,
    other.excused_by is none

  claim cost_cents(unexcused) <= cost_cents(other)

  time.epoch_day_round_trip(unexcused.last_day)
  exits.rent_outruns_the_fee(link, epoch_day(unexcused.last_day), epoch_day(other.last_day))
}

proof fn baseline_is_cheapest(request: Request, unexcused: [Exit], other: [Exit]) {
  require is_baseline(request, unexcused), is_valid_plan(request, other), uses_no_waivers(other)

  claim total_cents(unexcused) <= total_cents(other)

  prove every at in 0..other.size { cost_cents(unexcused[at]) <= cost_cents(other[at]) } by {
    waiting_never_pays(request, request.links.entry_list()[at].value, unexcused[at], other[at])
  }
}

proof fn exit_saves_at_most(
  request: Request,
  link: Link,
  unexcused: Exit,
  order: Order,
  gain: Int,
  other: Exit,
) {
  require ends_earliest(request, link, unexcused), is_valid_exit(request, link, other)
  require other.excused_by is some(name) and request.orders.get(name) == order
  require is_best_saving(request, link, unexcused, order, gain)

  claim cost_cents(unexcused) - cost_cents(other) <= gain

  time.epoch_day_round_trip(other.last_day)
}

proof fn plan_saves_at_most_its_gain(
  request: Request,
  unexcused: [Exit],
  savings: [List<Gain>],
  other: [Exit],
) {
  require is_baseline(request, unexcused), is_savings_table(request, unexcused, savings)
  require is_valid_plan(request, other)

  claim matching.is_pairing(pairing_of(request, other), savings.size, request.orders.size)
  claim has_pairing(request, other, pairing_of(request, other))
  claim total_cents(unexcused) - total_cents(other)
    <= matching.total_gain(savings, pairing_of(request, other))

  pairing = pairing_of(request, other)
  prove every at in 0..other.size {
    cost_cents(unexcused[at]) - cost_cents(other[at]) <= matching.gain_of(savings[at], pairing[at])
  } by {
    link = request.links.entry_list()[at].value
    if pairing[at] is some(column) {
      order = request.orders.entry_list()[column].value
      exit_saves_at_most(request, link, unexcused[at], order, savings[at][column], other[at])
    } else {
      waiting_never_pays(request, link, unexcused[at], other[at])
    }
  }
}

proof fn pairing_delivers_its_gain(
  request: Request,
  unexcused: [Exit],
  savings: [List<Gain>],
  pairing: [Int?],
  chosen: [Exit],
) {
  require unexcused.size == request.links.size, chosen.size == request.links.size
  require uses_no_waivers(unexcused), is_savings_table(request, unexcused, savings)
  require matching.is_pairing(pairing, savings.size, request.orders.size)
  require every row, choice in pairing {
    if choice is some(column) { savings[row][column] > 0 }
  }

  require follows_pairing(request, unexcused, pairing, chosen)

  claim 0 <= matching.total_gain(savings, pairing) <= total_cents(unexcused) - total_cents(chosen)
  claim chosen.sum(exit => exit.exit_fee.units) <= unexcused.sum(exit => exit.exit_fee.units)
  claim waivers_beat_baseline(unexcused, chosen)

  prove every at in 0..chosen.size {
    0
      <= matching.gain_of(savings[at], pairing[at])
      <= cost_cents(unexcused[at]) - cost_cents(chosen[at])
  }
}

proof fn waivers_beat_every_fee(request: Request, unexcused: [Exit], chosen: [Exit]) {
  require is_baseline(request, unexcused), chosen.size == unexcused.size
  require waivers_beat_baseline(unexcused, chosen)

  claim rules.every_waiver_saves(request, chosen)

  prove every at, link in request.links.entry_list() {
    every other: Exit {
      if is_valid_exit(request, link.value, other) and other.excused_by is none {
        cost_cents(unexcused[at]) <= cost_cents(other)
      }
    }
  } by {
    waiting_never_pays(request, link.value, unexcused[at], other)
  }
}

proof fn totals_are_no_worse(chosen: [Exit], paired: [Exit]) {
  require date_ties.are_no_worse(chosen, paired)

  claim total_cents(chosen) <= total_cents(paired)
  claim chosen.sum(exit => exit.exit_fee.units) <= paired.sum(exit => exit.exit_fee.units)
}

proof fn borrowers_are_borrowed_waivers(
  request: Request,
  own_columns: [Set<Int>],
  pairing: [Int?],
  all: [Exit],
) {
  require all.size == request.links.size,
    is_own_columns_table(request, own_columns),
    has_pairing(request, all, pairing)

  claim matching.borrower_count(own_columns, pairing) == borrowed_count(request, all)
}

// A link waits for its own orders whichever one excuses it, and free days don't shrink its
// commitment. So if any order excuses it sooner for the same rent, its own does too.
proof fn own_order_is_as_soon(
  request: Request,
  link: Link,
  order: Order,
  exit: Exit,
  sooner: Exit,
) {
  require is_valid_exit(request, link, exit), is_valid_exit(request, link, sooner)
  require exit.excused_by is some(name)
    and link.replaced_by.has(name)
    and request.orders.get(name) == order
  require sooner.excused_by is not none, sooner.rent == exit.rent
  require epoch_day(sooner.last_day) < epoch_day(exit.last_day)

  claim rules.excuses(request, link, order, epoch_day(sooner.last_day))

  first = epoch_day(sooner.last_day)
  later = epoch_day(exit.last_day)
  term_end = epoch_day(link.term_end)
  time.epoch_day_round_trip(sooner.last_day)
  billing.rent_only_accrues(link.monthly_charge, first, term_end)
  billing.rent_only_accrues(link.monthly_charge, term_end, later)
  prove rules.remaining_cents(link, first) == rules.remaining_cents(link, later)
}

proof fn ending_sooner_borrows_no_more(
  request: Request,
  unexcused: [Exit],
  pairing: [Int?],
  paired: [Exit],
  chosen: [Exit],
) {
  require is_baseline(request, unexcused),
    is_valid_plan(request, paired),
    is_valid_plan(request, chosen)
  require has_pairing(request, paired, pairing),
    follows_pairing(request, unexcused, pairing, paired)
  require date_ties.are_no_worse(chosen, paired), total_cents(chosen) == total_cents(paired)

  claim borrowed_count(request, chosen) <= borrowed_count(request, paired)

  links = request.links.entry_list()
  cuts = range_list(0, links.size).map(at => cost_cents(paired[at]) - cost_cents(chosen[at]))
  prove cuts.sum() == total_cents(paired) - total_cents(chosen)
  matching.zero_only_if_all_are(cuts)
  prove every at, link in links {
    if rules.is_borrowed(link.value, chosen[at]) { rules.is_borrowed(link.value, paired[at]) }
  } by {
    if pairing[at] is some(column) and not rules.is_borrowed(link.value, paired[at]) {
      order = request.orders.entry_list()[column].value
      time.epoch_day_round_trip(chosen[at].last_day)
      own_order_is_as_soon(request, link.value, order, paired[at], chosen[at])
    }
  }
}

// A sooner exit that pays the fee is dearer. One that's excused can't be cheaper, as the plan is
// the cheapest, and can't cost the same, as the ties are settled.
proof fn no_sooner_day_is_as_cheap(request: Request, unexcused: [Exit], chosen: [Exit]) {
  require is_baseline(request, unexcused), is_valid_plan(request, chosen)
  require only_waivers_wait(unexcused, chosen), rules.every_waiver_saves(request, chosen)
  require every at, link in request.links.values() {
    date_ties.wins_its_ties(request, link, chosen[at], chosen)
  }

  require is_cheapest(request, chosen)

  claim rules.ending_sooner_costs_more(request, chosen)

  prove every at, exit in chosen {
    every sooner: Exit {
      if is_valid_plan(request, chosen.with_item_at(at, sooner))
          and epoch_day(sooner.last_day) < epoch_day(exit.last_day) {
        cost_cents(sooner) > cost_cents(exit)
      }
    }
  } by {
    time.epoch_day_round_trip(sooner.last_day)
    prove is_valid_exit(request, request.links.values()[at], sooner)
    prove cost_cents(sooner) >= cost_cents(exit)
  }
}
