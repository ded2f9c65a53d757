// The terms in which it's proved that ending links sooner costs no more, and comes to an end.
part of date_ties

spec fn days_in_service(chosen: [Exit]) -> Int {
  chosen.sum(exit => exit.last_day.day_number() - calendar_start)
}

spec fn is_available(order_name: Text?, exit: Exit, used: Set<Text?>) -> Bool {
  order_name == exit.excused_by or not used.has(order_name)
}

spec fn is_no_worse(exit: Exit, before: Exit) -> Bool {
  epoch_day(exit.last_day) <= epoch_day(before.last_day)
    and exit.rent <= before.rent
    and exit.exit_fee == before.exit_fee
    and (exit.excused_by is none) == (before.excused_by is none)
    and (exit.excused_by == before.excused_by
      or epoch_day(exit.last_day) < epoch_day(before.last_day))
}

pub spec fn are_no_worse(chosen: [Exit], before: [Exit]) -> Bool {
  chosen.size == before.size and every at, exit in chosen { is_no_worse(exit, before[at]) }
}

// Both exits are excused and cost the same, but `other` comes first.
spec fn is_sooner_tie(request: Request, link: Link, other: Exit, exit: Exit) -> Bool {
  is_valid_exit(request, link, other)
    and other.excused_by is not none
    and exit.excused_by is not none
    and cost_cents(other) == cost_cents(exit)
    and epoch_day(other.last_day) < epoch_day(exit.last_day)
}

spec fn is_used(order_name: Text?, chosen: [Exit]) -> Bool {
  any exit in chosen { exit.excused_by == order_name }
}

spec fn lists_used_orders(used: Set<Text?>, chosen: [Exit]) -> Bool {
  every name: Text? { name is none or used.has(name) == is_used(name, chosen) }
}

// Any order that would end the link sooner, for the same cost, is excusing another link.
pub spec fn wins_its_ties(request: Request, link: Link, exit: Exit, chosen: [Exit]) -> Bool {
  every other: Exit {
    if is_sooner_tie(request, link, other, exit) {
      other.excused_by != exit.excused_by and is_used(other.excused_by, chosen)
    }
  }
}
