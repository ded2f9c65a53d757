// Which requests get a plan: those that pass validation, and have a plan that fits.
part of rules

// A request is also refused for twin names, which would mislead the plan's reader. Planning doesn't
// depend on that, so its helpers only require `is_consistent`. If they required this, their proofs
// would have to assume that Unicode's normalization returns.
pub spec fn passes_validation(request: Request) -> Bool {
  names_look_different(request) and is_consistent(request)
}

// Some plan with no waivers keeps the rules, and its cost fits in 64 bits of cents.
pub spec fn has_plan_that_fits(request: Request) -> Bool {
  any exits: [Exit] {
    is_valid_plan(request, exits)
      and uses_no_waivers(exits)
      and total_cents(exits) <= Int.max_value()
  }
}

// Every name is listed, every waiver is offered on some day, and every notice and agreement can be
// kept.
pub spec fn is_consistent(request: Request) -> Bool {
  waivers_are_offered(request)
    and order_carriers_are_listed(request)
    and agreements_can_be_kept(request)
    and links_are_consistent(request)
}

// The parts of `is_consistent`.

pub spec fn waivers_are_offered(request: Request) -> Bool {
  every _, carrier in request.carriers {
    if carrier.waiver is some(waiver) { is_ever_offered(waiver) }
  }
}

pub spec fn is_ever_offered(waiver: Waiver) -> Bool {
  any day: DayNumber { is_offered_on(waiver, day) }
}

pub spec fn order_carriers_are_listed(request: Request) -> Bool {
  every _, order in request.orders { request.carriers.has(order.carrier) }
}

// Each agreed order suits its link, and is agreed for that link alone.
pub spec fn agreements_can_be_kept(request: Request) -> Bool {
  every name, link in request.links {
    if link.agreed_waiver is some(agreed) {
      can_be_agreed(request, link, agreed) and every other_name, other in request.links {
        other_name == name or other.agreed_waiver != agreed
      }
    }
  }
}

pub spec fn can_be_agreed(request: Request, link: Link, order_name: Text) -> Bool {
  request.orders.get(order_name) is some(order)
    and not order.spent
    and order.carrier == link.carrier
}

pub spec fn links_are_consistent(request: Request) -> Bool {
  every _, link in request.links {
    names_are_listed(request, link) and notice_can_be_kept(request, link)
  }
}

pub spec fn names_are_listed(request: Request, link: Link) -> Bool {
  request.carriers.has(link.carrier) and every name in link.replaced_by { request.orders.has(name) }
}

pub spec fn notice_can_be_kept(request: Request, link: Link) -> Bool {
  notice = link.notice else return true
  epoch_day(notice.given_on) <= epoch_day(request.today)
    and is_safe_end(request, link, epoch_day(notice.last_day))
}

// Twin names.

pub spec fn names_look_different(request: Request) -> Bool {
  has_no_twins(request.carriers.keys())
    and has_no_twins(request.links.keys())
    and has_no_twins(request.orders.keys())
}

pub spec fn has_no_twins(names: [Text]) -> Bool {
  every name in names {
    every other_name in names { not are_twins(name, other_name) }
  }
}

pub spec fn are_twins(name: Text, other_name: Text) -> Bool {
  name != other_name and appearance(name) == appearance(other_name)
}

// Two names look the same if they differ only in white space at either end, or in whether an
// accented letter is one character or several.
pub spec fn appearance(name: Text) -> Text { unicode.nfd(unicode.trim(name)) }
