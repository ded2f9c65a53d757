// What has to be true of a request for a refusal to be right.
part of rules

// What the problem says is true of the request, and of each link, order or carrier that it names.
pub spec fn has_problem(request: Request, problem: Problem) -> Bool {
  // This lets a refusal be passed on without a look at each case, some of which call Unicode code.
  opaque

  match problem {
    :twin_names(listing, name, twin) => is_listed(request, listing, name)
      and is_listed(request, listing, twin)
      and are_twins(name, twin)
    :unknown_link_carrier(name, carrier) => request.links.get(name) is some(link)
      and link.carrier == carrier
      and not request.carriers.has(carrier)
    :unknown_order_carrier(name, carrier) => request.orders.get(name) is some(order)
      and order.carrier == carrier
      and not request.carriers.has(carrier)
    :unknown_replacement(name, order) => request.links.get(name) is some(link)
      and link.replaced_by.has(order)
      and not request.orders.has(order)
    :empty_waiver_period(name) => request.carriers.get(name) is some(carrier)
      and carrier.waiver is some(waiver)
      and not is_ever_offered(waiver)
    :notice_after_today(name) => request.links.get(name) is some(link)
      and link.notice is some(notice)
      and epoch_day(notice.given_on) > epoch_day(request.today)
    :notice_too_short(name, earliest, waiver_day) => request.links.get(name) is some(link)
      and link.notice is some(notice)
      and epoch_day(notice.last_day) - epoch_day(notice.given_on) < link.notice_days
      and gives_days_to_ask_for(request, name, link, epoch_day(earliest), waiver_day)
    :ends_while_needed(name, earliest, waiver_day) => request.links.get(name) is some(link)
      and link.notice is some(notice)
      and epoch_day(notice.last_day) - epoch_day(notice.given_on) >= link.notice_days
      and not is_safe_end(request, link, epoch_day(notice.last_day))
      and gives_days_to_ask_for(request, name, link, epoch_day(earliest), waiver_day)
    :unknown_agreed_order(name, agreed) =>
      is_agreed_for(request, name, agreed) and not request.orders.has(agreed)
    :agreed_order_spent(name, agreed) => is_agreed_for(request, name, agreed)
      and request.orders.get(agreed) is some(order)
      and order.spent
    :agreed_order_of_other_carrier(name, agreed) => is_agreed_for(request, name, agreed)
      and request.orders.get(agreed) is some(order)
      and order.carrier != request.links[name].carrier
    :order_agreed_twice(name, other_name, agreed) => name != other_name
      and is_agreed_for(request, name, agreed)
      and is_agreed_for(request, other_name, agreed)
    :past_the_calendar(name) => request.links.get(name) is some(link)
      and names_are_listed(request, link)
      and not can_ever_end(request, link)
    :total_too_large => (any exits: [Exit] {
      is_valid_plan(request, exits) and uses_no_waivers(exits)
    }) and not has_plan_that_fits(request)
  }
}

spec fn is_listed(request: Request, listing: Listing, name: Text) -> Bool {
  match listing {
    :carriers => request.carriers.has(name)
    :links => request.links.has(name)
    :orders => request.orders.has(name)
  }
}

pub spec fn is_agreed_for(request: Request, link_name: Text, order_name: Text) -> Bool {
  request.links.get(link_name) is some(link) and link.agreed_waiver == order_name
}

pub spec fn can_ever_end(request: Request, link: Link) -> Bool {
  any day: DayNumber { is_safe_end(request, link, day) }
}

// A refusal's two days are right. An order that two links have agreed is promised to neither.
spec fn gives_days_to_ask_for(
  request: Request,
  name: Text,
  link: Link,
  earliest: Int,
  waiver_day: Date?,
) -> Bool {
  is_first_safe_end(request, link, earliest)
    and if is_disputed(request, name, link) {
      waiver_day is none
    } else {
      is_waiver_day(request, link, earliest, waiver_day)
    }
}

pub spec fn is_first_safe_end(request: Request, link: Link, last_day: Int) -> Bool {
  every day: DayNumber { is_safe_end(request, link, day) == (last_day <= day) }
}

// The link has an agreed order, and another link has agreed the same one.
spec fn is_disputed(request: Request, name: Text, link: Link) -> Bool {
  link.agreed_waiver is some(agreed) and any other_name, other in request.links {
    other_name != name and other.agreed_waiver == agreed
  }
}
