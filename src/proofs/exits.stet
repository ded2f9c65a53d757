// Facts about what one link costs: how its rent and its fee change with its last day, and why its
// double-running is one period of its rent.
part of exits

pub proof fn rent_rises_with_time(request: Request, link: Link) {
  claim every day: DayNumber {
    every later: DayNumber {
      if day <= later { rent_to(request, link, day) <= rent_to(request, link, later) }
    }
  } by {
    billing.rent_only_accrues(link.monthly_charge, day, later)
    billing.rent_only_accrues(link.monthly_charge, epoch_day(request.today), later)
  }
}

// The rent for some more days is never less than what they take off the fee.
pub proof fn rent_outruns_the_fee(link: Link, first: DayNumber, later: DayNumber) {
  require first <= later

  claim rules.fee_cents(link, first) - rules.fee_cents(link, later)
    <= billing.rent_cents(link.monthly_charge, first, later)

  term_end = epoch_day(link.term_end)
  billing.rent_only_accrues(link.monthly_charge, first, later)
  billing.rent_only_accrues(link.monthly_charge, first, term_end)
  billing.rent_only_accrues(link.monthly_charge, later, term_end)
  billing.rent_only_accrues(link.monthly_charge, term_end, later)
  fee_falls_no_faster(
    rules.remaining_cents(link, first),
    rules.remaining_cents(link, later),
    link.exit_fee_percent,
  )
}

proof fn fee_falls_no_faster(before: Int, after: Int, percent: billing.Percent) {
  require 0 <= after <= before

  claim (before * percent + 50) / 100 - (after * percent + 50) / 100 <= before - after
}

spec fn replacements_are_listed(request: Request, link: Link, excused_by: Text?) -> Bool {
  every name: Text {
    if rules.is_replacement(link, excused_by, name) { request.orders.has(name) }
  }
}

proof fn double_running_is_one_period(
  request: Request,
  link: Link,
  excused_by: Text?,
  replaced_from: DayNumber?,
  last_day: DayNumber,
) {
  require every day: DayNumber {
    rules.has_live_replacement(request, link, excused_by, day)
      == (replaced_from is some(first) and first <= day)
  }

  decreases max(last_day - epoch_day(request.today), 0)

  claim rules.double_running_cents(request, link, excused_by, last_day)
    == if replaced_from is some(first) {
      billing.rent_cents(link.monthly_charge, max(first - 1, epoch_day(request.today)), last_day)
    } else {
      0
    }

  if last_day > epoch_day(request.today) {
    double_running_is_one_period(request, link, excused_by, replaced_from, last_day - 1)
  }
}

// Double-running is never more than the rent that it's a part of.
pub proof fn double_running_is_within_rent(
  request: Request,
  link: Link,
  excused_by: Text?,
  last_day: DayNumber,
) {
  decreases max(last_day - epoch_day(request.today), 0)

  claim 0
    <= rules.double_running_cents(request, link, excused_by, last_day)
    <= billing.rent_cents(link.monthly_charge, epoch_day(request.today), last_day)

  if last_day > epoch_day(request.today) {
    double_running_is_within_rent(request, link, excused_by, last_day - 1)
    billing.rent_only_accrues(link.monthly_charge, last_day - 1, last_day)
  }
}
