// Facts about rent: it only accrues, it's shared fairly among a month's days, and no cent is lost.
part of billing

pub proof fn rent_only_accrues(monthly: MonthlyCharge, earlier: DayNumber, later: DayNumber) {
  claim if earlier <= later { accrued(monthly, earlier) <= accrued(monthly, later) }

  time.date_round_trip_from_day(earlier)
  time.date_round_trip_from_day(later)
}

// A whole calendar month costs exactly the monthly charge. The calendar's first day is left out
// here and below. It's never charged, since rent starts on the day after a date.
pub proof fn whole_month_costs_the_charge(monthly: MonthlyCharge, first: Date, last: Date) {
  require epoch_day(first) > calendar_start, first.year == last.year, first.month == last.month
  require first.day == 1, last.day == time.month_length(last.year, last.month)

  claim rent_cents(monthly, epoch_day(first) - 1, epoch_day(last)) == monthly.units

  days_share_the_charge(monthly, first, last)
}

// Any run of days within a month costs their share of its charge, to less than a cent.
pub proof fn days_share_the_charge(monthly: MonthlyCharge, first: Date, last: Date) {
  require epoch_day(first) > calendar_start, first.year == last.year, first.month == last.month
  require first.day <= last.day

  spec length = time.month_length(last.year, last.month)
  spec cents = rent_cents(monthly, epoch_day(first) - 1, epoch_day(last))

  claim -length < cents * length - monthly.units * (last.day - first.day + 1) < length

  eve = day_before(first)
  time.epoch_day_round_trip(eve)
  time.epoch_day_round_trip(last)
  whole_months = monthly.units * (first.year * 12 + first.month - 1)
  prove accrued(monthly, epoch_day(eve)) == whole_months + monthly.units * (first.day - 1) / length
  prove accrued(monthly, epoch_day(last)) == whole_months + monthly.units * last.day / length
}

// Splitting a period gains and loses no cent.
pub proof fn periods_add_up(monthly: MonthlyCharge, start: Int, middle: Int, end: Int) {
  require start <= middle <= end

  claim rent_cents(monthly, start, middle) + rent_cents(monthly, middle, end)
    == rent_cents(monthly, start, end)
}

spec fn day_before(date: Date) -> Date {
  require epoch_day(date) > calendar_start

  claim epoch_day(result) == epoch_day(date) - 1

  if date.day > 1 { return Date { ..date, day: date.day - 1 } }
  if date.month == 1 { return Date { year: date.year - 1, month: 12, day: 31 } }
  Date { year: date.year, month: date.month - 1, day: time.month_length(date.year, date.month - 1) }
}
