// Works out rent and fees to the cent.
import time { Date, DayNumber, epoch_day }

// An amount in the one currency that a request uses.
pub type Money = Decimal(2)

// The limit lets a charge run through the whole calendar, of 10,000 years, and still be multiplied
// by a percentage in 64 bits.
pub type MonthlyCharge = Money where 0 <= it <= 1_000_000_000
pub type Charge = Money where 0 <= it <= 120_000_000_000_000
pub type Percent = Int where 0 <= it <= 100

// The cents of rent from the start of the calendar to the end of `day`. Every calendar month costs
// the same, and its days share that evenly. Rounding this running total, and not each period, means
// that no cent is gained or lost where a period is split.
pub spec fn accrued(monthly: MonthlyCharge, day: Int) -> Int {
  opaque

  date = time.date_of_epoch_day(day)
  monthly.units * (date.year * 12 + date.month - 1)
    + monthly.units * date.day / time.month_length(date.year, date.month)
}

// The cents of rent for the days after `after`, up to and including `through`.
pub spec fn rent_cents(monthly: MonthlyCharge, after: Int, through: Int) -> Int {
  if through <= after { 0 } else { accrued(monthly, through) - accrued(monthly, after) }
}

pub proof fn rent_only_accrues(monthly: MonthlyCharge, earlier: DayNumber, later: DayNumber) {
  claim if earlier <= later { accrued(monthly, earlier) <= accrued(monthly, later) }

  time.date_round_trip_from_day(earlier)
  time.date_round_trip_from_day(later)
}

// 0000-01-01, which is never charged, since rent starts on the day after a date.
pub const calendar_start: DayNumber = -719_528

// A whole calendar month costs exactly the monthly charge.
pub proof fn whole_month_costs_the_charge(monthly: MonthlyCharge, first: Date, last: Date) {
  require epoch_day(first) > calendar_start, first.year == last.year, first.month == last.month
  require first.day == 1, last.day == time.month_length(last.year, last.month)

  claim rent_cents(monthly, epoch_day(first) - 1, epoch_day(last)) == monthly.units

  days_share_the_charge(monthly, first, last)
}

// Any run of days within a month costs their share of its charge, to less than a cent.
pub proof fn days_share_the_charge(monthly: MonthlyCharge, first: Date, last: Date) {
  require epoch_day(first) > calendar_start, first.year == last.year, first.month == last.month
  require first.day <= last.day

  spec length = time.month_length(last.year, last.month)
  spec cents = rent_cents(monthly, epoch_day(first) - 1, epoch_day(last))

  claim -length < cents * length - monthly.units * (last.day - first.day + 1) < length

  eve = day_before(first)
  time.epoch_day_round_trip(eve)
  time.epoch_day_round_trip(last)
  whole_months = monthly.units * (first.year * 12 + first.month - 1)
  prove accrued(monthly, epoch_day(eve)) == whole_months + monthly.units * (first.day - 1) / length
  prove accrued(monthly, epoch_day(last)) == whole_months + monthly.units * last.day / length
}

// Splitting a period gains and loses no cent.
pub proof fn periods_add_up(monthly: MonthlyCharge, start: Int, middle: Int, end: Int) {
  require start <= middle <= end

  claim rent_cents(monthly, start, middle) + rent_cents(monthly, middle, end)
    == rent_cents(monthly, start, end)
}

spec fn day_before(date: Date) -> Date {
  require epoch_day(date) > calendar_start

  claim epoch_day(result) == epoch_day(date) - 1

  if date.day > 1 { return Date { ..date, day: date.day - 1 } }
  if date.month == 1 { return Date { year: date.year - 1, month: 12, day: 31 } }
  Date { year: date.year, month: date.month - 1, day: time.month_length(date.year, date.month - 1) }
}

fn running_total(monthly: MonthlyCharge, day: DayNumber) -> Charge {
  claim result.units == accrued(monthly, day)

  date = Date.from_day_number(day)
  whole_months = date.year * 12 + date.month - 1
  monthly * whole_months
    + (monthly * date.day).div(time.days_in_month(date.year, date.month), :down)
}

// Returns the rent for the days after `after`, up to and including `through`, if there are any.
pub fn rent(monthly: MonthlyCharge, after: DayNumber, through: DayNumber) -> Charge {
  claim result.units == rent_cents(monthly, after, through)

  if through <= after { return 0 }
  running_total(monthly, through) - running_total(monthly, after)
}

// Returns a percentage of an amount. Half a cent rounds up.
pub fn share(amount: Charge, percent: Percent) -> Charge {
  claim result.units == (amount.units * percent + 50) / 100
  claim result <= amount

  (amount * percent).div(100, :half_up)
}
