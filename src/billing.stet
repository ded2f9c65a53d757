// Works out rent and fees to the cent.
part proofs/billing

import time { Date, DayNumber, epoch_day }
import ./calendar { calendar_start }

// An amount in the one currency that a request uses.
pub type Money = Decimal(2)

// The limit lets a charge run through the whole calendar, of 10,000 years, and still be multiplied
// by a percentage in 64 bits.
pub type MonthlyCharge = Money where 0 <= it <= 1_000_000_000

// Its limit is the largest monthly charge, for all of those 120,000 months.
pub type Charge = Money where 0 <= it <= 120_000_000_000_000

// The type spells this out, since with the name there, the planner isn't proved free of panics.
pub const max_charge: Charge = 120_000_000_000_000

pub type Percent = Int where 0 <= it <= 100

// The cents of rent from the start of the calendar to the end of `day`. Every calendar month costs
// the same, and its days share that evenly. Rounding this running total, and not each period, means
// that no cent is gained or lost where a period is split.
pub spec fn accrued(monthly: MonthlyCharge, day: Int) -> Int {
  opaque

  date = time.date_of_epoch_day(day)
  monthly.units * (date.year * 12 + date.month - 1)
    + monthly.units * date.day / time.month_length(date.year, date.month)
}

// The cents of rent for the days after `after`, up to and including `through`.
pub spec fn rent_cents(monthly: MonthlyCharge, after: Int, through: Int) -> Int {
  if through <= after { 0 } else { accrued(monthly, through) - accrued(monthly, after) }
}

fn running_total(monthly: MonthlyCharge, day: DayNumber) -> Charge {
  claim result.units == accrued(monthly, day)

  date = Date.from_day_number(day)
  whole_months = date.year * 12 + date.month - 1
  monthly * whole_months
    + (monthly * date.day).div(time.days_in_month(date.year, date.month), :down)
}

// Returns the rent for the days after `after`, up to and including `through`, if there are any.
pub fn rent(monthly: MonthlyCharge, after: DayNumber, through: DayNumber) -> Charge {
  claim result.units == rent_cents(monthly, after, through)

  if through <= after { return 0 }
  running_total(monthly, through) - running_total(monthly, after)
}

// Returns a percentage of an amount. Half a cent rounds up.
pub fn share(amount: Charge, percent: Percent) -> Charge {
  claim result.units == (amount.units * percent + 50) / 100
  claim result <= amount

  (amount * percent).div(100, :half_up)
}
