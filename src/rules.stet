// The rules that a plan has to keep. Nothing here runs: the claims in other modules use these
// terms.
import time { epoch_day }
import ./billing { rent_cents }
import ./plan { Exit }
import ./request { Link, Order, Request }

// Both links are in service from the day when the order goes live, through the old one's last day.
pub spec fn overlap_is_complete(request: Request, link: Link, order: Order, last_day: Int) -> Bool {
  last_day - epoch_day(order.live_on) + 1 >= (link.overlap_days else request.overlap_days)
}

// There's time for notice, the link is no longer needed, and its traffic has had time to move.
pub spec fn may_end(request: Request, link: Link, last_day: Int) -> Bool {
  last_day - link.notice_days >= epoch_day(request.today)
    and (if link.needed_until is some(needed) { last_day >= epoch_day(needed) } else { true })
    and every name in link.replaced_by {
      request.orders.get(name) is some(order)
        and overlap_is_complete(request, link, order, last_day)
    }
}

pub spec fn remaining_cents(link: Link, last_day: Int) -> Int {
  rent_cents(link.monthly_charge, last_day, epoch_day(link.term_end))
}

pub spec fn fee_cents(link: Link, last_day: Int) -> Int {
  (remaining_cents(link, last_day) * link.exit_fee_percent + 50) / 100
}

// The exit is safe, gives the carrier its notice, and states what is owed.
pub spec fn is_valid_exit(request: Request, link: Link, exit: Exit) -> Bool {
  last_day = epoch_day(exit.last_day)
  may_end(request, link, last_day)
    and epoch_day(exit.notice_on) + link.notice_days == last_day
    and exit.rent.units == rent_cents(link.monthly_charge, epoch_day(request.today), last_day)
    and exit.exit_fee.units == fee_cents(link, last_day)
}
