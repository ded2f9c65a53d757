import ./samples { date }

test "each refusal says what's wrong, and where" {
  (problem, message) = each(
    (Problem.unknown_link_carrier("L", "C"), `link "L" has the carrier "C", which isn't listed`),
    (Problem.unknown_order_carrier("N", "C"), `order "N" has the carrier "C", which isn't listed`),
    (
      Problem.unknown_replacement("L", "N"),
      `link "L" is replaced by the order "N", which isn't listed`,
    ),
    (
      Problem.empty_waiver_period("C"),
      `carrier "C" has a waiver whose valid_until is before its valid_from`,
    ),
    (Problem.notice_after_today("L"), `link "L" has a notice whose given_on is after today`),
    (Problem.past_the_calendar("L"), `link "L" can't end before the year 10000`),
    (Problem.total_too_large, "the costs add up to more cents than fit in 64 bits"),
  )
  expect "{problem}" == message
}

test "the refusal of a last day gives the day to ask the carrier for" {
  (start, end) = (`link "L" has a notice whose last_day is`, "the earliest last day is 2027-05-10")
  expect Problem.notice_too_short("L", date("2027-05-10"), none).text()
    == "{start} less than notice_days after its given_on; {end}"
  expect Problem.ends_while_needed("L", date("2027-05-10"), none).text()
    == "{start} before needed_until, or before an overlap is complete; {end}"
}

test "the refusal of an agreed waiver names the link and the order" {
  (problem, reason) = each(
    (Problem.unknown_agreed_order("L", "N"), "which isn't listed"),
    (Problem.agreed_order_spent("L", "N"), "which is spent"),
    (Problem.agreed_order_of_other_carrier("L", "N"), "which is with another carrier"),
    (Problem.order_agreed_twice("L", "M", "N"), `and so has link "M"`),
  )
  expect "{problem}" == `link "L" has the agreed order "N", ` + reason
}
