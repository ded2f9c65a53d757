import ./request { Link }
import ./samples { agreed, april_order, report_row, route, route_plan, small_order, under_notice }

test "the report marks a given notice, and an agreed waiver whether or not it's used" {
  (link, order, start) = each(
    (route, april_order, "R0 2027-04-15 2027-05-15 N0 2,951.61"),
    (under_notice, april_order, "R0 2027-03-31 (given) 2027-04-30 N0 1,500.00"),
    (agreed, april_order, "R0 2027-03-31 (given) 2027-04-30 N0 (agreed) 1,500.00"),
    (
      Link { ..agreed, exit_fee_percent: 0 },
      april_order,
      "R0 2027-03-31 (given) 2027-04-30 - (N0 agreed, not used) 1,500.00",
    ),
    (
      agreed,
      small_order,
      "R0 2027-03-31 (given) 2027-04-30 - (N0 agreed, not used; needs last day 2027-05-31) 1,500.00",
    ),
  )
  expect report_row(route_plan([link], [order]), 1).starts_with(start)
}
