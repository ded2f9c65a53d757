import ./samples { agreed, route, route_plan, small_order }

test "the JSON has a given notice and an agreed waiver, only where they apply" {
  chosen = route_plan([agreed, route], [small_order])
  printed = chosen.to_json().words().list().join("")
  expect printed.contains(
    `"notice_given":true,"last_day":"2027-04-30","agreed_waiver":"N0",`
      + `"waiver_needs_last_day":"2027-05-31","rent"`
  )
  expect printed.contains(`{"link":"R1","notice_on":"2027-04-15","last_day":"2027-05-15","rent"`)
  expect json.decode_strict<Plan>(printed) == chosen
}
