#!/bin/sh
# 1,200 links are under notice when their agreed orders slip. Each is moved to the day that it needs.
set -eu

writer=$(cat "$(dirname "$0")/request.awk")

# Prints the request, with each last day that the report $1 says is needed.
request() {
  awk "$writer"'
    /needs last day/ { needs[$1] = substr($13, 1, 10) }

    END {
      add_carrier("A", full_waiver())
      for (i = 0; i < 1200; i++) {
        last_day = ("L" i) in needs ? needs["L" i] : "2027-04-30"
        recorded = notice("2027-03-31", last_day) field("agreed_waiver", quoted("N" i))
        add_link("L" i, "A", 3100, "2028-04-30", 30, "", recorded)
        add_order("N" i, "A", 50000, sprintf("2027-04-%02d", 2 + i % 20))
      }

      print_request("2027-04-15", 30)
    }' "$1"
}

request /dev/null | "$PROGRAM" > slipped.txt
[ "$(grep -c 'needs last day 2027-05-' slipped.txt)" -eq 1200 ]

# Each link pays 1,550 for April, and 100 for each of its 1 to 20 days in May.
request slipped.txt | "$PROGRAM" > moved.txt
[ "$(grep -c '(agreed)' moved.txt)" -eq 1200 ]
grep -q '^This plan .* 3,120,000.00$' moved.txt
