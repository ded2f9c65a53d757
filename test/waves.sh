#!/bin/sh
# Plans 2,000 links whose orders go live in four waves, so that a great many plans cost the same.
set -eu

# Link i is replaced by order i, and the orders are listed backward. Each tenth order is too small
# for its own link, and only fits the cheap link before it. So just those two routes have to swap.
awk 'BEGIN {
  printf "{\"today\": \"2027-01-31\", \"overlap_days\": 30,"
  printf "\"carriers\": {\"A\": {\"waiver\": {\"min_value_percent\": 100}}}, \"links\": {"
  for (i = 0; i < 2000; i++) {
    printf "%s\"L%d\": {\"carrier\": \"A\",", (i > 0 ? "," : ""), i
    printf "\"monthly_charge\": %d,", (i % 10 == 8 ? 500 : 2000 + i)
    printf "\"term_end\": \"2029-04-30\", \"notice_days\": 30, \"replaced_by\": [\"N%d\"]}\n", i
  }

  printf "}, \"orders\": {"
  for (i = 1999; i >= 0; i--) {
    printf "%s\"N%d\": {\"carrier\": \"A\",", (i < 1999 ? "," : ""), i
    printf "\"value\": %d,", (i % 10 == 9 ? 12000 : 100000)
    printf "\"live_on\": \"2027-%02d-01\"}\n", 4 + 2 * (int(i / 10) % 4)
  }

  print "}}"
}' > request.json

"$PROGRAM" request.json > plan.txt

# A link's line has its name first, and its excusing order fourth.
awk '/^L[0-9]/ { if ($4 == "-") paying++; else if ($4 == "N" substr($1, 2)) own++; else borrowed++ }
  END { print own + 0, "own,", borrowed + 0, "borrowed,", paying + 0, "paying" }' plan.txt > counts
echo "1600 own, 400 borrowed, 0 paying" | diff - counts
