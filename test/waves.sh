#!/bin/sh
# Plans 2,000 links whose orders go live in four waves, so that a great many plans cost the same.
set -eu

writer=$(cat "$(dirname "$0")/request.awk")

# Link i is replaced by order i, and the orders are listed backward. Each tenth order is too small
# for its own link, and only fits the cheap link before it. So just those two routes have to swap.
awk "$writer"'
BEGIN {
  add_carrier("A", full_waiver())
  for (i = 0; i < 2000; i++) {
    add_link("L" i, "A", (i % 10 == 8 ? 500 : 2000 + i), "2029-04-30", 30, "N" i)
  }

  for (i = 1999; i >= 0; i--) {
    live_on = sprintf("2027-%02d-01", 4 + 2 * (int(i / 10) % 4))
    add_order("N" i, "A", (i % 10 == 9 ? 12000 : 100000), live_on)
  }

  print_request("2027-01-31", 30)
}' > request.json

"$PROGRAM" request.json > plan.txt

# A link's line has its name first, and its excusing order fourth.
awk '/^L[0-9]/ { if ($4 == "-") paying++; else if ($4 == "N" substr($1, 2)) own++; else borrowed++ }
  END { print own + 0, "own,", borrowed + 0, "borrowed,", paying + 0, "paying" }' plan.txt > counts
echo "1600 own, 400 borrowed, 0 paying" | diff - counts
