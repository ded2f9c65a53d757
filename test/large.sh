#!/bin/sh
# Plans 2,000 links with one carrier, where any of 1,000 orders could excuse any link.
set -eu

writer=$(cat "$(dirname "$0")/request.awk")

# Link i costs i a month, and has 1,200 months to run. Order j goes live j months from now, so it
# saves i * (1200 - j) on link i. The best plan gives the dearest link the earliest order, and so on.
awk "$writer"'
BEGIN {
  add_carrier("A", full_waiver())
  for (i = 1; i <= 2000; i++) add_link("L" i, "A", i, "2126-12-31", 0, "")
  for (j = 0; j < 1000; j++) {
    add_order("N" j, "A", 2400000, sprintf("%d-%02d-01", 2027 + int(j / 12), 1 + j % 12))
    saving += (2000 - j) * (1200 - j)
  }

  print_request("2026-12-31", 0)
  printf "  \"saving\": %.2f\n", saving > "expected"
}' > request.json

"$PROGRAM" --json request.json > plan.json
grep '"saving"' plan.json | diff expected -
[ "$(grep -c '"link"' plan.json)" -eq 2000 ]
[ "$(grep '"excused_by"' plan.json | sort | uniq -u | wc -l)" -eq 1000 ]
