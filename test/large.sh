#!/bin/sh
# Plans 2,000 links with one carrier, where any of 1,000 orders could excuse any link.
set -eu

# Link i costs i a month, and has 1,200 months to run. Order j goes live j months from now, so it
# saves i * (1200 - j) on link i. The best plan gives the dearest link the earliest order, and so on.
awk 'BEGIN {
  printf "{\"today\": \"2026-12-31\", \"overlap_days\": 0,"
  printf "\"carriers\": {\"A\": {\"waiver\": {\"min_value_percent\": 100}}}, \"links\": {"
  for (i = 1; i <= 2000; i++) {
    printf "%s\"L%d\": {\"carrier\": \"A\", \"monthly_charge\": %d,", (i > 1 ? "," : ""), i, i
    print "\"term_end\": \"2126-12-31\", \"notice_days\": 0, \"replaced_by\": []}"
  }

  printf "}, \"orders\": {"
  for (j = 0; j < 1000; j++) {
    printf "%s\"N%d\": {\"carrier\": \"A\", \"value\": 2400000,", (j > 0 ? "," : ""), j
    printf "\"live_on\": \"%d-%02d-01\"}\n", 2027 + int(j / 12), 1 + j % 12
    saving += (2000 - j) * (1200 - j)
  }

  print "}}"
  printf "  \"saving\": %.2f\n", saving > "expected"
}' > request.json

"$PROGRAM" --json request.json > plan.json
grep '"saving"' plan.json | diff expected -
[ "$(grep -c '"link"' plan.json)" -eq 2000 ]
[ "$(grep '"excused_by"' plan.json | sort | uniq -u | wc -l)" -eq 1000 ]
