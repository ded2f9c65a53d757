#!/bin/sh
# 1,200 links are under notice when their agreed orders slip. Each is moved to the day that it needs.
set -eu

# Prints the request, with each last day that the report $1 says is needed.
request() {
  awk '
    /needs last day/ { needs[$1] = substr($13, 1, 10) }

    END {
      printf "{\"today\": \"2027-04-15\", \"overlap_days\": 30,"
      printf "\"carriers\": {\"A\": {\"waiver\": {\"min_value_percent\": 100}}}, \"links\": {"
      for (i = 0; i < 1200; i++) {
        printf "%s\"L%d\": {\"carrier\": \"A\", \"monthly_charge\": 3100,", (i > 0 ? "," : ""), i
        printf "\"term_end\": \"2028-04-30\", \"notice_days\": 30, \"replaced_by\": [],"
        printf "\"agreed_waiver\": \"N%d\", \"notice\": {\"given_on\": \"2027-03-31\",", i
        printf "\"last_day\": \"%s\"}}\n", (("L" i) in needs ? needs["L" i] : "2027-04-30")
      }

      printf "}, \"orders\": {"
      for (i = 0; i < 1200; i++) {
        printf "%s\"N%d\": {\"carrier\": \"A\", \"value\": 50000,", (i > 0 ? "," : ""), i
        printf "\"live_on\": \"2027-04-%02d\"}\n", 2 + i % 20
      }

      print "}}"
    }' "$1"
}

request /dev/null | "$PROGRAM" > slipped.txt
[ "$(grep -c 'needs last day 2027-05-' slipped.txt)" -eq 1200 ]

# Each link pays 1,550 for April, and 100 for each of its 1 to 20 days in May.
request slipped.txt | "$PROGRAM" > moved.txt
[ "$(grep -c '(agreed)' moved.txt)" -eq 1200 ]
grep -q '^This plan .* 3,120,000.00$' moved.txt
