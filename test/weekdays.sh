#!/bin/sh
# Plans 1,200 links, with and without weekdays_only on one of their two carriers.
set -eu

# Today is a Monday. Link i is needed until day i % 28 + 1 of March 2027, which starts on a Monday,
# and its notice falls on the same day of February, which does too.
request() {
  awk -v mark="$1" 'BEGIN {
    printf "{\"today\": \"2027-01-04\", \"overlap_days\": 30, \"carriers\": {\"B\": {},"
    printf "\"A\": {\"weekdays_only\": %s, \"waiver\": {\"min_value_percent\": 100}}},", mark
    printf "\"links\": {"
    for (i = 0; i < 1200; i++) {
      printf "%s\"L%d\": {\"carrier\": \"%s\",", (i > 0 ? "," : ""), i, (i % 3 ? "A" : "B")
      printf "\"monthly_charge\": %d, \"term_end\": \"2029-04-30\",", 2000 + i
      printf "\"notice_days\": 28, \"needed_until\": \"2027-03-%02d\",", i % 28 + 1
      printf "\"replaced_by\": [\"N%d\"]}\n", i % 600
    }

    printf "}, \"orders\": {"
    for (i = 0; i < 600; i++) {
      printf "%s\"N%d\": {\"carrier\": \"A\", \"value\": 100000,", (i > 0 ? "," : ""), i
      print "\"live_on\": \"2027-01-15\"}"
    }

    print "}}"
  }'
}

request false | "$PROGRAM" > unmarked.txt
request true | "$PROGRAM" > marked.txt

# A's notices on a Saturday or a Sunday move to the Friday, and nothing else changes.
awk '/^L[0-9]/ && substr($1, 2) % 3 {
    day = substr($2, 9) + 0
    if ((day - 1) % 7 >= 5) { $2 = sprintf("2027-02-%02d", day - (day - 1) % 7 + 4); moved++ }
  }

  { $1 = $1; print }
  END { exit moved != 228 }' unmarked.txt > expected
sort -o expected expected
awk '{ $1 = $1; print }' marked.txt | sort | diff expected -

# The report is in the order of the new dates.
awk '/^L[0-9]/ { print $2 }' marked.txt | sort -c
