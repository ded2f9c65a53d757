#!/bin/sh
# Plans 1,200 links, with and without weekdays_only on one of their two carriers.
set -eu

writer=$(cat "$(dirname "$0")/request.awk")

# Today is a Monday. Link i is needed until day i % 28 + 1 of March 2027, which starts on a Monday,
# and its notice falls on the same day of February, which does too.
request() {
  awk -v mark="$1" "$writer"'
    BEGIN {
      add_carrier("B")
      add_carrier("A", field("weekdays_only", mark) full_waiver())
      for (i = 0; i < 1200; i++) {
        needed = field("needed_until", quoted(sprintf("2027-03-%02d", i % 28 + 1)))
        add_link("L" i, (i % 3 ? "A" : "B"), 2000 + i, "2029-04-30", 28, "N" i % 600, needed)
      }

      for (i = 0; i < 600; i++) add_order("N" i, "A", 100000, "2027-01-15")
      print_request("2027-01-04", 30)
    }'
}

request false | "$PROGRAM" > unmarked.txt
request true | "$PROGRAM" > marked.txt

# A's notices on a Saturday or a Sunday move to the Friday, and nothing else changes.
awk '/^L[0-9]/ && substr($1, 2) % 3 {
    day = substr($2, 9) + 0
    if ((day - 1) % 7 >= 5) { $2 = sprintf("2027-02-%02d", day - (day - 1) % 7 + 4); moved++ }
  }

  { $1 = $1; print }
  END { exit moved != 228 }' unmarked.txt > expected
sort -o expected expected
awk '{ $1 = $1; print }' marked.txt | sort | diff expected -

# The report is in the order of the new dates.
awk '/^L[0-9]/ { print $2 }' marked.txt | sort -c
