#!/bin/sh
# Plans 1,200 links, follows that plan for six months, and plans again.
set -eu

writer=$(cat "$(dirname "$0")/request.awk")

# Prints the request on the day $1, with each notice in the report $2 that's due by then, and that
# link's waiver. There are 900 orders, in four waves, and every link ends on a month's last day.
request() {
  awk -v today="$1" "$writer"'
    /^L[0-9]/ && $2 <= today {
      done[$1] = notice($2, $3) ($4 == "-" ? "" : field("agreed_waiver", quoted($4)))
    }

    END {
      add_carrier("A", full_waiver())
      for (i = 0; i < 1200; i++) {
        add_link("L" i, "A", 2000 + i, "2029-04-30", 80, "N" i % 900, done["L" i])
      }

      split("04 06 09 11", months)
      for (i = 0; i < 900; i++) add_order("N" i, "A", 100000, "2027-" months[1 + i % 4] "-01")
      print_request(today, 30)
    }' "$2"
}

request 2027-01-31 /dev/null | "$PROGRAM" > first.txt
request 2027-07-31 first.txt | "$PROGRAM" > again.txt

# The three waves that are under notice keep their dates and their orders.
awk '/^L[0-9]/ && $2 <= "2027-07-31" { print $1, $2, $3, $4 }' first.txt > due
awk '$3 == "(given)" { print $1, $2, $4, $5 }' again.txt | diff due -
[ "$(wc -l < due)" -eq 900 ]

# The cost falls by the rent from February through July.
tr -d , < first.txt | awk '
  /^L[0-9]/ {
    last_month = substr($3, 6, 2) + 0
    paid += (2000 + substr($1, 2)) * ((last_month < 7 ? last_month : 7) - 1)
  }

  /^This plan/ { printf "%.2f\n", $NF - paid }' > expected
tr -d , < again.txt | awk '/^This plan/ { print $NF }' | diff expected -
