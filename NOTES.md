# Notes

## Open questions about the spec
None.

## Rules that must always hold
1. Each new order excuses at most one old link.
2. A fee is waived only for an order of enough value, from the same carrier, within the permitted
   dates.
3. No link ends before its replacement's overlap is complete.
4. The plan never costs more, in cents, than using no waivers. The plan without waivers keeps the
   given notices too, and charges every fee, even where a waiver is agreed.
5. No other plan that keeps these rules is cheaper.
6. Every carrier gets its full notice, and only a notice that's been given may be in the past.
7. Every link is in the plan once, and the totals add up to the cent.
8. No other plan that keeps these rules and costs the same has fewer borrowed waivers. A waiver is
   borrowed if its order isn't in that link's `replaced_by`.
9. A notice that's been given never moves: the plan keeps both of its dates.
10. A spent order excuses nothing. An order that's agreed for one link never excuses another, even
    if it goes unused, and that link takes no other order.
11. A link whose last day is before `today` takes no waiver but its agreed one.
12. If a planner follows a plan, records each notice as it falls due along with that link's waiver,
    and plans again later with nothing else changed, the cost is the old cost less the rent for the
    days between, to the cent.
13. The plan never says to give a `weekdays_only` carrier notice on a Saturday or a Sunday.
14. A request in which no carrier is marked `weekdays_only` gets exactly the output that it would if
    carriers couldn't be marked.
15. If a planner moves a notice to the day that its agreed waiver is said to need, and changes
    nothing else, the link is excused and costs less. They're told the first such later day, unless
    the link has ended.
16. A request gets no plan if an amount has a point between its thousands.
17. A request gets no plan if the names of two carriers, two links or two orders differ only in white
    space at either end, or in whether an accented letter is one character or several.

## Other rules
- A waiver is used only if it saves at least a cent. There's no other least saving, and no longest
  wait: an order worth 150 can keep a link of 4,000 a month running for 34 more months, to save
  129.04.
- A waiver is all or nothing, and orders are never pooled or split.
- An order counts however long ago it went live, unless it's spent or the carrier's dates rule it
  out. The day on which it was signed plays no part.
- An agreed order that goes unused adds no overlap or double-running, unless it's in `replaced_by`.
- An agreed waiver that's used counts as borrowed if its order isn't in `replaced_by`.
- A notice whose last day is too soon, for any reason, is refused with the one earliest day that
  meets its `notice_days`, `needed_until` and the overlap with each order in `replaced_by`. That day
  may be before `today`, and then the refusal gives no day for the agreed waiver.
- A refusal gives the day that an agreed waiver needs even if another link will be refused next. It
  gives none for an order that's agreed for two links.
- The report lists a given notice by the day on which it was given, among those still to give.
- Cost comes before borrowing, so a plan that's one cent cheaper wins, however many more waivers it
  borrows. They're counted over the whole plan, and a link that pays its fee borrows nothing.
- Any order in a link's `replaced_by` is its own, and an order can be the own order of several links.
- A link with no notice ends on the earliest day that gives its least cost, and takes an unused
  order that it may take if that ends it sooner for the same cost.
- Where pairings cost the same and borrow as many waivers, the same request, listed in the same
  order, always gets the same one.
- A link that runs past its term goes on at the same charge with no fee, and still needs notice.
- Days are calendar days, so a last day can fall on a weekend. So can a notice, unless the link's own
  carrier is `weekdays_only`. Then it's dated on the Friday before, for the same last day.
- A notice that was given on a weekend counts from that day, even with a `weekdays_only` carrier, and
  so does the earliest last day in its refusal.
- A wrong, missing or repeated field in the JSON is reported with the whole name of its link, order
  or carrier, and reads the same with or without escapes. So does an unknown field, apart from its
  line and column, which are those of the file as it's written.
- A name has to be spelled the same way everywhere, including its capitals.
- Names also look the same if Unicode holds them to be the same text, as it does a K and the Kelvin
  sign. White space is Unicode's too, so it includes a no-break space, but not a zero-width one.
- A request whose totals don't fit in 64 bits of cents, or with a link that can't end by 9999-12-31,
  is refused.
- A real backbone has a few hundred links at most, so the memory for many thousands needn't be cut.
