# Notes

## Open questions about the spec
None.

## Rules that must always hold
1. Each new order excuses at most one old link, and a spent order excuses none. An order that's agreed
   for one link never excuses another, even if it goes unused. A link that has an agreed waiver, or
   whose last day is before `today`, takes no waiver but its agreed one.
2. A fee is waived only for an order of enough value, from the same carrier, within the permitted
   dates.
3. No link ends before its replacement's overlap is complete.
4. Every carrier gets its full notice. A notice that's been given keeps both of its dates. Any other is
   never in the past, and never on a Saturday or a Sunday if its carrier is `weekdays_only`.
5. The plan never costs more, in cents, than using no waivers. No other plan that keeps these rules is
   cheaper, and none that costs the same has fewer borrowed waivers.
6. Every link is in the plan once, and the totals add up to the cent.
7. If a planner follows a plan, records each notice as it falls due along with that link's waiver,
   and plans again later with nothing else changed, the cost is the old cost less the rent for the
   days between, to the cent.
8. If a planner moves a notice to its waiver day, and changes nothing else, the link is excused and
   costs less. They're told the first such later day, unless the link has ended.
9. A request gets no plan if an amount has a point between its thousands, or if the names of two
   carriers, two links or two orders differ only in white space at either end, or in whether an
   accented letter is one character or several.

## Other rules
- There's no longest wait for a waiver: an order worth 150 can keep a link of 4,000 a month running
  for 34 more months, to save 129.04.
- A waiver is all or nothing, and orders are never pooled or split. The day on which an order was
  signed plays no part.
- An agreed order that goes unused adds no overlap or double-running, unless it's in `replaced_by`.
- Borrowed waivers are counted over the whole plan. They include an agreed one that's used, if its order
  isn't in `replaced_by`, and a link that pays its fee borrows nothing.
- Where pairings cost the same and borrow as many waivers, the same request, listed in the same
  order, always gets the same one.
- A link that runs past its term goes on at the same charge with no fee, and still needs notice.
- The report lists a given notice by the day on which it was given, among those still to give.
- The earliest last day in a refusal may be before `today`, and then it gives no waiver day. It does
  give one even if another link will be refused next.
- Of several mistakes, one in the JSON is refused first. Then come twin names, waivers' periods,
  orders' carriers, each link's names and notice, and agreed orders, in that order.
- A wrong, missing or repeated field in the JSON is reported with the whole name of its link, order
  or carrier, and reads the same with or without escapes. So does an unknown field, apart from its
  line and column, which are those of the file as it's written.
- Names also look the same if Unicode holds them to be the same text, as it does a K and the Kelvin
  sign. White space is Unicode's too, so it includes a no-break space, but not a zero-width one.
