# Notes

## Open questions about the spec
1. **Does "minimize fees" count rent?** Fees alone are lowest if every link runs to the end of its
   term, which helps nobody. So the plan minimizes exit fees plus the rent of the old links, and it
   passes up a waiver that costs more to wait for than it saves. It also waits for any that saves a
   cent, however long that takes: an order worth 150 can keep a link of 4,000 a month running for 34
   more months, to save 129.04. The alternative is a least saving, or a longest wait.
2. **Is a link's replacement the order that carries its traffic, or the one that excuses its fee?**
   Both are. Planners name the first kind, from any carrier, and the library chooses the second.
   A link waits out its overlap with all of them.
3. **What is "enough value"?** A percentage, which the carrier sets, of the commitment that remains
   after the link's last day. The waiver is all or nothing, and orders are never pooled or split.
4. **What are "the permitted dates"?** A carrier may give a period in which the order has to go live
   and the link has to end, and a number of days after the order goes live by which the link has to
   end. The day on which an order was signed plays no part. So if a carrier gives no dates, an order
   that went live in 2015 excuses a link in 2027. The alternative is to count only orders that go
   live from `today` on.
5. **Which of several equally cheap plans is wanted?** The order in which links and orders are listed
   decides it, and that changes figures that planners read. A link may be excused by a spare order
   while its own replacement goes unused, and show 43,870.96 of double-running in place of 3,870.96.
   Another request leaves fees of 8,000 or of 6,000, with the difference in rent. The alternative is
   to prefer the lowest fees, or the least double-running, or a link's own replacement.

## Rules that must always hold
1. Each new order excuses at most one old link.
2. A fee is waived only for an order of enough value, from the same carrier, within the permitted
   dates.
3. No link ends before its replacement's overlap is complete.
4. The plan never costs more, in cents, than using no waivers.
5. No other plan that keeps these rules is cheaper.
6. Every carrier gets its full notice, and no notice date is in the past.
7. Every link is in the plan once, and the totals add up to the cent.

## Other rules
- A waiver is used only if it saves at least a cent.
- A link ends on the earliest day that gives its least cost, and takes an unused order if that ends
  it sooner for the same cost.
- Where pairings cost the same, the same request, listed in the same order, always gets the same
  one. It needn't pair a link with the order that carries its traffic.
- A link that runs past its term goes on at the same charge with no fee, and still needs notice.
- Days are calendar days, so notice can fall due on a weekend.
- A wrong, missing or repeated field in the JSON is reported with the name of its link, order or
  carrier.
- A name has to be spelled the same way everywhere, including its capitals.
- A request whose totals don't fit in 64 bits of cents, or with a link that can't end by 9999-12-31,
  is refused.
