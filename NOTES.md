# Notes

## Open questions about the spec
1. **Does "minimize fees" count rent?** Fees alone are lowest if every link runs to the end of its
   term, which helps nobody. So the plan minimizes exit fees plus the rent of the old links, and it
   passes up a waiver that costs more to wait for than it saves.
2. **Is a link's replacement the order that carries its traffic, or the one that excuses its fee?**
   Both are. Planners name the first kind, from any carrier, and the library chooses the second.
   A link waits out its overlap with all of them.
3. **What is "enough value"?** A percentage, which the carrier sets, of the commitment that remains
   after the link's last day. The waiver is all or nothing, and orders are never pooled or split.
4. **What are "the permitted dates"?** A carrier may give a period in which the order has to go live
   and the link has to end, and a number of days after the order goes live by which the link has to
   end. The day on which an order was signed plays no part.

## Rules that must always hold
1. Each new order excuses at most one old link.
2. A fee is waived only for an order of enough value, from the same carrier, within the permitted
   dates.
3. No link ends before its replacement's overlap is complete.
4. The plan never costs more, in cents, than using no waivers.
5. No other plan that keeps these rules is cheaper.
6. Every carrier gets its full notice, and no notice date is in the past.
7. Every link is in the plan once, and the totals add up to the cent.

## Other rules
- A waiver is used only if it saves at least a cent.
- A link ends on the earliest day that gives its least cost, and takes an unused order if that ends
  it sooner for the same cost.
- Where pairings cost the same, the same request always gets the same one. It needn't pair a link
  with the order that carries its traffic.
- A link that runs past its term goes on at the same charge with no fee, and still needs notice.
- Days are calendar days, so notice can fall due on a weekend.
- A name has to be spelled the same way everywhere, including its capitals.
- A request whose totals don't fit in 64 bits of cents, or with a link that can't end by 9999-12-31,
  is refused.
