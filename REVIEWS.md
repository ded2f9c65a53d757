# Reviews

## 2027-01-08, at 78d17b9

**No bug found.**

### What I tried
- 4,000 random requests of up to 7 links, against my own model that tries every day and pairing. They
  mixed weekday carriers, given notices, agreed and spent orders, windows, ties, leap days, dates
  before 1970 and charges from 0 to a billion. I followed each plan and planned again. All 7,268
  plans agreed to the cent, in the JSON and the report, and the model refused the same 366 requests.
- About 130 odd inputs: numbers and dates in every form, nulls, repeated and escaped names, control
  characters, other encodings, and a request that's cut short, doubled or inside another. Also a plan
  as input, a linked file and a full disk.
- The limits. 768 links of a billion a month for 10,000 years get a plan, and 769 are refused. On five
  shapes that are hard to pair, 300 links took at most 0.1 s, and 2,000 at most 20 s (README.md saw 15).
- The library, added to a new project as README.md says, with a `weekdays_only` carrier.

### For the owner to decide
Each of these follows a ticket or a written rule, but could cost a planner money. Unless it says
otherwise, `today` is 2027-04-15 and the overlap is 30 days. Carrier A is `weekdays_only` and waives at
100 percent. R0 is with A, costs 3,000 a month to 2028-04-30, needs 30 days' notice and is replaced by
N0. An order is with A, is worth 50,000 and goes live on 2027-04-01. "Under notice" means given on
2027-03-31, for 2027-04-30.

1. **The last day that a refusal gives can lose an agreed waiver.** R0 is under notice, N0 is with
   another carrier, and N1 is agreed for R0. N0 slips to 2027-04-10, and N1 to 2027-04-12. The refusal
   says "the earliest last day is 2027-05-09". With that day, R0 shows `- (N1 agreed, not used)` and
   pays 35,129.04. With 2027-05-11, it pays 193.55 more rent and no fee. If only N1 slips, nothing is
   refused, and R0 pays 36,000.00. The ticket asked only for the overlap with `replaced_by`, though
   NOTES.md says "every overlap". Should the planner be told the day that keeps the waiver?
2. **A waiver that wasn't recorded is promised again.** R0 is under notice. R1 is like it, but costs
   1,000 and has no notice. On 2027-04-30, N0 excuses R0. On 2027-05-01, R0 pays 36,000.00 and N0
   excuses R1, with no warning, though the carrier may have used N0 already. Should the report point
   out a waiver that's under notice and isn't recorded?
3. **Planning on a weekend can lose a waiver** (the open question in NOTES.md). N0 goes live on
   2027-05-02, and A's waiver is valid until 2027-05-31. On Friday 2027-04-30, R0 is excused. On the
   Saturday, it gives notice on Monday, ends on 2027-06-02 and pays 32,800.00. That looks right, since
   the Friday is gone, but the report doesn't say why the fee came back.
4. **A notice given on a weekend counts from that day.** R0 gave notice on Saturday 2027-04-10 for
   2027-05-10, and A's waiver is valid until 2027-05-10. The plan excuses R0, and saves 35,032.26. If
   A counts from the Monday, as the ticket says that it does, R0 ends two days after the offer
   closes. Should the report mark such a notice?
5. **A notice can be moved onto a public holiday.** `today` is 2027-03-01, and N0 goes live on
   2027-03-28. The notice moves from a Saturday to Good Friday, 2027-03-26. A carrier that's closed
   for Easter would count it from the Tuesday, three days too late.
6. **With no overlap, an order excuses a link that ends before it's live.** `overlap_days` is 0, and N0
   goes live on 2027-07-01. R0 ends on 2027-06-30, and its fee of 30,000.00 is waived. No day is left
   without service, but would a carrier waive that fee?

I also saw three things that the owner has settled: a wait of 34 months to save 129.04, a waiver for
an order from 2015, and a tie in which the order of listing makes double-running 25,403.22 or 2,903.22.
