# Reviews

## 2027-01-08, at 78d17b9

**No bug found.**

### What I tried
- 4,000 random requests of up to 7 links, against my own model that tries every day and pairing. They
  mixed weekday carriers, given notices, agreed and spent orders, windows, ties, leap days, dates
  before 1970 and charges from 0 to a billion. I followed each plan and planned again. All 7,268
  plans agreed to the cent, in the JSON and the report, and the model refused the same 366 requests.
- About 130 odd inputs: numbers and dates in every form, nulls, repeated and escaped names, control
  characters, other encodings, and a request that's cut short, doubled or inside another. Also a plan
  as input, a linked file and a full disk.
- The limits. 768 links of a billion a month for 10,000 years get a plan, and 769 are refused. On five
  shapes that are hard to pair, 300 links took at most 0.1 s, and 2,000 at most 20 s (README.md saw 15).
- The library, added to a new project as README.md says, with a `weekdays_only` carrier.

### For the owner to decide
Each of these follows a ticket or a written rule, but could cost a planner money. Unless it says
otherwise, `today` is 2027-04-15 and the overlap is 30 days. Carrier A is `weekdays_only` and waives at
100 percent. R0 is with A, costs 3,000 a month to 2028-04-30, needs 30 days' notice and is replaced by
N0. An order is with A, is worth 50,000 and goes live on 2027-04-01. "Under notice" means given on
2027-03-31, for 2027-04-30.

1. **The last day that a refusal gives can lose an agreed waiver.** R0 is under notice, N0 is with
   another carrier, and N1 is agreed for R0. N0 slips to 2027-04-10, and N1 to 2027-04-12. The refusal
   says "the earliest last day is 2027-05-09". With that day, R0 shows `- (N1 agreed, not used)` and
   pays 35,129.04. With 2027-05-11, it pays 193.55 more rent and no fee. If only N1 slips, nothing is
   refused, and R0 pays 36,000.00. The ticket asked only for the overlap with `replaced_by`, though
   NOTES.md says "every overlap". Should the planner be told the day that keeps the waiver?
2. **A waiver that wasn't recorded is promised again.** R0 is under notice. R1 is like it, but costs
   1,000 and has no notice. On 2027-04-30, N0 excuses R0. On 2027-05-01, R0 pays 36,000.00 and N0
   excuses R1, with no warning, though the carrier may have used N0 already. Should the report point
   out a waiver that's under notice and isn't recorded?
3. **Planning on a weekend can lose a waiver** (the open question in NOTES.md). N0 goes live on
   2027-05-02, and A's waiver is valid until 2027-05-31. On Friday 2027-04-30, R0 is excused. On the
   Saturday, it gives notice on Monday, ends on 2027-06-02 and pays 32,800.00. That looks right, since
   the Friday is gone, but the report doesn't say why the fee came back.
4. **A notice given on a weekend counts from that day.** R0 gave notice on Saturday 2027-04-10 for
   2027-05-10, and A's waiver is valid until 2027-05-10. The plan excuses R0, and saves 35,032.26. If
   A counts from the Monday, as the ticket says that it does, R0 ends two days after the offer
   closes. Should the report mark such a notice?
5. **A notice can be moved onto a public holiday.** `today` is 2027-03-01, and N0 goes live on
   2027-03-28. The notice moves from a Saturday to Good Friday, 2027-03-26. A carrier that's closed
   for Easter would count it from the Tuesday, three days too late.
6. **With no overlap, an order excuses a link that ends before it's live.** `overlap_days` is 0, and N0
   goes live on 2027-07-01. R0 ends on 2027-06-30, and its fee of 30,000.00 is waived. No day is left
   without service, but would a carrier waive that fee?

I also saw three things that the owner has settled: a wait of 34 months to save 129.04, a waiver for
an order from 2015, and a tie in which the order of listing makes double-running 25,403.22 or 2,903.22.

## 2027-01-08, at 8bbbf3e

**One small bug, in the text of a refusal.** I found no wrong plan.

### Bug: a refusal can garble a Greek name, and not say which link is meant
**Input.** Give a link a Greek name and a wrong fee, and save the request as Python does by default,
with a `\u` escape for each Greek letter:

    sed 's/MIL-VIE-100G/Θεσσαλονίκη-Λάρισα-2/; s/: 75/: 175/' examples/backbone.json |
      python3 -m json.tool | tmp/main

**The right answer** names the link. NOTES.md says that a wrong, missing or repeated field "is reported
with the name of its link, order or carrier". Without the escapes, the same request gets:

    commitments: "links.Θεσσαλονίκη-Λάρισα-2.exit_fee_percent": must be 0 to 100

**What the program did.** It exits with 1, and prints this, with no line number:

    commitments: "links.\x5cu0398\x5cu03b5\x5cu03c3\x5cu03c3\x5cu03b1\x5cu03bb\x5cu03bf\x5cu03bd\x5cu03af\x5cu03ba\x5cu03b7-\x5cu039b\x5cu03ac\x5cu03c1\x5cu03b9\x5cu03c3\x5cu0....exit_fee_percent": must be 0 to 100

That text isn't in the file, and a mistake in `Θεσσαλονίκη-Λάρισα-1` gets the very same message. A name
with 17 escaped letters is enough. It happens to orders too, and to the carrier
`Οργανισμός Τηλεπικοινωνιών` with a `weekdays_only` of `"yes"`, which TICKET.md says is refused by name.
A plain name is cut short too, but only after 100 characters.

### What I tried
I looked where the last review didn't.
- 600 random requests of 10 to 300 links, against my own solver. A quarter had charges so small that
  some days are free. Every date and amount agreed, and so did the least cost, the fewest borrowed
  waivers and the report's order. Shuffling the links and orders never changed the cost.
- I followed each of those through 12 more plans, dropping the links that had ended and marking their
  orders as spent. What had been paid and what was left always added up to the first cost.
- The tickets' promises about older requests, against builds of 0a54fce and a44e7c3. All 3,600 requests
  got the same report and JSON. 600 of them also got the same cost and saving from 6277d68.
- A caller of the library that removes links and orders between plans, and saves and reloads each
  request and plan. All 800 plans matched the command's.
- Lopsided requests. 300 links with 20,000 orders took 4 s, and the reverse 3 s. 1,000 links took
  under 3 s when each was replaced by every order, or had a term to the year 9999.
- Long and non-Latin names in refusals, European ways of writing numbers, the options, a slow pipe,
  and another locale and time zone.

### For the owner to decide
These go on from the six above, with the same R0, N0 and carrier A.

7. **A point between thousands is read as a decimal point.** N0's value is written `50.000` or
   `"50.000"`, as in much of Europe. It's taken as 50.00, so R0 pays 34,548.39, with no warning. A
   charge of `"3.000"` is taken as 3.00. Yet `"3.125"` is refused, and README.md allows "at most two
   decimal places". Should a third place be refused even when it's 0?
8. **A term that ends in mid-month isn't counted in whole months.** R0's term ends on 2028-04-15, N0 is
   worth 33,000, and A's waiver is valid until 2027-05-15. On that day just 11 months are left, but
   the plan counts 33,048.39 by calendar months. So N0 is too small, and R0 pays all of that. A carrier
   that bills from the 16th would count 33,000.00, and waive it. Do any carriers bill that way?
9. **An order that's listed twice excuses two links.** R1 is like R0, but is replaced by `"N0 "`, a copy
   of N0 with a space after its name. The report shows `N0` excusing both, and a saving of 69,096.78,
   half of which isn't real. The two Unicode spellings of `Zürich` do the same. Should names that look
   the same be refused?
10. **A window that's shorter than the overlap never waives anything.** The overlap is 60 days, and A's
    `window_days` is 30. R0 pays 33,096.78, and nothing says that no order could have excused it. A
    waiver whose period is empty is refused. Should this one be pointed out?
11. **One slip is reported a link at a time.** R0, R1 and R2 are under notice, and N0 replaces them all
    and slips to 2027-04-10. The refusal names only R0, so the planner may think that it's the only link
    whose overlap is cut short. Should it list them all?
12. **A fee of 37.5 percent can't be stated.** It's refused as not a whole number, a limit that
    README.md doesn't mention. Rounding it puts R0's fee out by about 170. Do any contracts need it?
