# Moving Circuit Commitments

This is a library, with a small command, for planners who are retiring leased network links before
their contracts end. A carrier charges an exit fee for that, based on the rent that's still committed.
But it may *waive* the fee if you place a new order of enough value with it, and we then say that the
order *excuses* the link. Each order can excuse only one.

You list your links, your new orders and each carrier's conditions. The program pairs links with
orders for the least rent and fees together, and lets no link end until it has run beside its
replacement for long enough. It tells you when to give notice, what you'll pay while old and new links
both run, and which fees remain.

## Making a plan

In this request, which is [examples/two_links.json](examples/two_links.json), one new link from Geneva
to Vienna replaces two old ones that run through Milan.

```json
{
  "today": "2027-01-31",
  "overlap_days": 30,
  "carriers": {
    "Alpenlicht": { "waiver": { "min_value_percent": 100 } }
  },
  "links": {
    "GVA-MIL": {
      "carrier": "Alpenlicht", "monthly_charge": 3000, "term_end": "2028-04-30",
      "notice_days": 30, "replaced_by": ["GVA-VIE"]
    },
    "MIL-VIE": {
      "carrier": "Alpenlicht", "monthly_charge": 1000, "term_end": "2028-04-30",
      "notice_days": 60, "replaced_by": ["GVA-VIE"]
    }
  },
  "orders": {
    "GVA-VIE": { "carrier": "Alpenlicht", "value": 50000, "live_on": "2027-04-01" }
  }
}
```

Build the command, and give it the request:

```sh
stet build
tmp/main examples/two_links.json
```

```text
Link     Give notice  Last day    Excused by      Rent  Double-running   Exit fee
MIL-VIE  2027-03-01   2027-04-30  -           3,000.00        1,000.00  12,000.00
GVA-MIL  2027-03-31   2027-04-30  GVA-VIE     9,000.00        3,000.00       0.00

                      Rent  Double-running  Exit fees  Rent and fees
This plan        12,000.00        4,000.00  12,000.00      24,000.00
Without waivers  12,000.00        4,000.00  48,000.00      60,000.00

Waivers save 36,000.00.
```

The new link goes live on April 1, so both old ones run through April 30 to complete the overlap of 30
days. Their rent for those days is the *double-running* cost. The order can excuse only one of them,
so it goes to the one with the larger fee. [examples/backbone.json](examples/backbone.json) is a fuller
request, and in [its plan](examples/backbone.txt) two routes swap orders.

`--json` prints the plan as JSON, as in [examples/backbone.plan.json](examples/backbone.plan.json).
A link that isn't excused has no `excused_by`. With no file, the request is read from standard input.
The exit code is 1 for a mistake in the request, 2 for a wrong option or an unreadable file, and 3 if
output was lost.

## The request

`carriers`, `links` and `orders` are each listed by name, as in
[examples/backbone.json](examples/backbone.json). Fields in brackets are optional, and unknown ones
are refused.

- **Amounts** are in one currency, with at most two digits after the point. So `50.000` is refused,
  as a number or as text. A number with an exponent, such as `5.0000E4`, only has to be whole cents.
- **Percentages** are whole numbers.
- **Names** of two carriers, two links or two orders are refused if they differ only in white space at
  either end, or in whether an accented letter is one character or several. **Other look-alikes aren't
  caught,** such as a Latin and a Greek `A`, or a name with an invisible character in it. Capitals and
  accents tell names apart, and a reference has to match its name exactly.

| In | Field | Meaning |
|-|-|-|
| the request | `today` | The first day on which notice can be given. |
| | `overlap_days` | For how many days old and new links both run, counting the day when the new one goes live. |
| a carrier | [`waiver`] | Its conditions. Without them it waives nothing. |
| | [`weekdays_only`] | It takes notice only from Monday to Friday. The default is false. |
| a waiver | `min_value_percent` | The least value of an order, as a share of the commitment that remains after the link's last day. |
| | [`window_days`] | The link has to end at most this many days after the order goes live. |
| | [`valid_from`], [`valid_until`] | The order has to go live, and the link has to end, on or between these days. |
| a link | `carrier`, `monthly_charge` | The charge can be up to a billion, which keeps the arithmetic in 64 bits. |
| | `term_end` | The last day that's committed. |
| | `notice_days` | The least number of calendar days from giving notice to the link's last day. |
| | `replaced_by` | The orders that take over its traffic, from any carrier. With `[]`, it may end as soon as notice allows. |
| | [`exit_fee_percent`] | The fee, as a share of the remaining commitment, from 0 to the default of 100. |
| | [`overlap_days`] | An overlap for this link alone. |
| | [`needed_until`] | The link runs at least through this day. |
| | [`notice`] | Notice that you've already given. |
| | [`agreed_waiver`] | The order that the carrier has agreed to take for this link. |
| a notice | `given_on`, `last_day` | They're at least `notice_days` apart, and `given_on` isn't after `today`. |
| an order | `carrier`, `value`, `live_on` | Its value is all that it commits to the carrier. |
| | [`spent`] | It was used on a link that's no longer listed. The default is false. |

**An order is taken to be free unless it's marked `spent`, or agreed for a link.** It can excuse a
link however long ago it went live, unless the carrier's dates rule it out. That includes an order
that's only listed because a link is replaced by it.

## How the plan is chosen

A plan's cost is its rent and its exit fees together, and you get the cheapest. So a link may run on
for a while to wait for a waiver, if that saves at least a cent.

An order can excuse a link on another route. Such a waiver is *borrowed*, which means that its order
isn't in that link's `replaced_by`. Of all the cheapest plans, you get one with the fewest borrowed
waivers, so waivers stay on their own routes where that costs no more. Each link then ends on the
earliest day that gives its cost.

Among plans with the same cost and the same count, the order in which links and orders are listed may
still decide, and such plans can differ in their pairing, dates, fees and double-running.

Rent is counted from the day after `today` through a link's last day. Part of a calendar month is
charged by the day, and a fee is rounded to the nearest cent, with a half going up. Double-running
is the part of that rent that's paid while a replacement, or the excusing order, is live too. The new
orders' own charges are the same in every plan, and are left out.

## Notice on a weekday

If a carrier is marked `weekdays_only`, a notice that would fall on a Saturday or a Sunday is dated on
the Friday before. The last day stays where it is, and may be any day of the week, so name it in your
notice. **Public holidays aren't covered.**

If `today` is a Saturday or a Sunday, that Friday may be past. Then the notice is dated Monday at the
soonest, and the link ends at least `notice_days` after that. This can add a day or two of rent, or
miss a waiver's dates.

A notice that you've already given keeps its dates, even if it was given on a weekend.

## Planning again

Move `today` on, and record what you've done in each link:

```json
"notice": { "given_on": "2027-04-01", "last_day": "2027-06-30" },
"agreed_waiver": "GVA-MIL-400G"
```

- **A notice** keeps both of its dates, even if another day would be cheaper. With no agreed waiver,
  the link competes for any free order that can excuse it on its last day. Once that day is before
  `today`, it has no rent and takes no new waiver, so record its waiver by then, or its fee counts.
- **An agreed waiver** needs no notice. The link takes no other order, and no other link takes that
  one, even if it goes unused. The carrier's conditions and the overlap still apply, and the waiver
  has to save a cent. Otherwise the link pays its fee.
- **A spent order** excuses nothing, but still counts as a replacement, for overlap and
  double-running. When you drop an excused link from the request, mark its order as spent.

An agreed order is refused unless it's listed, unspent, with the link's carrier and agreed for just
one link.

The plan without waivers keeps your notices too, and charges every fee, even where a waiver is agreed.

The report shows `2027-04-01 (given)`, and `N0 (agreed)` or `- (N0 agreed, not used)`. An `Exit` has
`notice_given` and `agreed_waiver`, which the JSON leaves out where they don't apply.

### If a delivery slips

If a link is under notice and its agreed order goes unused, a later last day may keep the waiver. The
report then shows `- (N1 agreed, not used; needs last day 2027-05-11)`, and the `Exit` and its JSON have
`waiver_needs_last_day`. This *waiver day* is the first day on which the order would excuse the link.
There's none if the link would cost no less then, or its last day is before `today`. The plan keeps
your notice as it is, so ask the carrier for that day, record it and plan again.

A notice is refused if its last day is too soon for `notice_days`, `needed_until` or the overlap with
an order in `replaced_by`, as it can be after a delivery slips. The refusal gives the earliest last
day that meets them all, for you to ask of the carrier. If the link's agreed waiver would then need a
later day, the refusal adds `; its agreed waiver needs 2027-05-11`, and the `Problem` has that day as
`waiver_needs`. **No such day is given for a waiver that isn't agreed,** so plan with the new last day
before you ask for it.

## The library

Add this folder to your project with `stet add DIR net/commitments`, and `import net/commitments`.
Build a `Request`, or read one with `Request.from_json`, and call `commitments.plan(request)`. That
returns a `Plan`, or fails with a `Problem`. [examples/one_link.stet](examples/one_link.stet) is a
whole program, and [src/plan.stet](src/plan.stet) describes the result.

`Request.from_json` fails with a `json.Error`. Print that with `commitments.explain`, since its own
text cuts a name short at about 1,000 bytes.

## Limits

- **Months are calendar months, even if a term ends in mid-month.** At 3,000 a month, the 11 months
  from 2027-05-16 through 2028-04-15 count as 33,048.39, where a carrier that bills from the 16th would
  count 33,000.00. That can change a fee, or make an order just too small for a waiver.
- **A window that's too short for the overlap never waives anything, and nothing warns you.** An overlap
  of 60 days ends 59 days after the order goes live, so it needs a `window_days` of at least 59.
- **A refusal names only one mistake.** If one slipped order cuts short the overlap of three links,
  you're told of them one at a time, as you mend each.
- **It's meant for a backbone of a few hundred links.** On one core, 300 links and 300 orders with one
  carrier took 0.04 s, and 2,000 of each took up to 15 s. 10,000 of each across 20 carriers took 26 s
  and 800 MB. Memory is 8 bytes for each pair of a link and an order, even from different carriers, so
  20,000 of each take 3 GB.

## What's proved, and what's only tested

In short, the planning is proved for every request: a plan keeps the rules, and no plan that keeps
them is cheaper. Reading the request and printing the answer are only tested. `stet prove` checks the
proofs, and `stet test --scripts` runs the tests.

### Proved of every plan

**It leaves enough time.**
- Every link is in it once, with its full notice, and only a given notice is dated before `today`.
- No link ends before its `needed_until`, or before its overlap is complete with each order that takes
  its traffic or excuses its fee. With an overlap of 0, it may end the day before they go live.
- You're never told to give a `weekdays_only` carrier notice on a Saturday or a Sunday. A notice that
  would fall then is dated on the Friday before, or if that's past, the link ends later. Any other
  notice that's still to be given is dated exactly `notice_days` before the last day.

**Its waivers meet the carriers' conditions.**
- Each order excuses at most one link.
- A fee is waived only for an order of enough value, from the same carrier, within the permitted
  dates, and only if that saves at least a cent. Otherwise the contract's fee is charged.

**It keeps what you've already done.**
- A given notice keeps both of its dates. The plan says which notices are given, and repeats each
  link's agreed waiver.
- A spent order excuses nothing, and an order that's agreed for one link excuses no other. A link
  that has an agreed waiver, or whose last day is past, is only ever excused by its agreed order.

**It's the best plan.**
- It never costs more than using no waivers. Its fees are never higher than if each link ended as soon
  as it may, with no waivers.
- No plan that keeps these rules is cheaper, whatever its dates and its pairing, and none that costs
  the same has fewer borrowed waivers.
- Ending any one link sooner would break a rule or cost more, whether it paid its fee, kept its
  order or took an unused one.

**Its amounts add up.**
- A whole calendar month costs exactly the monthly charge, any run of days in a month is less than a
  cent from its exact share, and splitting a period gains and loses no cent.
- A link's double-running cost is its rent for just those days on which a replacement, or the
  excusing order, is live too. It's never more than the link's rent.
- The totals add up to the cent. The saving is measured against the cheapest plan with no waivers,
  in which each link ends as soon as it may.

As well as being proved, the two searches are checked on every call: the one for the cheapest pairing,
and the one for the fewest borrowed waivers at that cost.

### Proved of every request

Planning comes to an end, and doesn't panic. The request gets a plan unless it has one of these
mistakes, and then it's always refused:
- Two carriers, links or orders have the same name, once Stet's library has trimmed and normalized
  them.
- A name isn't listed, or a waiver's `valid_until` is before its `valid_from`.
- A notice was given after `today`, or its last day is too soon.
- An agreed order is spent, is with another carrier or is agreed for two links.
- A link can't end by 9999-12-31, or the cost without waivers doesn't fit in 64 bits of cents.

A refusal names a mistake that the request really has, in the link, order or carrier that it names.

If a notice's last day is too soon, the refusal gives the earliest that meets `notice_days`,
`needed_until` and the overlap with each order in `replaced_by`. The overlap with an agreed order from
another route isn't counted, and nor are a waiver's conditions. The waiver day that it adds is the one
that a plan would give after that move, and it adds none for an order that's agreed for two links.

### Proved of planning again

**Following a plan doesn't change what it costs.** Say that you record each notice that has fallen due,
along with that link's waiver, and change nothing else but `today`. Then none of those notices or
waivers is refused, and the new plan's cost is the old cost less the rent for the days between, to the
cent. Links with no notice yet may get other orders and dates, for the same total.

**Moving a notice to its waiver day keeps the waiver.** If you change nothing else, the notice isn't
refused, and the link is excused and costs less. If any later day would do that, you're told the first,
unless the link has ended.

In both cases, the limit of 64 bits applies to the new request too.

### Only tested

- Reading a request from JSON is only tested. That includes refusing `50.000`, and giving a whole name
  in a refusal.
- So are the report, the text of the JSON and of each refusal, the exit codes, and which days of a
  month get its odd cents.

Five tests also compare whole plans with a slow model that tries every date and pairing.

### Where the proofs stop

- They start at a `Request`, and end at a `Plan` or a `Problem`.
- They know only what you've recorded. An order that excused a link in an earlier plan can excuse
  another in the next, unless you mark it as agreed or spent.
- They count a notice from its own date, even on a public holiday, or if you gave it on a weekend to
  a `weekdays_only` carrier. The carrier may count from a later day.
- They assume that memory doesn't run out, and that Stet's own library keeps its claims. Stet doesn't
  prove all of its claims about sorting.
- They don't say how long planning takes, which of several mistakes is reported, or which plan you get
  when several tie on both cost and borrowed waivers.

## Finding your way around the code

| To see | Read |
|-|-|
| What callers can use | [commitments.stet](commitments.stet), and then `request`, `plan` and `problem` in src/ |
| How a plan is made | `plan` in [src/planner.stet](src/planner.stet), whose claims come first, and then each step in order |
| What the claims mean | [src/rules.stet](src/rules.stet), which has SPEC.md's promises, and its parts in src/rules/ |
| Why they hold | [src/proofs/](src/proofs), which has every lemma, and nothing that runs |
| The claims about planning again | [replanning_keeps_the_cost](src/proofs/replanning_keeps_the_cost.stet) and [waiver_day_keeps_the_waiver](src/proofs/waiver_day_keeps_the_waiver.stet) |
| The tests | The `.tests` files in src/, which share [src/samples.tests](src/samples.tests), and the scripts in test/ |

[NOTES.md](NOTES.md) lists the rules that must always hold, and the smaller ones that this page leaves out.
