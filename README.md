# Moving Circuit Commitments

A library, with a small command, that cuts the exit fees on leased network links by moving their
remaining commitments to new orders. It pairs retiring links with orders for the least rent and fees
together, and returns notice dates, double-running costs and the penalties that remain.

## The command

    stet build
    tmp/main examples/backbone.json

```text
Link          Give notice  Last day    Excused by         Rent  Double-running   Exit fee
MIL-VIE-100G  2027-04-01   2027-06-30  GVA-MIL-400G  45,000.00       27,000.00       0.00
GVA-MIL-10G   2027-05-01   2027-06-30  MIL-VIE-400G  20,000.00       12,000.00       0.00
HAM-CPH-10G   2027-05-01   2027-05-31  -             10,002.00        2,500.50  15,003.00

                      Rent  Double-running   Exit fees  Rent and fees
This plan        75,002.00       41,500.50   15,003.00      90,005.00
Without waivers  67,002.00       15,500.50  273,003.00     340,005.00

Waivers save 250,000.00.
```

Here the Milan–Vienna order is too small to excuse the old link on its own route. So the two links
swap orders, and Geneva–Milan runs for two more months to wait for it.

`--json` prints the plan as JSON. With no file, the request is read from standard input. The exit
code is 1 for a mistake in the request, 2 for a wrong option or an unreadable file, and 3 if output
was lost.

## The library

Add this folder to your project with `stet add DIR net/commitments`, and `import net/commitments`.
Build a `Request`, or read one with `Request.from_json`, and call `commitments.plan(request)`. That
returns a `Plan`, or fails with a `Problem`. [examples/one_link.stet](examples/one_link.stet) is a
whole program, and [src/plan.stet](src/plan.stet) describes the result.

## The request

`carriers`, `links` and `orders` are each listed by name, as in
[examples/backbone.json](examples/backbone.json). Amounts are in one currency, with at most two
decimal places. Fields in brackets are optional, and unknown ones are refused.

| In | Field | Meaning |
|-|-|-|
| the request | `today` | The first day on which notice can be given. |
| | `overlap_days` | For how many days old and new links both run, counting the day when the new one goes live. |
| a carrier | [`waiver`] | Its conditions. Without them it waives nothing. |
| a waiver | `min_value_percent` | The least value of an order, as a share of the commitment that remains after the link's last day. |
| | [`window_days`] | The link has to end at most this many days after the order goes live. |
| | [`valid_from`], [`valid_until`] | The order has to go live, and the link has to end, on or between these days. |
| a link | `carrier`, `monthly_charge` | The charge can be up to a billion, which keeps the arithmetic in 64 bits. |
| | `term_end` | The last day that's committed. |
| | `notice_days` | The days from giving notice to the link's last day. |
| | `replaced_by` | The orders that take over its traffic, from any carrier. With `[]`, it may end as soon as notice allows. |
| | [`exit_fee_percent`] | The fee, as a share of the remaining commitment, from 0 to the default of 100. |
| | [`overlap_days`] | An overlap for this link alone. |
| | [`needed_until`] | The link runs at least through this day. |
| an order | `carrier`, `value`, `live_on` | Its value is all that it commits to the carrier. |

Rent is counted from the day after `today` through a link's last day. Part of a calendar month is
charged by the day, and a fee is rounded to the nearest cent, with a half going up. Double-running
is the part of that rent that's paid while a replacement, or the excusing order, is live too. The new
orders' own charges are the same in every plan, and are left out.

On one core, 300 links and 300 orders with one carrier took 0.04 s, and 2,000 of each took up to 7 s.
10,000 of each across 20 carriers took 26 s and 800 MB.

## What's proved, checked and tested

[src/rules.stet](src/rules.stet) states the rules, and [src/planner.stet](src/planner.stet) claims them.

**Proved** of every plan that the library returns:
- Every link is in it once, with its full notice, and no notice date is before `today`.
- No link ends while it's needed, or before its overlap is complete with each order that takes its
  traffic or excuses its fee.
- A fee is waived only for an order of enough value, from the same carrier, within the permitted
  dates. Otherwise the contract's fee is charged.
- The totals add up to the cent, and the saving is measured against the cheapest plan with no waivers.

**Checked on every call.** The search for a pairing isn't proved. Its answer is checked, and a wrong
one would panic. It's proved that once the check passes:
- Each order excuses at most one link.
- The plan never costs more than using no waivers, and its fees are never higher either.
- No plan that keeps the rules is cheaper, whatever its dates and its pairing.

**Only tested:** that a sound request gets a plan and a mistaken one is refused, the formula for rent
by the day (which the proofs take as given), the double-running costs, and reading and printing. One
test compares whole plans with a slow model that tries every date and pairing.
