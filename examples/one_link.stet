// Plans one link's exit through the library. In a project of your own, import net/commitments.
import time { Date }
import /commitments { Carrier, Link, Order, Request, Waiver }

fn date(text: Str) -> Date { Date.read(text) else panic("not a date") }

fn main() {
  link = Link {
    carrier: "Alpenlicht",
    monthly_charge: 4000,
    term_end: date("2029-04-30"),
    notice_days: 60,
    replaced_by: ["GVA-MIL-400G"],
  }

  order = Order { carrier: "Alpenlicht", value: 240_000, live_on: date("2027-04-01") }
  carrier = Carrier { waiver: Waiver { min_value_percent: 100 } }

  plan = commitments.plan(Request {
    today: date("2027-01-31"),
    overlap_days: 30,
    carriers: Map.of_pairs([("Alpenlicht", carrier)]),
    links: Map.of_pairs([("GVA-MIL-10G", link)]),
    orders: Map.of_pairs([("GVA-MIL-400G", order)]),
  })

  for exit in plan.exits {
    Console.print("Give notice for {exit.link} on {exit.notice_on}.")
  }

  Console.print("Waivers save {plan.saving}.")
}
