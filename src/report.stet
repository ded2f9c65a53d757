// Lays out a plan for people to read.
import unicode
import ./billing { Money }
import ./plan { Exit, Plan, Totals }

// Lists the links in the order in which notice is due, and then the totals.
pub fn render(plan: Plan) -> Text {
  "{exits_table(plan.exits)}\n{totals_table(plan)}\nWaivers save {amount(plan.saving)}.\n"
}

fn exits_table(exits: [Exit]) -> Text {
  var rows: List<List<Text>> = [
    ["Link", "Give notice", "Last day", "Excused by", "Rent", "Double-running", "Exit fee"],
  ]
  for exit in exits.sorted_by(exit => exit.notice_on) {
    rows.push([
      exit.link,
      if exit.notice_given { "{exit.notice_on} (given)" } else { "{exit.notice_on}" },
      "{exit.last_day}",
      waiver_cell(exit),
      amount(exit.rent),
      amount(exit.double_running),
      amount(exit.exit_fee),
    ])
  }

  unicode.format_table(rows, [:left, :left, :left, :left, :right, :right, :right])
}

fn waiver_cell(exit: Exit) -> Text {
  agreed = exit.agreed_waiver else return exit.excused_by else "-"
  if exit.excused_by is not none { return "{agreed} (agreed)" }
  waiver_day = exit.waiver_needs_last_day else return "- ({agreed} agreed, not used)"
  "- ({agreed} agreed, not used; needs last day {waiver_day})"
}

fn totals_table(plan: Plan) -> Text {
  rows: List<List<Text>> = [
    ["", "Rent", "Double-running", "Exit fees", "Rent and fees"],
    totals_row("This plan", plan.totals),
    totals_row("Without waivers", plan.without_waivers),
  ]

  unicode.format_table(rows, [:left, :right, :right, :right, :right])
}

fn totals_row(label: Str, totals: Totals) -> List<Text> {
  [
    label,
    amount(totals.rent),
    amount(totals.double_running),
    amount(totals.exit_fees),
    amount(totals.cost),
  ]
}

fn amount(money: Money) -> Text { money.text().with_commas() }
