// The two calculations, set out so that an analyst can check them.
import ./amounts { dollars, percent, quantity }
import ./board { Board }
import ./mutual { Mutual }
import ./reciprocal { Reciprocal }
import ./year { Year }

// A table that's ready to show. The first cell of each row names it.
pub data Report { title: Text, headings: List<Text>, rows: List<List<Text>>, totals: List<Text> }

// What paying this much more than under full mutual service means for a team.
pub fn effect(difference: Int) -> Text {
  if difference == 0 { return "comes out even" }
  if difference < 0 { "gains {dollars(-difference)}" } else { "loses {dollars(difference)}" }
}

pub fn comparison_row(name: Str, charged: Int, full: Int) -> List<Text> {
  [name, dollars(charged), dollars(full), effect(charged - full)]
}

pub fn comparison(year: Year, mutual: Mutual) -> Report {
  roster = year.books.roster()
  var rows = List<List<Text>>()
  for team, party in roster.team_parties() {
    rows.push(comparison_row(roster.shown_name(party), year.finals[team], mutual.finals[team]))
  }

  Report {
    title: "Who gains and who loses",
    headings: ["Selling team", "This order", "Full mutual service", "Effect of the order"],
    rows,
    totals: ["Total", dollars(year.finals.sum()), dollars(mutual.finals.sum()), ""],
  }
}

// A row for each period, and a column for each department.
pub fn own_costs(year: Year) -> Report {
  roster = year.books.roster()
  count = roster.departments.size
  Report {
    title: "Own costs",
    headings: [Text("Period")] + List.filled_by(count, at => roster.shown_name(at)),
    rows: year.books.periods.map(period => {
      [period.shown_name()] + period.company.departments.map(department => dollars(department.cost))
    }),
    totals: [Text("Total")] + List.filled_by(count, at => dollars(year.own_cost(at))),
  }
}

// A row for each party, and a column for each step.
pub fn schedule(year: Year) -> Report {
  roster = year.books.roster()
  steps = year.order.left_to_right()
  rows = (steps + roster.team_parties()).map(party => {
    own = if roster.is_team(party) { 0 } else { year.own_cost(party) }
    charges = steps.map(from => year.charge(from, party))
    schedule_row(roster.shown_name(party), own, charges, own + charges.sum())
  })

  var headings: List<Text> = ["Charged to", "Own cost"]
  for from in steps { headings.push("From {roster.shown_name(from)}") }
  headings.push("In all")

  passed_on = steps.map(from => year.passed_on(from))
  totals = schedule_row("Total", year.books.total_cost(), passed_on, 0)
  Report { title: "This order, step by step", headings, rows, totals }
}

fn schedule_row(take name: Text, own: Int, charges: List<Int>, in_all: Int) -> List<Text> {
  var cells: List<Text> = [name]
  for amount in [own] + charges + [in_all] {
    cells.push(if amount == 0 { "" } else { dollars(amount) })
  }

  cells
}

// The right-hand side of the equation for a department's full cost, and its answer.
pub fn full_cost_equation(board: Board, mutual: Reciprocal, department: Size) -> Text {
  var equation = dollars(board.company.departments[department].cost)
  for from, usage in mutual.usage {
    if usage[department] == 0 { continue }
    share = "{quantity(usage[department])}/{quantity(usage.sum())}"
    equation.add(" + {share} of {board.company.shown_name(from)}")
  }

  "{equation} = {full_cost_text([mutual], department)}"
}

// The sum of a department's full costs in these periods.
pub fn full_cost_text(periods: [Reciprocal], department: Size) -> Text {
  too_large = "a sum too large to show"
  var sum = 0
  for period in periods {
    cost = period.full_costs[department] else return too_large
    sum = sum.checked_add(cost) else return too_large
  }

  dollars(sum)
}
