// The statements that explain a board: a summary, and one for each team and department.
import ./amounts { dollars, percent, quantity, signed_dollars }
import ./board { Board }
import ./mutual { Mutual }
import ./reciprocal { Reciprocal }
import ./routes { Route, amount_involving, trace_routes }
import ./search { gap }
import ./workings { Report, comparison, comparison_row, effect, full_cost_text }
import ./year { Year }

pub type Passage = words(Text) | report(Report)

pub data Statement { kind: Text, title: Text, amount: Int, passages: List<Passage> }

// With one period, a statement goes into its usage. With several, it lists the periods.
pub fn statements(year: Year, mutual: Mutual) -> List<Statement> {
  routes = year.sole_board().map(board => trace_routes(board)) else []
  teams = List.filled_by(year.finals.size, team => team_statement(year, mutual, routes, team))
  departments = year.order.left_to_right().map(at => department_statement(year, at))
  [summary(year, mutual)] + teams + departments
}

// The line that names the periods that a statement covers.
pub fn coverage(year: Year) -> Text {
  names = year.books.periods.map(period => period.shown_name()).join(", ")
  if year.books.has_several() { "Periods: {names}" } else { "Period: {names}" }
}

fn summary(year: Year, mutual: Mutual) -> Statement {
  total = year.books.total_cost()
  method =
    "The support departments cost {dollars(total)}. Each in turn shares out its own cost, and "
      + "all that it has been charged, in proportion to usage. It charges only the selling teams and "
      + "the departments in later columns, so every cent ends with a selling team."
  outcome = "Work for a department in the same column or an earlier one goes uncharged. Against a "
    + "calculation that counts such mutual service fully, this order puts "
    + "{dollars(gap(year.finals, mutual.finals))} on the wrong teams."
  rounding =
    "Each charge is rounded to a whole cent, so a difference of a few cents may be just that."

  Statement {
    kind: "Summary",
    title: "Support costs",
    amount: total,
    passages: [
      :words(method),
      :words(outcome),
      :report(comparison(year, mutual)),
      :words(rounding),
    ],
  }
}

// `routes` are those of the year's only period, and are empty if it has several.
fn team_statement(year: Year, mutual: Mutual, routes: [Route], team: Size) -> Statement {
  roster = year.books.roster()
  name = roster.shown_name(roster.party_of_team(team))
  (charged, full) = (year.finals[team], mutual.finals[team])
  opening = "{name} is charged {dollars(charged)}. With mutual service counted fully it would be "
    + "charged {dollars(full)}, so in this order it {effect(charged - full)}."

  var passages: List<Passage> = [:words(opening)]
  if year.sole_board() is some(board) {
    passages.append(team_in_detail(board, mutual.periods[0], routes, team))
  } else {
    passages.push(:report(team_by_period(year, mutual, team)))
  }

  Statement { kind: "Selling team", title: name, amount: charged, passages }
}

fn team_by_period(year: Year, mutual: Mutual, team: Size) -> Report {
  Report {
    title: "Period by period",
    headings: ["Period", "This order", "Counted fully", "Difference"],
    rows: List.filled_by(year.boards.size, at => {
      comparison_row(
        year.books.periods[at].shown_name(),
        year.boards[at].finals[team],
        mutual.periods[at].finals[team],
      )
    }),
    totals: comparison_row("Total", year.finals[team], mutual.finals[team]),
  }
}

fn team_in_detail(board: Board, mutual: Reciprocal, routes: [Route], team: Size) -> List<Passage> {
  party = board.company.party_of_team(team)
  lines = board.order.left_to_right()
    .filter(from => board.company.usage(from, party) > 0)
    .map(from => Line {
      from,
      usage: board.company.usage(from, party),
      charged: board.charges.rows[from][party],
      full: mutual.lines[team][from],
    })

  var passages: List<Passage> = [:report(services(board, lines))]
  if lines.max_by(line => (line.charged - line.full).abs()) is some(line)
      and line.charged != line.full {
    passages.push(:words(explain_difference(board, mutual, line)))
  }

  passages.push(:report(origins(board, routes.filter(route => route.end() == party))))
  passages
}

// A team's usage of one department, and its charge for that by each calculation.
data Line { from: Size, usage: Int, charged: Int, full: Int }

fn services(board: Board, lines: [Line]) -> Report {
  var rows = List<List<Text>>()
  for line in lines {
    measure = board.company.departments[line.from].shown_measure()
    usage = "{quantity(line.usage)} of {quantity(board.chargeable(line.from))} {measure}"
    rows.push(service_row(board.company.shown_name(line.from), usage, line.charged, line.full))
  }

  Report {
    title: "What it's charged for",
    headings: ["From", "Chargeable usage", "This order", "Counted fully", "Difference"],
    rows,
    totals: service_row("Total", "", lines.sum(it => it.charged), lines.sum(it => it.full)),
  }
}

fn service_row(name: Str, usage: Str, charged: Int, full: Int) -> List<Text> {
  [name, usage, dollars(charged), dollars(full), signed_dollars(charged - full)]
}

fn explain_difference(board: Board, mutual: Reciprocal, line: Line) -> Text {
  name = board.company.shown_name(line.from)
  "The largest difference is in the charge from {name}. In this order it shares "
    + "{dollars(board.passed_on(line.from))} among the users to its right, and this team takes "
    + "{percent(line.usage, board.chargeable(line.from))}. Counted fully, it shares "
    + "{full_cost_text([mutual], line.from)} among users on both sides, and this team takes "
    + "{percent(line.usage, mutual.usage[line.from].sum())}."
}

fn origins(board: Board, routes: [Route]) -> Report {
  var rows = List<List<Text>>()
  for origin in board.order.left_to_right() {
    own = routes.filter(route => route.origin() == origin)
    if not own.is_empty() { rows.push(origin_row(board.company.shown_name(origin), own)) }
  }

  Report {
    title: "Whose costs those were at first",
    headings: ["Department", "Came directly", "Came through others", "In all"],
    rows,
    totals: origin_row("Total", routes),
  }
}

fn origin_row(name: Str, routes: [Route]) -> List<Text> {
  in_all = amount_involving(routes, :everything)
  direct = routes.filter(route => route.stops.size == 2).sum(route => route.amount)
  [name, dollars(direct), dollars(in_all - direct), dollars(in_all)]
}

fn department_statement(year: Year, department: Size) -> Statement {
  (name, passed_on) = (year.books.roster().shown_name(department), year.passed_on(department))
  opening = "{name} is in column {year.order.columns[department] + 1} of "
    + "{year.order.column_count()}. It costs {dollars(year.own_cost(department))} and is charged "
    + "{dollars(year.received_by(department))}, so it passes on {dollars(passed_on)}."

  var passages: List<Passage> = [:words(opening)]
  if year.sole_board() is some(board) {
    passages.append(department_in_detail(board, department))
  } else {
    passages.push(:report(department_by_period(year, department)))
  }

  Statement { kind: "Support department", title: name, amount: passed_on, passages }
}

fn department_by_period(year: Year, department: Size) -> Report {
  Report {
    title: "Period by period",
    headings: ["Period", "Own cost", "Charges received", "Passed on"],
    rows: List.filled_by(year.boards.size, at => {
      passing_row(year.books.periods[at].shown_name(), year.only(at), department)
    }),
    totals: passing_row("Total", year, department),
  }
}

fn passing_row(name: Str, year: Year, department: Size) -> List<Text> {
  [
    name,
    dollars(year.own_cost(department)),
    dollars(year.received_by(department)),
    dollars(year.passed_on(department)),
  ]
}

fn department_in_detail(board: Board, department: Size) -> List<Passage> {
  [
    :report(incoming(board, department)),
    :report(outgoing(board, department)),
    :words(explain_uncharged(board, department)),
  ]
}

fn incoming(board: Board, department: Size) -> Report {
  var rows: List<List<Text>> = [["Own cost", dollars(board.company.departments[department].cost)]]
  for from in board.order.left_to_right() {
    amount = board.charges.rows[from][department]
    if amount > 0 {
      rows.push(["From {board.company.shown_name(from)}", dollars(amount)])
    }
  }

  Report {
    title: "What it has to pass on",
    headings: ["Source", "Amount"],
    rows,
    totals: ["Total", dollars(board.passed_on(department))],
  }
}

fn outgoing(board: Board, department: Size) -> Report {
  (facts, whole) = (board.company.departments[department], board.chargeable(department))
  var rows = List<List<Text>>()
  for user, usage in facts.usage {
    if usage == 0 or not board.order.is_right_of(user, department) { continue }
    charge = dollars(board.charges.rows[department][user])
    rows.push([board.company.shown_name(user), quantity(usage), percent(usage, whole), charge])
  }

  Report {
    title: "Whom it charges",
    headings: ["User", "Usage in {facts.shown_measure()}", "Share", "Charge"],
    rows,
    totals: ["Total", quantity(whole), percent(whole, whole), dollars(board.passed_on(department))],
  }
}

fn explain_uncharged(board: Board, department: Size) -> Text {
  usage = board.company.departments[department].usage
  skipped = board.order.left_to_right()
    .filter(user => usage[user] > 0 and not board.order.is_right_of(user, department))
    .map(user => board.company.shown_name(user))
  if skipped.is_empty() { return "None of its work goes uncharged." }

  "It can't charge {skipped.join(" or ")}, since it charges only to its right. So "
    + "{percent(board.uncharged(department), usage.sum())} of its work goes uncharged."
}
