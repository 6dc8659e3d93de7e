// A board as a CSV file. Each party has a column for its usage. A department has a row for each
// period, and a selling team has one row, with only its name and a mark.
import csv
import decimal
import unicode
import ./amounts { Amount, read_amount }
import ./books { Books, Period, first_period, max_periods }
import ./company { Company, Department, Name, max_departments, max_teams }
import ./direction { set_apart }
import ./entries {
  Refusal, entered_amount, entered_name, entered_words, entered_year, period_name, used_twice,
}
import ./names { find_match, first_clash, visible, without_matches }
import ./order { Order }
import ./year { Year }

// This column comes before the rest. A file that doesn't have it is of one period.
const period_heading = "Period"

const first_headings: List<Text> = ["Department", "Column", "Cost", "Measure"]

// What a selling team has under Column.
const team_mark = "team"

// Without this mark at the start of a file, Excel misreads accented letters.
const byte_order_mark = "\u{feff}"

pub fn write_board(year: Year) -> Text {
  roster = year.books.roster()
  headings = [Text(period_heading)] + first_headings + roster.names()
  var rows: List<List<Text>> = [headings]
  for period in year.books.periods {
    for at, department in period.company.departments {
      Department { name, cost, measure, usage } = department
      facts: List<Text> = [
        period.name,
        name,
        "{year.order.columns[at] + 1}",
        decimal.text(cost, 2),
        measure,
      ]
      rows.push(facts + usage.map(units => decimal.text(units, 2)))
    }
  }

  for name in roster.teams {
    var row: List<Text> = ["", name, team_mark]
    row.grow_by(headings.size - row.size, "")
    rows.push(row)
  }

  skipped = if year.books.names() == [first_period] { 1 } else { 0 }
  var out = csv.Writer.for_people(',')
  for row in rows { out.write_row(row[skipped..]) }

  byte_order_mark + out.take_text()
}

// If a file marks no team, the columns that have no row are taken for the teams. That's a guess,
// since a department's row may have been deleted, so the analyst has to be asked about `unmarked`.
pub type Opened { pub readonly year: Year, pub readonly unmarked: List<Name> }

// `cells` has all but the period, which is none if the file has no such column.
data Row { period: Text?, cells: List<Text> }

pub fn read_board(text: Str) -> Opened {
  table = csv.rows(text, ',') catch error {
    fail Refusal { reason: "It isn't valid CSV, at line {error.line}." }
  }

  cells = table
    .map(row => row.map(cell => csv.unescape_formula(cell)))
    .filter(row => row.any(cell => not cell.is_blank()))
  headings = cells.first() else []
  has_periods = headings.first() == period_heading
  users = read_users(if has_periods { headings[1..] } else { headings })
  if cells.any(row => row.size != headings.size) {
    fail Refusal { reason: "Each row has to have as many cells as the first." }
  }

  read_rows(users, cells[1..].map(row => if has_periods {
    Row { period: row[0], cells: row[1..] }
  } else {
    Row { period: none, cells: row }
  }))
}

spec fn is_marked(team: Name, rows: [Row]) -> Bool {
  any row in rows {
    is_team_row(row) and read_name(row) returns name and visible(name) == visible(team)
  }
}

// The row's period is this one but for invisible characters, or this one was named after it.
spec fn is_of_period(row: Row, period: Name) -> Bool {
  read_period(row) returns name
    and (visible(name) == visible(period)
      or entered_name(name, "The name") returns kept and kept == period)
}

// The row is the department's in that period, and has its cost written out.
spec fn gives_cost(row: Row, department: Department, period: Name) -> Bool {
  read_name(row) returns name
    and visible(name) == visible(department.name)
    and is_of_period(row, period)
    and has_cost(row, department.cost)
}

spec fn has_cost(row: Row, cost: Amount) -> Bool {
  row.cells.get(2) is some(cell) and not cell.is_blank() and read_amount(cell) == cost
}

spec fn gives_costs(rows: [Row], period: Period) -> Bool {
  every department in period.company.departments {
    any row in rows { gives_cost(row, department, period.name) }
  }
}

fn read_rows(users: [Name], rows: [Row]) -> Opened {
  // Nobody is a selling team unless the file marks it, or it's among those to ask about.
  claim if succeeds {
    every team in result.year.books.roster().teams {
      is_marked(team, rows) or result.unmarked.has(team)
    }
  }

  // No cost is made up. The file gives each department's, in every period.
  claim if succeeds {
    every period in result.year.books.periods { gives_costs(rows, period) }
  }

  department_rows = rows.filter(row => not is_team_row(row))
  sheets = sheets_of(department_rows)
  names = without_matches(department_rows.map(row => read_name(row)))
  marked = rows.filter(row => is_team_row(row)).map(row => read_team(row))
  prove every team in marked { is_marked(team, rows) }

  if first_clash(names + marked) is some(name) { fail used_twice(name) }

  if (names + marked).first_where(name => find_match(users, name) is none) is some(name) {
    fail Refusal { reason: "{set_apart(name)} has no column." }
  }

  teams = users.filter(user => find_match(names, user) is none)
  unmarked = teams.filter(team => find_match(marked, team) is none)
  if not marked.is_empty() and unmarked.first() is some(name) {
    fail Refusal { reason: "{set_apart(name)} has no row." }
  }

  if names.size > max_departments or teams.size > max_teams {
    fail Refusal { reason: "The board holds {max_departments} departments and {max_teams} teams." }
  }

  // Columns are found by name, so the rows can be sorted in a spreadsheet.
  usage_columns = (names + teams).map(name => {
    first_headings.size + (find_match(users, name) else panic("each party has a column"))
  })

  firsts = names.map(name => sheets[0].row_of(name))
  periods = sheets.map(sheet => {
    departments = List.filled_by(names.size, at => {
      row = sheet.row_of(names[at])
      check_shared_cells(row, firsts[at])
      (cost, usage) = read_figures(row, at, usage_columns)
      department = Department { name: names[at], cost, measure: read_measure(firsts[at]), usage }
      prove rows.has(row) and gives_cost(row, department, sheet.period)
      department
    })

    period = Period { name: sheet.period, company: Company { departments, teams } }
    prove gives_costs(rows, period)
    period
  })

  prove every period in periods { gives_costs(rows, period) }

  order = Order.ranked(firsts.map(row => read_rank(row)))
  Opened { year: entered_year(Books { periods }, order), unmarked }
}

// The rows of one period's departments.
data Sheet { period: Name, rows: List<Row> = [] }

spec fn Sheet.is_drawn_from(self, rows: [Row]) -> Bool {
  every row in @rows { rows.has(row) and is_of_period(row, @period) }
}

// There's at least one, and they're in the order that the periods first appear.
fn sheets_of(rows: [Row]) -> List<Sheet> {
  claim if succeeds {
    every sheet in result { sheet.is_drawn_from(rows) }
  }

  var sheets = List<Sheet>()
  for row in rows {
    period = read_period(row)
    known = sheets.map(sheet => sheet.period)
    at = find_match(known, period) else sheets.size
    if at == max_periods {
      fail Refusal { reason: "The board holds {max_periods} periods." }
    }

    if at == sheets.size {
      sheets.push(Sheet { period: period_name(period, known, none) })
    }

    sheets[at].rows.push(row)
  }

  for sheet in sheets {
    name = first_clash(sheet.rows.map(row => read_name(row))) else continue
    if sheet.rows[0].period is none { fail used_twice(name) }
    fail Refusal { reason: "{set_apart(name)} has two rows in {set_apart(sheet.period)}." }
  }

  if sheets.is_empty() { [Sheet { period: first_period }] } else { sheets }
}

fn Sheet.row_of(self, name: Str) -> Row {
  claim if succeeds {
    @rows.has(result) and read_name(result) returns found and visible(found) == visible(name)
  }

  at = find_match(@rows.map(row => read_name(row)), name)
    else fail Refusal { reason: "{set_apart(name)} has no row in {set_apart(@period)}." }
  @rows[at]
}

fn check_shared_cells(row: Row, first: Row) {
  for (cell, is_same) in [
    ("column", read_rank(row) == read_rank(first)),
    ("measure", visible(read_measure(row)) == visible(read_measure(first))),
  ] {
    if not is_same {
      period = set_apart(read_period(first))
      fail Refusal { reason: "The {cell} of {label_of(row)} has to be the same as in {period}." }
    }
  }
}

fn read_users(headings: [Text]) -> List<Name> {
  if not headings.starts_with(first_headings) {
    fail Refusal { reason: "Its headings have to begin with {first_headings.join(", ")}." }
  }

  users = headings[first_headings.size..].map(heading => entered_name(heading, "A name"))
  if first_clash(users) is some(name) {
    fail Refusal { reason: "{set_apart(name)} has two columns." }
  }

  users
}

fn read_name(row: Row) -> Name { entered_name(row.cells[0], "A name") }

fn has_period(row: Row) -> Bool {
  row.period is some(period) and not visible(period).is_empty()
}

fn read_period(row: Row) -> Name {
  period = row.period else return first_period
  if not has_period(row) {
    fail Refusal { reason: "{set_apart(read_name(row))} has a row with no period." }
  }

  entered_name(period, "The period of {set_apart(read_name(row))}")
}

// How a refusal names a department's row.
fn label_of(row: Row) -> Text {
  name = set_apart(read_name(row))
  if row.period is none { name } else { "{name} in {set_apart(read_period(row))}" }
}

fn is_team_row(row: Row) -> Bool { row.cells[1].trim().equals_no_case_ascii(team_mark) }

fn read_team(row: Row) -> Name {
  claim if succeeds { read_name(row) returns name and name == result }

  name = read_name(row)
  if has_period(row) {
    fail Refusal { reason: "{set_apart(name)} is a team, so its period has to be empty." }
  }

  if row.cells[2..].any(cell => not cell.is_blank()) {
    fail Refusal { reason: "{set_apart(name)} is a team, so the rest of its row has to be empty." }
  }

  name
}

// A department's cost and its usage.
fn read_figures(row: Row, position: Size, usage_columns: [Int]) -> (Amount, List<Amount>) {
  claim if succeeds { has_cost(row, result.0) }

  label = label_of(row)
  usage: List<Amount> =
    usage_columns.map(column => entered_amount(row.cells[column], "Usage of {label}"))
  if usage[position] > 0 {
    fail Refusal { reason: "Usage of {label} by itself has to be 0." }
  }

  if unicode.trim(row.cells[2]).is_empty() {
    fail Refusal { reason: "The cost of {label} is missing." }
  }

  (entered_amount(row.cells[2], "The cost of {label}"), usage)
}

fn read_measure(row: Row) -> Name {
  entered_words(row.cells[3], "The measure of {label_of(row)}")
}

fn read_rank(row: Row) -> Int {
  row.cells[1].trim().to_int()
    else fail Refusal { reason: "The column of {label_of(row)} has to be a whole number." }
}
