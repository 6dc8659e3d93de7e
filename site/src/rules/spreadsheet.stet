// A board as a CSV file. Each party has a row, and a column for its usage. A selling team's row has
// only its name and a mark.
import csv
import decimal
import ./amounts { Amount }
import ./board { Board }
import ./books { Books }
import ./company { Company, Department, Name, max_departments, max_teams }
import ./entries {
  Refusal, entered_amount, entered_name, entered_words, entered_year, repeated_name, used_twice,
  visible,
}
import ./order { Order }
import ./year { Year }

const first_headings: List<Text> = ["Department", "Column", "Cost", "Measure"]

// What a selling team has under Column.
const team_mark = "team"

// Without this mark at the start of a file, Excel misreads accented letters.
const byte_order_mark = "\u{feff}"

pub fn write_board(board: Board) -> Text {
  var out = csv.Writer.for_people(',')
  headings = first_headings + board.company.names()
  out.write_row(headings)
  for at, department in board.company.departments {
    Department { name, cost, measure, usage } = department
    facts: List<Text> = [name, "{board.order.columns[at] + 1}", decimal.text(cost, 2), measure]
    out.write_row(facts + usage.map(units => decimal.text(units, 2)))
  }

  for name in board.company.teams {
    var row: List<Text> = [name, team_mark]
    row.grow_by(headings.size - row.size, "")
    out.write_row(row)
  }

  byte_order_mark + out.take_text()
}

// If a file marks no team, the columns that have no row are taken for the teams. That's a guess,
// since a department's row may have been deleted, so the analyst has to be asked about `unmarked`.
pub type Opened { pub readonly year: Year, pub readonly unmarked: List<Name> }

pub fn read_board(text: Str) -> Opened {
  table = csv.rows(text, ',') catch error {
    fail Refusal { reason: "It isn't valid CSV, at line {error.line}." }
  }

  cells = table
    .map(row => row.map(cell => csv.unescape_formula(cell)))
    .filter(row => row.any(cell => not cell.is_blank()))
  users = read_users(cells.first() else [])
  rows = cells[1..]
  if rows.any(row => row.size != cells[0].size) {
    fail Refusal { reason: "Each row has to have as many cells as the first." }
  }

  read_rows(users, rows)
}

spec fn is_marked(team: Name, rows: [List<Text>]) -> Bool {
  any row in rows {
    is_team_row(row) and read_name(row) returns name and visible(name) == visible(team)
  }
}

fn read_rows(users: [Name], rows: [List<Text>]) -> Opened {
  // Nobody is a selling team unless the file marks it, or it's among those to ask about.
  claim if succeeds {
    every team in result.year.books.roster().teams {
      is_marked(team, rows) or result.unmarked.has(team)
    }
  }

  department_rows = rows.filter(row => not is_team_row(row))
  names = department_rows.map(row => read_name(row))
  marked = rows.filter(row => is_team_row(row)).map(row => read_team(row))
  prove every team in marked { is_marked(team, rows) }

  if repeated_name(names + marked) is some(name) { fail used_twice(name) }

  if (names + marked).first_where(name => find_name(users, name) is none) is some(name) {
    fail Refusal { reason: "{name} has no column." }
  }

  teams = users.filter(user => find_name(names, user) is none)
  unmarked = teams.filter(team => find_name(marked, team) is none)
  if not marked.is_empty() and unmarked.first() is some(name) {
    fail Refusal { reason: "{name} has no row." }
  }

  if names.size > max_departments or teams.size > max_teams {
    fail Refusal { reason: "The board holds {max_departments} departments and {max_teams} teams." }
  }

  // Columns are found by name, so the rows can be sorted in a spreadsheet.
  usage_columns = (names + teams).map(name => {
    first_headings.size + (find_name(users, name) else panic("each party has a column"))
  })

  departments =
    List.filled_by(names.size, at => read_department(department_rows[at], at, usage_columns))
  order = Order.ranked(department_rows.map(row => read_rank(row)))
  Opened { year: entered_year(Books(Company { departments, teams }), order), unmarked }
}

fn find_name(names: [Name], name: Str) -> Size? {
  wanted = visible(name)
  names.find_where(other => visible(other) == wanted)
}

fn read_users(headings: [Text]) -> List<Name> {
  if not headings.starts_with(first_headings) {
    fail Refusal { reason: "Its headings have to begin with {first_headings.join(", ")}." }
  }

  users = headings[first_headings.size..].map(heading => entered_name(heading, "A name"))
  if repeated_name(users) is some(name) { fail Refusal { reason: "{name} has two columns." } }

  users
}

fn read_name(row: [Text]) -> Name { entered_name(row[0], "A name") }

fn is_team_row(row: [Text]) -> Bool { row[1].trim().equals_no_case_ascii(team_mark) }

fn read_team(row: [Text]) -> Name {
  claim if succeeds { read_name(row) returns name and name == result }

  name = read_name(row)
  if row[2..].any(cell => not cell.is_blank()) {
    fail Refusal { reason: "{name} is a team, so the rest of its row has to be empty." }
  }

  name
}

fn read_department(row: [Text], position: Size, usage_columns: [Int]) -> Department {
  name = read_name(row)
  usage: List<Amount> = usage_columns.map(column => entered_amount(row[column], "Usage of {name}"))
  if usage[position] > 0 {
    fail Refusal { reason: "Usage of {name} by itself has to be 0." }
  }

  cost = entered_amount(row[2], "The cost of {name}")
  Department { measure: entered_words(row[3], "The measure of {name}"), name, cost, usage }
}

fn read_rank(row: [Text]) -> Int {
  row[1].trim().to_int()
    else fail Refusal { reason: "The column of {row[0]} has to be a whole number." }
}
