// A board as a CSV file. Each department has a row, and each party has a column for its usage. The
// parties that have no row are the selling teams.
import csv
import decimal
import ./amounts { Amount }
import ./board { Board }
import ./company { Company, Department, Name, max_departments, max_teams }
import ./entries { Refusal, entered_amount, entered_board, entered_words, repeated_name }
import ./order { Order }

const first_headings: List<Text> = ["Department", "Column", "Cost", "Measure"]

// Without this mark at the start of a file, Excel misreads accented letters.
const byte_order_mark = "\u{feff}"

pub fn write_board(board: Board) -> Text {
  var out = csv.Writer.for_people(',')
  out.write_row(first_headings + board.company.names())
  for at, department in board.company.departments {
    Department { name, cost, measure, usage } = department
    facts: List<Text> = [name, "{board.order.columns[at] + 1}", decimal.text(cost, 2), measure]
    out.write_row(facts + usage.map(units => decimal.text(units, 2)))
  }

  byte_order_mark + out.take_text()
}

pub fn read_board(text: Str) -> Board {
  table = csv.rows(text, ',') catch error {
    fail Refusal { reason: "It isn't valid CSV, at line {error.line}." }
  }

  cells = table
    .map(row => row.map(cell => csv.unescape_formula(cell)))
    .filter(row => row.any(cell => not cell.is_blank()))
  users = read_users(cells.first() else [])
  rows = cells[1..]
  if rows.any(row => row.size != cells[0].size) {
    fail Refusal { reason: "Each row has to have as many cells as the first." }
  }

  names = rows.map(row => entered_words(row[0], "A name"))
  teams = users.filter(user => not names.has(user))
  if names.size > max_departments or teams.size > max_teams {
    fail Refusal { reason: "The board holds {max_departments} departments and {max_teams} teams." }
  }

  // Columns are found by name, so the rows can be sorted in a spreadsheet.
  usage_columns = (names + teams).map(name => {
    first_headings.size + (users.find(name) else fail Refusal { reason: "{name} has no column." })
  })

  departments = List.filled_by(rows.size, at => read_department(rows[at], at, usage_columns))
  entered_board(Company { departments, teams }, Order.ranked(rows.map(row => read_rank(row))))
}

fn read_users(headings: [Text]) -> List<Name> {
  if not headings.starts_with(first_headings) {
    fail Refusal { reason: "Its headings have to begin with {first_headings.join(", ")}." }
  }

  users = headings[first_headings.size..].map(heading => entered_words(heading, "A name"))
  if repeated_name(users.map(user => Text(user))) is some(name) {
    fail Refusal { reason: "{name} has two columns." }
  }

  users
}

fn read_department(row: [Text], position: Size, usage_columns: [Int]) -> Department {
  name = entered_words(row[0], "A name")
  usage: List<Amount> = usage_columns.map(column => entered_amount(row[column], "Usage of {name}"))
  if usage[position] > 0 {
    fail Refusal { reason: "Usage of {name} by itself has to be 0." }
  }

  cost = entered_amount(row[2], "The cost of {name}")
  Department { measure: entered_words(row[3], "The measure of {name}"), name, cost, usage }
}

fn read_rank(row: [Text]) -> Int {
  row[1].trim().to_int()
    else fail Refusal { reason: "The column of {row[0]} has to be a whole number." }
}
