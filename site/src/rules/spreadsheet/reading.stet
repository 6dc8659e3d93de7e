// Makes a board from the rows of a file.
part of spreadsheet

// If a file marks no team, the columns that have no row are taken for the teams. That's a guess,
// since a department's row may have been deleted, so the analyst has to be asked about `unmarked`.
pub type Opened { pub readonly year: Year, pub readonly unmarked: List<Name> }

pub fn read_board(text: Str) -> Opened {
  table = csv.rows(text, ',') catch error {
    fail Refusal { reason: "It isn't valid CSV, at line {error.line}." }
  }

  cells = table
    .map(row => row.map(cell => csv.unescape_formula(cell)))
    .filter(row => row.any(cell => not cell.is_blank()))
  headings = cells.first() else []
  has_period_column = headings.first() == period_heading
  users = read_users(if has_period_column { headings[1..] } else { headings })
  if cells.any(row => row.size != headings.size) {
    fail Refusal { reason: "Each row has to have as many cells as the first." }
  }

  read_rows(users, cells[1..].map(row => if has_period_column {
    Row(row[0], row[1..])
  } else {
    Row(none, row)
  }))
}

fn read_rows(users: [Name], rows: [Row]) -> Opened {
  // Nobody is a selling team unless the file marks it, or it's among those to ask about.
  claim if succeeds {
    every team in result.year.books.roster().teams {
      is_marked(team, rows) or result.unmarked.has(team)
    }
  }

  // No cost is made up. The file gives each department's, in every period.
  claim if succeeds {
    every period in result.year.books.periods { gives_costs(rows, period) }
  }

  department_rows = rows.filter(row => not is_team_row(row))
  sheets = sheets_of(department_rows)
  names = without_matches(department_rows.map(row => read_name(row)))
  marked = rows.filter(row => is_team_row(row)).map(row => read_team(row))
  prove every team in marked { is_marked(team, rows) }

  if first_clash(names + marked) is some(name) { fail used_twice(name) }

  if (names + marked).first_where(name => find_match(users, name) is none) is some(name) {
    fail Refusal { reason: "{set_apart(name)} has no column." }
  }

  teams = users.filter(user => find_match(names, user) is none)
  unmarked = teams.filter(team => find_match(marked, team) is none)
  if not marked.is_empty() and unmarked.first() is some(name) {
    fail Refusal { reason: "{set_apart(name)} has no row." }
  }

  if names.size > max_departments or teams.size > max_teams {
    fail Refusal { reason: "The board holds {max_departments} departments and {max_teams} teams." }
  }

  // Columns are found by name, so the rows can be sorted in a spreadsheet.
  usage_columns = (names + teams).map(name => {
    Int(find_match(users, name) else panic("each party has a column"))
  })

  firsts = names.map(name => sheets[0].row_of(name))
  periods = sheets.map(sheet => {
    departments = List.filled_by(names.size, at => {
      row = sheet.row_of(names[at])
      check_shared_cells(row, firsts[at])
      (cost, usage) = read_figures(row, at, usage_columns)
      department = Department { name: names[at], cost, measure: read_measure(firsts[at]), usage }
      prove rows.has(row) and gives_cost(row, department, sheet.period)
      department
    })

    period = Period { name: sheet.period, company: Company { departments, teams } }
    prove gives_costs(rows, period)
    period
  })

  prove every period in periods { gives_costs(rows, period) }

  order = Order.ranked(firsts.map(row => read_rank(row)))
  Opened { year: entered_year(Books { periods }, order), unmarked }
}

// The rows of one period's departments.
data Sheet { period: Name, rows: List<Row> = [] }

// There's at least one, and they're in the order that the periods first appear.
fn sheets_of(rows: [Row]) -> List<Sheet> {
  claim if succeeds {
    every sheet in result { sheet.is_drawn_from(rows) }
  }

  var sheets = List<Sheet>()
  for row in rows {
    period = read_period(row)
    known = sheets.map(sheet => sheet.period)
    at = find_match(known, period) else sheets.size
    if at == max_periods {
      fail Refusal { reason: "The board holds {max_periods} periods." }
    }

    if at == sheets.size {
      sheets.push(Sheet { period: period_name(period, known, none) })
    }

    sheets[at].rows.push(row)
  }

  for sheet in sheets {
    name = first_clash(sheet.rows.map(row => read_name(row))) else continue
    if sheet.rows[0].period is none { fail used_twice(name) }
    fail Refusal { reason: "{set_apart(name)} has two rows in {set_apart(sheet.period)}." }
  }

  if sheets.is_empty() { [Sheet { period: first_period }] } else { sheets }
}

fn Sheet.row_of(self, name: Str) -> Row {
  claim if succeeds {
    @rows.has(result) and read_name(result) returns found and visible(found) == visible(name)
  }

  at = find_match(@rows.map(row => read_name(row)), name)
    else fail Refusal { reason: "{set_apart(name)} has no row in {set_apart(@period)}." }
  @rows[at]
}

fn check_shared_cells(row: Row, first: Row) {
  for (cell, is_same) in [
    ("column", read_rank(row) == read_rank(first)),
    ("measure", visible(read_measure(row)) == visible(read_measure(first))),
  ] {
    if not is_same {
      period = set_apart(read_period(first))
      fail Refusal { reason: "The {cell} of {label_of(row)} has to be the same as in {period}." }
    }
  }
}

fn read_users(headings: [Text]) -> List<Name> {
  if not headings.starts_with(first_headings) {
    fail Refusal { reason: "Its headings have to begin with {first_headings.join(", ")}." }
  }

  users = headings[first_headings.size..].map(heading => entered_name(heading, "A name"))
  if first_clash(users) is some(name) {
    fail Refusal { reason: "{set_apart(name)} has two columns." }
  }

  users
}
