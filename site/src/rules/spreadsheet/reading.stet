// Makes a board from a file. One with several faults is refused for the first that's found, so the
// order of these steps shows.
part of spreadsheet

// If a file marks no team, the columns that have no row are taken for the teams. That's a guess,
// since a department's row may have been deleted, so the analyst has to be asked about `unmarked`.
pub type OpenedFile { pub readonly year: Year, pub readonly unmarked: List<Name> }

pub fn read_board(text: Str) -> OpenedFile {
  table = read_table(text)
  headings = table.first() else []
  has_period_column = headings.first() == period_heading
  users = read_users(if has_period_column { headings[1..] } else { headings })
  if table.any(cells => cells.size != headings.size) {
    fail Refusal { reason: "Each row has to have as many cells as the first." }
  }

  read_rows(users, table[1..].map(cells => if has_period_column {
    Row(cells[0], cells[1..])
  } else {
    Row(none, cells)
  }))
}

// The cells of each row that isn't blank.
fn read_table(text: Str) -> List<List<Text>> {
  table = csv.rows(text, ',') catch error {
    fail Refusal { reason: "It isn't valid CSV, at line {error.line}." }
  }

  table
    .map(cells => cells.map(cell => csv.unescape_formula(cell)))
    .filter(cells => cells.any(cell => not cell.is_blank()))
}

// The names that head the usage columns.
fn read_users(headings: [Text]) -> List<Name> {
  if not headings.starts_with(first_headings) {
    fail Refusal { reason: "Its headings have to begin with {first_headings.join(", ")}." }
  }

  users = headings[first_headings.size..].map(heading => entered_name(heading, "A name"))
  if first_clash(users) is some(name) {
    fail Refusal { reason: "{set_apart(name)} has two columns." }
  }

  users
}

fn read_rows(users: [Name], rows: [Row]) -> OpenedFile {
  // Nobody is a selling team unless the file marks it, or it's among those to ask about.
  claim if succeeds {
    every team in result.year.books.roster().teams {
      is_marked(team, rows) or result.unmarked.has(team)
    }
  }

  // No cost is made up. The file gives each department's, in every period.
  claim if succeeds {
    every period in result.year.books.periods { gives_costs(rows, period) }
  }

  groups = group_by_period(rows.filter(row => not is_team_row(row)))
  parties = read_parties(users, rows)
  parties.check_limits()

  // A department's row in the first period gives its column and its measure.
  firsts = parties.departments.map(name => groups[0].row_of(name))
  periods = groups.map(group => build_period(group, parties, firsts))
  order = Order.ranked(firsts.map(row => read_shared_cells(row).rank))
  OpenedFile { year: entered_year(Books { periods }, order), unmarked: parties.unmarked }
}

// The departments' rows in one period.
data PeriodRows { period: Name, rows: List<Row> = [] }

// There's at least one, and they're in the order that the periods first appear.
fn group_by_period(rows: [Row]) -> List<PeriodRows> {
  claim if succeeds {
    every group in result { group.is_drawn_from(rows) }
  }

  var groups = List<PeriodRows>()
  for row in rows {
    period = read_period(row)
    known = groups.map(group => group.period)
    at = find_match(known, period) else groups.size
    if at == max_periods {
      fail Refusal { reason: "The board holds {max_periods} periods." }
    }

    if at == groups.size {
      groups.push(PeriodRows { period: period_name(period, known, none) })
    }

    groups[at].rows.push(row)
  }

  for group in groups {
    name = first_clash(group.rows.map(row => read_name(row))) else continue
    if group.rows[0].period is none { fail used_twice(name) }
    fail Refusal { reason: "{set_apart(name)} has two rows in {set_apart(group.period)}." }
  }

  if groups.is_empty() { [PeriodRows { period: first_period }] } else { groups }
}

fn PeriodRows.row_of(self, name: Str) -> Row {
  claim if succeeds { @rows.has(result) and is_named(result, name) }

  at = find_match(@rows.map(row => read_name(row)), name)
    else fail Refusal { reason: "{set_apart(name)} has no row in {set_apart(@period)}." }
  @rows[at]
}

// Who is in a file. `usage_columns` says where each party is among a row's usage cells.
data Parties {
  departments: List<Name>,
  teams: List<Name>,
  unmarked: List<Name>,
  usage_columns: List<Size>,
}

// The departments come in the order of their rows, and every other user is a team.
fn read_parties(users: [Name], rows: [Row]) -> Parties {
  claim if succeeds {
    every team in result.teams { is_marked(team, rows) or result.unmarked.has(team) }
  }

  departments = without_matches(rows.filter(row => not is_team_row(row)).map(row => read_name(row)))
  marked = rows.filter(row => is_team_row(row)).map(row => read_team(row))
  prove every team in marked { is_marked(team, rows) }

  if first_clash(departments + marked) is some(name) { fail used_twice(name) }
  if (departments + marked).first_where(name => find_match(users, name) is none) is some(name) {
    fail Refusal { reason: "{set_apart(name)} has no column." }
  }

  teams = users.filter(user => find_match(departments, user) is none)
  unmarked = teams.filter(team => find_match(marked, team) is none)
  if not marked.is_empty() and unmarked.first() is some(name) {
    fail Refusal { reason: "{set_apart(name)} has no row." }
  }

  Parties { departments, teams, unmarked, usage_columns: find_columns(users, departments + teams) }
}

// Columns are found by name, so the rows can be sorted in a spreadsheet.
fn find_columns(users: [Name], parties: [Name]) -> List<Size> {
  parties.map(name => find_match(users, name) else panic("each party has a column"))
}

fn Parties.check_limits(self) {
  if @departments.size > max_departments or @teams.size > max_teams {
    fail Refusal { reason: "The board holds {max_departments} departments and {max_teams} teams." }
  }
}

// `firsts` has each department's row in the first period.
fn build_period(group: PeriodRows, parties: Parties, firsts: [Row]) -> Period {
  claim if succeeds {
    result.company.teams == parties.teams and group.has_costs_of(result)
  }

  departments = List.filled_by(parties.departments.size, at => {
    name = parties.departments[at]
    row = group.row_of(name)
    (own, first) = (read_shared_cells(row), read_shared_cells(firsts[at]))
    if own.difference_from(first) is some(cell) { fail disagreement(cell, row, firsts[at]) }

    usage = read_usage(row, parties.usage_columns, at)
    Department { name, cost: read_cost(row), measure: first.measure, usage }
  })

  Period { name: group.period, company: Company { departments, teams: parties.teams } }
}
