// Reads the cells of one row, and says what's wrong with them.
part of spreadsheet

fn read_name(row: Row) -> Name { entered_name(row.name, "A name") }

fn is_period_filled_in(row: Row) -> Bool {
  row.period is some(period) and not visible(period).is_empty()
}

fn read_period(row: Row) -> Name {
  period = row.period else return first_period
  if not is_period_filled_in(row) {
    fail Refusal { reason: "{set_apart(read_name(row))} has a row with no period." }
  }

  entered_name(period, "The period of {set_apart(read_name(row))}")
}

// How a refusal names a department's row.
fn label_of(row: Row) -> Text {
  name = set_apart(read_name(row))
  if row.period is none { name } else { "{name} in {set_apart(read_period(row))}" }
}

fn is_team_row(row: Row) -> Bool { row.column.trim().equals_no_case_ascii(team_mark) }

fn read_team(row: Row) -> Name {
  claim if succeeds { read_name(row) returns name and name == result }

  name = read_name(row)
  if is_period_filled_in(row) {
    fail Refusal { reason: "{set_apart(name)} is a team, so its period has to be empty." }
  }

  if ([row.cost, row.measure] + row.usage).any(cell => not cell.is_blank()) {
    fail Refusal { reason: "{set_apart(name)} is a team, so the rest of its row has to be empty." }
  }

  name
}

// A department's Column and Measure, which have to be the same in each period.
data SharedCells { rank: Int, measure: Name }

fn read_shared_cells(row: Row) -> SharedCells {
  label = label_of(row)
  rank = row.column.trim().to_int()
    else fail Refusal { reason: "The column of {label} has to be a whole number." }
  SharedCells { rank, measure: entered_words(row.measure, "The measure of {label}") }
}

// The word for the first cell that differs, if any does.
fn SharedCells.difference_from(self, other: SharedCells) -> Text? {
  if @rank != other.rank { return "column" }
  if visible(@measure) != visible(other.measure) { "measure" } else { none }
}

fn disagreement(cell: Str, row: Row, first: Row) -> Refusal {
  period = set_apart(read_period(first))
  Refusal { reason: "The {cell} of {label_of(row)} has to be the same as in {period}." }
}

// `columns` has each party's usage cell, and `department` says which party the row is of.
fn read_usage(row: Row, columns: [Size], department: Size) -> List<Amount> {
  label = label_of(row)
  usage: List<Amount> = columns.map(column => entered_amount(row.usage[column], "Usage of {label}"))
  if usage[department] > 0 {
    fail Refusal { reason: "Usage of {label} by itself has to be 0." }
  }

  usage
}

fn read_cost(row: Row) -> Amount {
  claim if succeeds { has_cost(row, result) }

  label = label_of(row)
  if unicode.trim(row.cost).is_empty() {
    fail Refusal { reason: "The cost of {label} is missing." }
  }

  entered_amount(row.cost, "The cost of {label}")
}
