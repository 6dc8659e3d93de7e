// The words that the reader's claims are stated in. None of this runs.
part of spreadsheet

spec fn is_named(row: Row, party: Str) -> Bool {
  read_name(row) returns name and visible(name) == visible(party)
}

spec fn is_marked(team: Name, rows: [Row]) -> Bool {
  any row in rows { is_team_row(row) and is_named(row, team) }
}

// The row's period is this one but for invisible characters, or this one was named after it.
spec fn is_of_period(row: Row, period: Name) -> Bool {
  read_period(row) returns name
    and (visible(name) == visible(period)
      or entered_name(name, "The name") returns kept and kept == period)
}

// The row is the department's in that period, and has its cost written out.
spec fn gives_cost(row: Row, department: Department, period: Name) -> Bool {
  is_named(row, department.name) and is_of_period(row, period) and has_cost(row, department.cost)
}

spec fn has_cost(row: Row, cost: Amount) -> Bool {
  not row.cost.is_blank() and read_amount(row.cost) == cost
}

spec fn gives_costs(rows: [Row], period: Period) -> Bool {
  every department in period.company.departments {
    any row in rows { gives_cost(row, department, period.name) }
  }
}

spec fn PeriodRows.is_drawn_from(self, rows: [Row]) -> Bool {
  every row in @rows { rows.has(row) and is_of_period(row, @period) }
}

// These are that period's rows, and each of its departments has one with its cost.
spec fn PeriodRows.has_costs_of(self, period: Period) -> Bool {
  period.name == @period and every department in period.company.departments {
    any row in @rows {
      is_named(row, department.name) and has_cost(row, department.cost)
    }
  }
}
