// Writes a board as a file.
part of spreadsheet

// Without this mark at the start of a file, Excel misreads accented letters.
const byte_order_mark = "\u{feff}"

pub fn write_board(year: Year) -> Text {
  roster = year.books.roster()
  has_period_column = year.books.names() != [first_period]
  var headings = first_headings + roster.names()
  if has_period_column { headings.insert(0, period_heading) }

  var out = csv.Writer.for_people(',')
  out.write_row(headings)
  for period in year.books.periods {
    for at, department in period.company.departments {
      row = Row {
        period: if has_period_column { period.name } else { none },
        name: department.name,
        column: "{year.order.columns[at] + 1}",
        cost: decimal.text(department.cost, 2),
        measure: department.measure,
        usage: department.usage.map(units => decimal.text(units, 2)),
      }

      out.write_row(row.cells())
    }
  }

  for name in roster.teams {
    row = Row {
      period: if has_period_column { "" } else { none },
      name,
      column: team_mark,
      usage: List.filled(roster.party_count(), Text("")),
    }

    out.write_row(row.cells())
  }

  byte_order_mark + out.take_text()
}
