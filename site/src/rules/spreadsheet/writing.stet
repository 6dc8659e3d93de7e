// Writes a board as a file.
part of spreadsheet

// Without this mark at the start of a file, Excel misreads accented letters.
const byte_order_mark = "\u{feff}"

pub fn write_board(year: Year) -> Text {
  roster = year.books.roster()
  headings = [Text(period_heading)] + first_headings + roster.names()
  var rows: List<List<Text>> = [headings]
  for period in year.books.periods {
    for at, department in period.company.departments {
      Department { name, cost, measure, usage } = department
      facts: List<Text> = [
        period.name,
        name,
        "{year.order.columns[at] + 1}",
        decimal.text(cost, 2),
        measure,
      ]
      rows.push(facts + usage.map(units => decimal.text(units, 2)))
    }
  }

  for name in roster.teams {
    var row: List<Text> = ["", name, team_mark]
    row.grow_by(headings.size - row.size, "")
    rows.push(row)
  }

  skipped = if year.books.names() == [first_period] { 1 } else { 0 }
  var out = csv.Writer.for_people(',')
  for row in rows { out.write_row(row[skipped..]) }

  byte_order_mark + out.take_text()
}
