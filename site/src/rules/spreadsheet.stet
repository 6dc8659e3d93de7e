// A board as a CSV file. Each party has a column for its usage. A department has a row for each
// period, and a selling team has one row, with only its name and a mark.
//
// This file has the layout, which the writer and the reader in spreadsheet/ share.
import csv
import decimal
import unicode
import ./amounts { Amount, read_amount }
import ./books { Books, Period, first_period, max_periods }
import ./company { Company, Department, Name, max_departments, max_teams }
import ./direction { set_apart }
import ./entries {
  Refusal, entered_amount, entered_name, entered_words, entered_year, period_name, used_twice,
}
import ./names { find_match, first_clash, visible, without_matches }
import ./order { Order }
import ./year { Year }

part spreadsheet/writing, spreadsheet/reading, spreadsheet/cells, spreadsheet/laws

// This column comes before the rest. A file that doesn't have it is of one period.
const period_heading = "Period"

const first_headings: List<Text> = ["Department", "Column", "Cost", "Measure"]

// What a selling team has under Column.
const team_mark = "team"

// The cells of a row below the headings. `period` is none if the file has no such column, and
// `usage` has a cell for each heading after the first ones.
data Row {
  period: Text?,
  name: Text,
  column: Text,
  cost: Text = "",
  measure: Text = "",
  usage: List<Text>,
}

// `cells` are those after any period.
fn Row.new(take period: Text?, cells: [Text]) -> Row {
  // The reader's claims speak of a row's cost, which is the cell under that heading.
  claim first_headings.find("Cost") is some(at) and cells.get(at) == result.cost

  [name, column, cost, measure, ..] = cells else panic("a row has a cell for each heading")
  Row { period, name, column, cost, measure, usage: cells[first_headings.size..] }
}

fn Row.cells(self) -> List<Text> {
  var cells: List<Text> = [@name, @column, @cost, @measure]
  if @period is some(period) { cells.insert(0, period) }
  cells + @usage
}
