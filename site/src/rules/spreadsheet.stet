// A board as a CSV file. Each party has a column for its usage. A department has a row for each
// period, and a selling team has one row, with only its name and a mark.
import csv
import decimal
import unicode
import ./amounts { Amount, read_amount }
import ./books { Books, Period, first_period, max_periods }
import ./company { Company, Department, Name, max_departments, max_teams }
import ./direction { set_apart }
import ./entries {
  Refusal, entered_amount, entered_name, entered_words, entered_year, period_name, used_twice,
}
import ./names { find_match, first_clash, visible, without_matches }
import ./order { Order }
import ./year { Year }

part spreadsheet/writing, spreadsheet/reading, spreadsheet/cells, spreadsheet/laws

// This column comes before the rest. A file that doesn't have it is of one period.
const period_heading = "Period"

const first_headings: List<Text> = ["Department", "Column", "Cost", "Measure"]

// What a selling team has under Column.
const team_mark = "team"

// `cells` has all but the period, which is none if the file has no such column.
data Row { period: Text?, cells: List<Text> }
