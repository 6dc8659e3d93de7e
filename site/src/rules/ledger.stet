// The charges as a CSV file, for the ledger.
import csv
import decimal
import ./year { Year }

// It's for a program to read, so it has no byte order mark. But it may be looked at in a
// spreadsheet, so a name that would run as a formula is escaped.
pub fn write_charges(year: Year) -> Text {
  var out = csv.Writer.for_people(',')
  out.write_row(["Period", "From", "To", "Amount"])
  names = year.books.roster().names()
  for at, period in year.books.names() {
    for from, row in year.boards[at].charges.rows {
      for to, amount in row {
        if amount > 0 {
          out.write_row([period, names[from], names[to], decimal.text(amount, 2)])
        }
      }
    }
  }

  out.take_text()
}
