import ./company { max_departments }
import ./examples { Example }
import ./fixtures { Drawn, random_board, random_year }

fn statements_of(year: Year) -> List<Statement> { statements(year, Mutual(year.books)) }

test "each table on a statement totals the statement's amount" (drawn: Drawn) {
  board = Board(drawn.company(), drawn.order()) catch _ { return }
  all = statements_of(Year.of_board(board))
  expect all.size == 8
  for statement in all {
    for passage in statement.passages {
      :report(report) = passage else continue
      expect report.totals.has(dollars(statement.amount))
      expect report.rows.all(row => row.size == report.headings.size)
    }
  }
}

// Reads a cell such as "−$1,250.50" or "gains $5.00". Other cells, such as shares and usage, are
// none.
fn cents_in(cell: Str) -> Int? {
  (sign, some(number)) = cell.cut('$') else return none
  digits = try number.replace(",", "").replace(".", "").to_int()
  if sign == "−" or sign == "gains " { -digits } else { digits }
}

test "on a board of any size, each column of money adds up to its total" (seed: u64) {
  expect_columns_add_up(Year.of_board(random_board(seed, Size(each(1..=max_departments)))))
}

test "over several periods, each column of money adds up to its total" (seed: u64) {
  expect_columns_add_up(random_year(seed, Size(seed % 8) + 1, Size(seed % 11) + 2))
}

fn expect_columns_add_up(year: Year) {
  for statement in statements_of(year) {
    for passage in statement.passages {
      :report(report) = passage else continue
      for column, cell in report.totals {
        total = cents_in(cell) else continue
        expect report.rows.filter_map(row => cents_in(row[column])).sum() == total
      }
    }
  }
}

// The sentences and rows of a statement for the example with three departments. Its figures were
// worked out by hand, and its full costs by a separate model.
fn lines_for(title: Str) -> List<Text> {
  board = Example.three.board()
  statement = statements_of(Year.of_board(board)).first_where(it => it.title == title)
    else panic("no such statement")
  statement.passages.flat_map(passage => match passage {
    :words(words) => [words]
    :report(report) => (report.rows + [report.totals]).map(row => row.join(" | "))
  })
}

test "a team that gains is told why, and money that came through two others isn't direct" {
  expect lines_for("Motor") == [
    "Motor is charged $480,000.00. With mutual service counted fully it would be charged "
      + "$631,773.05, so in this order it gains $151,773.05.",
    "Technology | 50 of 100 tickets | $300,000.00 | $529,787.23 | −$229,787.23",
    "Personnel | 10 of 60 employees | $60,000.00 | $50,354.61 | +$9,645.39",
    "Buildings | 10 of 40 rooms | $120,000.00 | $51,631.21 | +$68,368.79",
    "Total |  | $480,000.00 | $631,773.05 | −$151,773.05",
    "The largest difference is in the charge from Technology. In this order it shares $600,000.00 "
      + "among the users to its right, and this team takes 50%. Counted fully, it shares "
      + "$1,059,574.47 among users on both sides, and this team takes 50%.",
    "Technology | $300,000.00 | $40,000.00 | $340,000.00",
    "Personnel | $40,000.00 | $10,000.00 | $50,000.00",
    "Buildings | $90,000.00 | $0.00 | $90,000.00",
    "Total | $430,000.00 | $50,000.00 | $480,000.00",
  ]
}

test "each team's statement has its own lines of the comparison" {
  expect lines_for("Home")[1..4] == [
    "Technology | 20 of 100 tickets | $120,000.00 | $211,914.89 | −$91,914.89",
    "Personnel | 40 of 60 employees | $240,000.00 | $201,418.44 | +$38,581.56",
    "Buildings | 30 of 40 rooms | $360,000.00 | $154,893.62 | +$205,106.38",
  ]
}

test "a department in the middle is charged from its left, and charges to its right" {
  expect lines_for("Personnel") == [
    "Personnel is in column 2 of 3. It costs $240,000.00 and is charged $120,000.00, so it passes "
      + "on $360,000.00.",
    "Own cost | $240,000.00",
    "From Technology | $120,000.00",
    "Total | $360,000.00",
    "Buildings | 10 | 16.7% | $60,000.00",
    "Motor | 10 | 16.7% | $60,000.00",
    "Home | 40 | 66.7% | $240,000.00",
    "Total | 60 | 100% | $360,000.00",
    "It can't charge Technology, since it charges only to its right. So 40% of its work goes "
      + "uncharged.",
  ]
}
