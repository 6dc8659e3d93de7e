import ./fixtures { Drawn }
import ./reciprocal { reciprocal }

test "each table on a statement totals the statement's amount" (drawn: Drawn) {
  board = Board(drawn.company(), drawn.order()) catch _ { return }
  all = statements(board, reciprocal(board.company))
  expect all.size == 8
  for statement in all {
    for passage in statement.passages {
      :report(report) = passage else continue
      expect report.totals.has(dollars(statement.amount))
      expect report.rows.all(row => row.size == report.headings.size)
    }
  }
}
