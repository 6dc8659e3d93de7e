import ./examples { Example }
import ./reciprocal { reciprocal }

test "the schedule has every step, and adds across them all" {
  expect schedule(Example.three.year()).rows.map(row => row.join(" | ")) == [
    "Technology | $600,000.00 |  |  |  | $600,000.00",
    "Personnel | $240,000.00 | $120,000.00 |  |  | $360,000.00",
    "Buildings | $360,000.00 | $60,000.00 | $60,000.00 |  | $480,000.00",
    "Motor |  | $300,000.00 | $60,000.00 | $120,000.00 | $480,000.00",
    "Home |  | $120,000.00 | $240,000.00 | $360,000.00 | $720,000.00",
  ]
}

test "a department's equation names each department that serves it" {
  board = Example.three.board()
  expect full_cost_equation(board, reciprocal(board.company), 0)
    == "$600,000.00 + 40/100 of Personnel + 50/100 of Buildings = $1,059,574.47"
}

test "full costs that each fit may have a sum that's too large to show" {
  period = Reciprocal { finals: [], lines: [], usage: [], full_costs: [Int.max_value(), none, 5] }
  expect full_cost_text([period, period], each(0, 1)) == "a sum too large to show"
  expect full_cost_text([period, period], 2) == "$0.10"
}
