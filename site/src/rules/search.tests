import ./examples { Example }
import ./fixtures { Drawn, busy_company, chain_company, random_board }
import ./reciprocal { reciprocal }

test "the gap counts each misplaced cent once" { expect gap([10, 5, 5], [4, 7, 9]) == 6 }

// Lists the orders as a survey comes to them.
fn all_orders(count: Size) -> List<Order> {
  Survey(busy_company(count, 1), [0]).starts.flat_map(start => completions(start, count))
}

test "every order is listed once" {
  expect [0, 1, 2, 3, 4, 5].map(count => all_orders(count).size) == [1, 1, 3, 13, 75, 541]
  expect Set.of(all_orders(4)).size == 75
  expect all_orders(6).size == 4683 and Set.of(all_orders(6)).size == 4683
  expect all_orders(7).size == 47_293 and Set.of(all_orders(7)).size == 47_293
}

test "a survey leaves out the orders that would be refused" {
  surveyed = survey(chain_company(), [60_00])
  expect surveyed?.tally.gaps == [0]
  expect surveyed?.tally.closest == Trial { order: Order.ranked([0, 1, 2]), gap: 0 }
}

test "of orders that are as close, the one with the fewest columns comes first" {
  // With one team, every order gives the same charges.
  count = Size(each(3, 6))
  company = busy_company(count, 1)
  expect survey(company, [company.total_cost()])?.tally.closest?.order == Order.side_by_side(count)
}

// These figures come from a separate model, which was written in Python.
test "the closest order for five departments" {
  board = Example.five.board()
  target = reciprocal(board.company).finals
  expect target == [438523455, 250772973, 204780372, 232923200]

  surveyed = survey(board.company, target)
  expect surveyed?.tally.gaps.size == 321

  best = suggest(board, target, surveyed) else panic("there's a closer order")
  expect best.order.columns == [2, 4, 0, 3, 1]
  expect gap(best.finals, target) == 182_228_85
  expect suggest(best, target, surveyed) is none
}

test "no order beats the survey's best, and no move improves on a climb" (drawn: Drawn) {
  board = Board(drawn.company(), drawn.order()) catch _ { return }
  target = reciprocal(board.company).finals
  best = suggest(board, target, survey(board.company, target)) else board
  climbed = suggest(board, target, none) else board
  expect gap(best.finals, target) <= gap(climbed.finals, target) <= gap(board.finals, target)
  for department in 0..4 {
    for place in climbed.order.places() {
      next = climbed.moved(department, place) catch _ { continue }
      expect gap(next.finals, target) >= gap(climbed.finals, target)
    }
  }
}

// Gives each department each column in turn, and so shares nothing with `grown`.
fn gaps_of_every_order(company: Company, target: [Int]) -> List<Int> {
  count = company.departments.size
  var gaps = List<Int>()
  for code in 0..Int(count).pow(count) {
    columns = List<Size>.filled_by(count, at => code / Int(count).pow(at) % count)
    if columns.any(column => column > 0 and not columns.has(column - 1)) { continue }
    board = Board(copy company, Order { columns }) catch _ { continue }
    gaps.push(List.filled_by(target.size, at => (board.finals[at] - target[at]).abs()).sum() / 2)
  }

  gaps.sorted()
}

test "with up to six departments, each allowed order is ranked once, and the closest is offered" (
  seed: u64,
) {
  set_time_limit(120s)
  board = random_board(seed, Size(seed % 7))
  target = reciprocal(board.company).finals
  gaps = gaps_of_every_order(board.company, target)
  surveyed = survey(board.company, target)
  expect surveyed?.tally.gaps.sorted() == gaps
  expect gap((suggest(board, target, surveyed) else board).finals, target) == gaps[0]
}

test "a survey covers only its own figures, and only once it's finished" {
  company = busy_company(5, 2)
  target = reciprocal(company).finals
  var surveyed = Survey(company, target)
  while not surveyed.is_finished() {
    expect not surveyed.covers(company, target) and surveyed.percent_done() < 100
    surveyed.record(try_start(company, target, surveyed.next_start()))
  }

  expect surveyed.covers(company, target) and surveyed.percent_done() == 100
  expect not surveyed.covers(busy_company(5, 3), target)
  expect not surveyed.covers(company, target.reversed())
}
