import ./examples { Example }
import ./board { Board }
import ./fixtures { Drawn, busy_company, chain_company, random_year, two_quarters }
import ./mutual { Mutual }

test "the gap counts each misplaced cent once" { expect gap([10, 5, 5], [4, 7, 9]) == 6 }

// Lists the orders as a survey comes to them.
fn all_orders(count: Size) -> List<Order> {
  Survey(Books(busy_company(count, 1)), [0]).starts.flat_map(start => completions(start, count))
}

test "every order is listed once" {
  expect [0, 1, 2, 3, 4, 5].map(count => all_orders(count).size) == [1, 1, 3, 13, 75, 541]
  expect Set.of(all_orders(4)).size == 75
  expect all_orders(6).size == 4683 and Set.of(all_orders(6)).size == 4683
  expect all_orders(7).size == 47_293 and Set.of(all_orders(7)).size == 47_293
}

test "a survey leaves out the orders that would be refused" {
  surveyed = survey(Books(chain_company()), [60_00])
  expect surveyed?.tally.gaps == [0]
  expect surveyed?.tally.closest == Trial { order: Order.ranked([0, 1, 2]), gap: 0 }
}

test "of orders that are as close, the one with the fewest columns comes first" {
  // With one team, every order gives the same charges.
  count = Size(each(3, 6))
  books = Books(busy_company(count, 1))
  expect survey(books, [books.total_cost()])?.tally.closest?.order == Order.side_by_side(count)
}

// These figures come from a separate model, which was written in Python.
test "the closest order for five departments" {
  year = Example.five.year()
  target = Mutual(year.books).finals
  expect target == [438523455, 250772973, 204780372, 232923200]

  surveyed = survey(year.books, target)
  expect surveyed?.tally.gaps.size == 321

  best = suggest(year, target, surveyed) else panic("there's a closer order")
  expect best.order.columns == [2, 4, 0, 3, 1]
  expect gap(best.finals, target) == 182_228_85
  expect suggest(best, target, surveyed) is none
}

test "no order beats the survey's best, and no move improves on a climb" (drawn: Drawn) {
  year = Year(Books(drawn.company()), drawn.order()) catch _ { return }
  target = Mutual(year.books).finals
  best = suggest(year, target, survey(year.books, target)) else year
  climbed = suggest(year, target, none) else year
  expect gap(best.finals, target) <= gap(climbed.finals, target) <= gap(year.finals, target)
  for department in 0..4 {
    for place in climbed.order.places() {
      next = climbed.moved(department, place) catch _ { continue }
      expect gap(next.finals, target) >= gap(climbed.finals, target)
    }
  }
}

// Gives each department each column in turn, and so shares nothing with `grown`.
fn gaps_of_every_order(books: Books, target: [Int]) -> List<Int> {
  count = books.department_count()
  var gaps = List<Int>()
  for code in 0..Int(count).pow(count) {
    columns = List<Size>.filled_by(count, at => code / Int(count).pow(at) % count)
    if columns.any(column => column > 0 and not columns.has(column - 1)) { continue }
    boards = books.periods.map(period => Board(period.company, Order { columns })) catch _ {
      continue
    }

    totals = List.filled_by(target.size, at => boards.sum(board => board.finals[at]))
    gaps.push(List.filled_by(target.size, at => (totals[at] - target[at]).abs()).sum() / 2)
  }

  gaps.sorted()
}

test "with up to six departments, each allowed order is ranked once, and the closest is offered" (
  seed: u64,
) {
  set_time_limit(120s)
  expect_ranking(random_year(seed, Size(seed % 7), 1))
}

test "with several periods, the orders that they all allow are ranked by their totals" (seed: u64) {
  set_time_limit(120s)
  expect_ranking(random_year(seed, Size(seed % 5) + 1, Size(seed % 11) + 2))
}

fn expect_ranking(year: Year) {
  target = Mutual(year.books).finals
  gaps = gaps_of_every_order(year.books, target)
  surveyed = survey(year.books, target)
  expect surveyed?.tally.gaps.sorted() == gaps
  expect gap((suggest(year, target, surveyed) else year).finals, target) == gaps[0]
}

test "a survey covers only its own figures, and only once it's finished" {
  books = Books(busy_company(5, 2))
  target = Mutual(books).finals
  var surveyed = Survey(books, target)
  while not surveyed.is_finished() {
    expect not surveyed.covers(books, target) and surveyed.percent_done() < 100
    surveyed.record(try_start(books, target, surveyed.next_start()))
  }

  expect surveyed.covers(books, target) and surveyed.percent_done() == 100
  expect not surveyed.covers(Books(busy_company(5, 3)), target)
  expect not surveyed.covers(books, target.reversed())
}

fn closest_for(year: Year) -> Year {
  target = Mutual(year.books).finals
  suggest(year, target, survey(year.books, target)) else year
}

test "the closest order for two quarters is one that neither would suggest alone" {
  year = two_quarters()
  target = Mutual(year.books).finals
  expect target == [1_482_186_27, 1_217_813_73] and gap(year.finals, target) == 62_186_27
  expect survey(year.books, target)?.tally.gaps.size == 7

  best = closest_for(year)
  expect best.order.columns == [2, 1, 0] and gap(best.finals, target) == 9_242_31
  expect best.boards.map(board => board.finals[0]) == [711_428_58, 780_000_00]
  expect year.boards.all(board => closest_for(Year.of_board(board)).order != best.order)
}
