import ./fixtures { Drawn, chain_company, small_company }

test "a move changes who pays, but not the total" {
  board = Board(small_company(), Order.ranked([0, 1]))
  expect board.finals == [389_78, 326_22]
  expect board.moved(1, :before(0)).finals == [322_15, 393_85]
}

test "a department can't be moved beside its only user, or past it" {
  board = Board(chain_company(), Order.ranked([0, 1, 2]))
  place = each(Place.within(1), Place.before(2), Place.before(3))
  expect board.moved(0, place) fails Stranded { name: "Security", amount: 50_00 }
}

test "a move is refused if it strands another department, even with costs that aren't its own" {
  board = Board(chain_company(), Order.ranked([0, 1, 2]))
  expect board.moved(2, :before(0)) fails Stranded { name: "Building", amount: 50_00 }
}

test "a department with nothing to pass on can go anywhere" {
  var company = chain_company()
  company.departments[0].cost = 0
  expect Board(company, Order.ranked([2, 1, 0])).finals == [10_00]
}

test "an order is refused just when money would go missing" (drawn: Drawn) {
  (company, order) = (drawn.company(), drawn.order())
  arrived = step_down(company, order).rows.sum(row => row[4..].sum())
  if arrived == company.total_cost() {
    expect Board(company, order).finals.sum() == arrived
  } else {
    expect Board(company, order) fails Stranded { .. }
  }
}
