import ./fixtures { Drawn, chain_company }

test "a department with nothing to pass on can go anywhere" {
  var company = chain_company()
  company.departments[0].cost = 0
  expect Board(company, Order.ranked([2, 1, 0])).finals == [10_00]
}

test "an order is refused just when money would go missing" (drawn: Drawn) {
  (company, order) = (drawn.company(), drawn.order())
  arrived = step_down(company, order).rows.sum(row => row[4..].sum())
  if arrived == company.total_cost() {
    expect Board(company, order).finals.sum() == arrived
  } else {
    expect Board(company, order) fails Stranded { .. }
  }
}
