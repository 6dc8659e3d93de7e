import ./fixtures { Drawn, small_company }
import ./order { Order }

test "Building's charge to Technology is followed on to the teams" {
  expect trace_routes(Board(small_company(), Order.ranked([0, 1]))) == [
    Route { stops: [0, 2], amount: 180_00 },
    Route { stops: [1, 2], amount: 103_11 },
    Route { stops: [0, 1, 2], amount: 106_67 },
    Route { stops: [0, 3], amount: 300_00 },
    Route { stops: [1, 3], amount: 12_89 },
    Route { stops: [0, 1, 3], amount: 13_33 },
  ]
}

test "the routes add up to each cost, each charge and each final charge" (drawn: Drawn) {
  board = Board(drawn.company(), drawn.order()) catch _ { return }
  routes = trace_routes(board)
  expect routes.all(route => route.amount > 0 and board.company.is_team(route.end()))
  for from, department in board.company.departments {
    expect routes.filter(route => route.origin() == from).sum(it => it.amount) == department.cost
    for to, charge in board.charges.rows[from] {
      expect amount_involving(routes, :charge(from, to)) == charge
    }
  }

  for team, final in board.finals { expect amount_involving(routes, :party(4 + team)) == final }
}
