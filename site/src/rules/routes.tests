import ./company { max_departments }
import ./fixtures { Drawn, busy_company, random_board, random_year, small_company }
import ./order { Order }

test "Building's charge to Technology is followed on to the teams" {
  expect trace_routes(Board(small_company(), Order.ranked([0, 1]))) == [
    Route { stops: [0, 2], amount: 180_00 },
    Route { stops: [1, 2], amount: 103_11 },
    Route { stops: [0, 1, 2], amount: 106_67 },
    Route { stops: [0, 3], amount: 300_00 },
    Route { stops: [1, 3], amount: 12_89 },
    Route { stops: [0, 1, 3], amount: 13_33 },
  ]
}

test "the routes add up to each cost, each charge and each final charge, and are in proportion" (
  drawn: Drawn,
) {
  board = Board(drawn.company(), drawn.order()) catch _ { return }
  expect_sums(board)
  expect_slices(board)
}

test "on a board of any size, the routes add up and are in proportion" (seed: u64) {
  board = random_board(seed, Size(each(1..=max_departments)))
  expect_sums(board)
  expect_slices(board)
}

test "the largest board's routes add up and are in proportion" {
  board = Board(busy_company(8, 12), Order.ranked([7, 6, 5, 4, 3, 2, 1, 0]))
  expect_sums(board)
  expect_slices(board)
}

fn expect_sums(board: Board) {
  routes = trace_routes(board)
  expect routes.all(route => route.amount > 0 and board.company.is_team(route.end()))
  for from, department in board.company.departments {
    expect routes.filter(route => route.origin() == from).sum(it => it.amount) == department.cost
    expect amount_involving(routes, :party(from)) == board.passed_on(from)
    for to, charge in board.charges.rows[from] {
      expect amount_involving(routes, :charge(from, to)) == charge
    }
  }

  for team, party in board.company.team_parties() {
    expect amount_involving(routes, :party(party)) == board.finals[team]
  }
}

// However some money came to a department, each of its charges takes the same fraction of that as
// of all that it has. A slice is out by less than a cent for each of its charges so far.
fn expect_slices(board: Board) {
  var traveled = Map<List<Size>, Int>()
  for route in trace_routes(board) {
    expect not traveled.has(route.stops)
    for length in 1..=route.stops.size {
      traveled.get_or_insert(route.stops[..length], 0) += route.amount
    }
  }

  for way, arrived in traveled {
    charges = board.charges.rows.get(way[way.size - 1]) else continue
    whole = i128(charges.sum())
    for user, charge in charges {
      slice = traveled.get(way + [user]) else 0
      allowed = charges[..user].count(earlier => earlier > 0) + 1
      expect (i128(slice) * whole - i128(arrived) * charge).abs() < whole * allowed
    }
  }
}

test "over several periods, each route is listed once, and whatever is followed is their sum" (
  seed: u64,
) {
  year = random_year(seed, Size(seed % 5) + 1, Size(seed % 3) + 2)
  routes = summed_routes(year)
  by_period = year.boards.map(trace_routes)
  expect Set.of(routes.map(route => route.stops)).size == routes.size
  for subject in subjects(year) {
    expect amount_involving(routes, subject) == by_period.sum(it => amount_involving(it, subject))
  }

  for board in year.boards {
    expect subjects(Year.of_board(board)).all(subject => subjects(year).has(subject))
  }
}
