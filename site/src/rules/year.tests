import ./examples { Example }
import ./fixtures { chain_company, random_year, small_company, two_quarters }
import ./step_down { step_down }

test "each period is worked out alone, and a team's total is their sum" {
  year = two_quarters()
  expect year.boards.map(board => board.finals)
    == [[480_000_00, 720_000_00], [940_000_00, 560_000_00]]
  expect year.finals == [1_420_000_00, 1_280_000_00]
}

test "a move changes who pays, but not the total" {
  year = Year(Books(small_company()), Order.ranked([0, 1]))
  expect year.finals == [389_78, 326_22]
  expect year.moved(1, :before(0)).finals == [322_15, 393_85]
}

test "a department can't be moved beside its only user, or past it" {
  year = Year(Books(chain_company()), Order.ranked([0, 1, 2]))
  place = each(Place.within(1), Place.before(2), Place.before(3))
  expect year.moved(0, place) fails StrandedIn {
    period: none,
    stranded: Stranded { name: "Security", amount: 50_00 },
  }
}

test "a move is refused if it strands another department, even with costs that aren't its own" {
  year = Year(Books(chain_company()), Order.ranked([0, 1, 2]))
  expect year.moved(2, :before(0)) fails StrandedIn {
    period: none,
    stranded: Stranded { name: "Building", amount: 50_00 },
  }
}

fn refusal_of(year: Year, department: Size, place: Place) -> Text {
  _ = year.moved(department, place) catch refusal { return refusal.reason() }
  "It was allowed."
}

test "a move is refused for the first period that it strands, which is named among several" {
  year = two_quarters()
  [q1, q2] = year.books.periods else panic("there are two")
  reason = "Personnel would be left with $660,000.00 and no users to its right."
  three = Year(Books { periods: [q1, q2, Period { ..q2, name: "Q3" }] }, year.order)
  expect refusal_of(three, 1, :within(2)) == "In Q2, {reason}"
  expect refusal_of(Year.of_board(year.boards[1], "Q2"), 1, :within(2)) == reason
  expect refusal_of(Year.of_board(year.boards[0], "Q1"), 1, :within(2)) == "It was allowed."
}

test "a move is allowed just when each period's money would all arrive" (seed: u64, pick: u8) {
  year = random_year(seed, 4, Size(seed % 12) + 1)
  places = year.order.places()
  (department, place) = (pick % 4, places[pick / 4 % places.size])
  order = year.order.moved(department, place)
  is_sound = year.books.periods.all(period => {
    step_down(period.company, order).rows.sum(row => row[4..].sum()) == period.company.total_cost()
  })

  if is_sound {
    expect year.moved(department, place).finals.sum() == year.books.total_cost()
  } else {
    expect year.moved(department, place) fails StrandedIn { .. }
  }
}

test "largest first goes by own costs, and not by what's passed on" {
  sorted = Example.three.year().largest_first()
  expect sorted.order.columns == [0, 2, 1] and sorted.finals == [472_800_00, 727_200_00]
  expect sorted.passed_on(1) > sorted.passed_on(2) and sorted.stands_largest_first()
}

test "departments that share a column don't stand largest first" {
  expect Year(Books(small_company()), Order.ranked([0, 1])).stands_largest_first()
  expect not Year(Books(small_company()), Order.ranked([0, 0])).stands_largest_first()
}

test "largest first is refused if it strands costs, in any period" {
  expect Example.five.year().largest_first() fails StrandedIn {
    period: none,
    stranded: Stranded { name: "Security", amount: 813_069_01 },
  }

  expect two_quarters().largest_first() fails StrandedIn { period: some("Q2"), .. }
}

test "largest first is a stable sort by total cost, if all the money would arrive" (seed: u64) {
  count = Size(seed % 8) + 1
  year = random_year(seed, count, Size(seed / 8 % 12) + 1)
  line = List<Size>
    .filled_by(count, at => at)
    .sorted_by(at => -year.books.periods.sum(period => period.company.departments[at].cost))
  order = Order { columns: List.filled_by(count, at => line.find(at) else panic("it's in line")) }
  is_sound = year.books.periods.all(period => {
    step_down(period.company, order).rows.sum(row => row[count..].sum())
      == period.company.total_cost()
  })

  expect year.stands_largest_first() == (year.order == order)
  if is_sound {
    expect year.largest_first() == Year(year.books, order)
  } else {
    expect year.largest_first() fails StrandedIn { .. }
  }
}
