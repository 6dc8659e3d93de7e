// Some periods under one order, which works in them all. Each has a Board of its own, and so keeps
// a board's rules. Amounts are added up afterward, since pooling the usage would change who pays.
import ./board { Board, Stranded }
import ./books { Books, first_period, Period }
import ./company { Name }
import ./direction { set_apart }
import ./laws { a_move_has_one_outcome, costs_settle_the_order, is_largest_first, is_moved }
import ./order { Order, Place }

// The period is named if there are several.
pub data StrandedIn { period: Name?, stranded: Stranded }

// There's a board for each period, and `finals` has each selling team's total.
pub type Year {
  pub readonly books: Books,
  pub readonly order: Order,
  pub readonly boards: List<Board>,
  pub readonly finals: List<Int>,
}
  claim @boards.size == @books.periods.size and every at, board in @boards {
    board.company == @books.periods[at].company and board.order == @order
  }
  claim @order.columns.size == @books.department_count()
  // Each team's total is the sum of its periods' charges, to the cent.
  claim @finals.size == @books.roster().teams.size
    and every team, total in @finals { total == @boards.sum(board => board.finals[team]) }

pub fn Year.new(take books: Books, take order: Order) -> Year {
  require order.columns.size == books.department_count()
  claim succeeds == is_allowed(books, order)
  claim if succeeds { result.books == books and result.order == order }
  claim if fails StrandedIn(refusal) { is_first_refusal(refusal, books, order) }

  var boards = List<Board>()
  for period in books.periods {
    board = Board(copy period.company, copy order) catch stranded {
      fail StrandedIn { period: if books.has_several() { period.name } else { none }, stranded }
    }

    boards.push(board)
  }

  finals = List.filled_by(books.roster().teams.size, team => boards.sum(it => it.finals[team]))
  Year { books, order, boards, finals }
}

// No period is left with a department that has costs and no users to its right.
spec fn is_allowed(books: Books, order: Order) -> Bool {
  order.columns.size == books.department_count()
    and every period in books.periods { Board(period.company, order) succeeds }
}

// It's the refusal of the first period that has one, and names that period unless it's alone.
spec fn is_first_refusal(refusal: StrandedIn, books: Books, order: Order) -> Bool {
  require order.columns.size == books.department_count()

  any at, period in books.periods {
    Board(period.company, order) fails Stranded(stranded)
      and refusal.stranded == stranded
      and refusal.period == (if books.periods.size > 1 { some(period.name) } else { none })
      and every earlier in books.periods[..at] { Board(earlier.company, order) succeeds }
  }
}

pub fn Year.of_board(board: Board, take name: Name = first_period) -> Year {
  claim result.boards == [board] and result.books.periods[0].name == name

  books = Books { periods: [Period { name, company: board.company }] }
  Year { books, order: board.order, boards: [board], finals: board.finals }
}

// That period, as a year of its own.
pub fn Year.only(self, period: Size) -> Year {
  claim result.boards == [@boards[period]] and result.finals == @boards[period].finals

  Year.of_board(@boards[period], @books.periods[period].name)
}

// Usage, and what's worked out from it, can't be added up. So it's shown only if there's this.
pub fn Year.sole_board(self) -> read Board? {
  if @boards.size == 1 { @boards[0] } else { none }
}

pub fn Year.own_cost(self, department: Size) -> Int {
  @boards.sum(board => board.company.departments[department].cost)
}

pub fn Year.charge(self, from: Size, to: Size) -> Int {
  @boards.sum(board => board.charges.rows[from][to])
}

pub fn Year.received_by(self, party: Size) -> Int {
  @boards.sum(board => board.charges.received_by(party))
}

pub fn Year.passed_on(self, department: Size) -> Int {
  @boards.sum(board => board.passed_on(department))
}

pub fn Year.moved(self, department: Size, place: Place) -> Year {
  require department < @order.columns.size
  claim if succeeds {
    result.books == @books and is_moved(@order, department, place, result.order)
  }

  // A move is refused if it leaves a department with costs and no users to its right in any period,
  // and only then. There's just one order that `wanted` can be.
  claim any wanted: Order { is_moved(@order, department, place, wanted) }
  claim every wanted: Order {
    if is_moved(@order, department, place, wanted) { succeeds == is_allowed(@books, wanted) }
  }

  order = @order.moved(department, place)
  proof a_move_has_one_outcome(@order, department, place, order)
  Year(@books, order)
}

// What each department costs over all the periods, without what it's charged.
spec fn total_costs(books: Books) -> List<Int> {
  range_list(0, books.department_count()).map(at => {
    books.periods.sum(period => period.company.departments.get(at)?.cost else 0)
  })
}

fn Year.order_by_cost(self) -> Order {
  claim is_largest_first(result, total_costs(@books))
  claim every other: Order {
    if is_largest_first(other, total_costs(@books)) { other == result }
  }

  order = Order.largest_first(List.filled_by(@books.department_count(), at => @own_cost(at)))
  proof costs_settle_the_order(order, total_costs(@books))
  order
}

pub fn Year.stands_largest_first(self) -> Bool {
  claim result == is_largest_first(@order, total_costs(@books))

  @order == @order_by_cost()
}

pub fn Year.largest_first(self) -> Year {
  claim if succeeds {
    result.books == @books and is_largest_first(result.order, total_costs(@books))
  }

  // It's refused as a move is, and only then. There's just one order that `wanted` can be.
  claim any wanted: Order { is_largest_first(wanted, total_costs(@books)) }
  claim every wanted: Order {
    if is_largest_first(wanted, total_costs(@books)) { succeeds == is_allowed(@books, wanted) }
  }

  Year(@books, @order_by_cost())
}

pub fn StrandedIn.reason(self) -> Text {
  if @period is some(period) {
    "In {set_apart(period)}, {@stranded.reason()}"
  } else {
    @stranded.reason()
  }
}
