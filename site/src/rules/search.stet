// Looks for an order whose final charges are closer to a target, which is the reciprocal method's.
import ./board { Board }
import ./company { Company }
import ./order { Order }

// Six departments have 4,683 orders. Seven have 47,293, which is too many to try after each edit.
pub const max_surveyed = 6

// The cents that are charged to the wrong teams. What some overpay, the others underpay.
pub fn gap(finals: [Int], target: [Int]) -> Int {
  require finals.size == target.size
  claim result == range_list(0, finals.size).sum(team => max(finals[team] - target[team], 0))

  List.filled_by(finals.size, team => max(finals[team] - target[team], 0)).sum()
}

pub data Trial { order: Order, gap: Int }

// Tries each order, and returns those that are allowed. The closest is first, and of two that are
// as close, the one with fewer columns.
fn try_orders(company: Company, orders: [Order], target: [Int]) -> List<Trial> {
  var trials = List<Trial>()
  for order in orders {
    board = Board(copy company, order) catch _ { continue }
    trials.push(Trial { order, gap: gap(board.finals, target) })
  }

  trials.sorted_by(trial => (trial.gap, trial.order.column_count()))
}

fn all_orders(departments: Size) -> List<Order> {
  var orders: List<Order> = [Order.side_by_side(0)]
  for _ in 0..departments {
    orders = orders.flat_map(order => order.places().map(place => order.with_another(place)))
  }

  orders
}

// Every allowed order, closest first, or none if there are too many to try.
pub fn survey(company: Company, target: [Int]) -> List<Trial>? {
  if company.departments.size > max_surveyed { return none }
  try_orders(company, all_orders(company.departments.size), target)
}

// Makes the best single move again and again, until no move helps.
fn climb(board: Board, target: [Int]) -> Order {
  var best = Trial { order: board.order, gap: gap(board.finals, target) }
  loop {
    nearby = best.order.left_to_right().flat_map(department => {
      best.order.places().map(place => best.order.moved(department, place))
    })

    trials = try_orders(board.company, nearby, target)
    best = trials.first_where(trial => trial.gap < best.gap) else return best.order
  }
}

// The best of the survey's orders, or without a survey, the best that a climb finds.
pub fn suggest(board: Board, target: [Int], surveyed: List<Trial>?) -> Board? {
  claim if result is some(better) {
    better.company == board.company and gap(better.finals, target) < gap(board.finals, target)
  }

  order = if surveyed is some([closest, ..]) { closest.order } else { climb(board, target) }
  better = Board(board.company, order) catch _ { return none }
  if gap(better.finals, target) < gap(board.finals, target) { better } else { none }
}
