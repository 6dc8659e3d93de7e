// Looks for an order whose final charges are closer to a target, which is the reciprocal method's.
import ./board { Board }
import ./company { Company }
import ./laws { is_added, overpaid, sides_settle_the_order, stand_alike }
import ./order { Order, Place }

part proofs/search

// Six departments have 4,683 orders. Seven have 47,293, which is too many to try after each edit.
pub const max_surveyed = 6

// The cents that are charged to the wrong teams. What some overpay, the others underpay.
pub fn gap(finals: [Int], target: [Int]) -> Int {
  require finals.size == target.size
  claim result == overpaid(finals, target)

  List.filled_by(finals.size, team => max(finals[team] - target[team], 0)).sum()
}

pub data Trial { order: Order, gap: Int }

// The order is allowed, and has the gap that's recorded.
spec fn is_true_trial(trial: Trial, company: Company, target: [Int]) -> Bool {
  trial.order.columns.size == company.departments.size
    and Board(company, trial.order) returns board
    and trial.gap == overpaid(board.finals, target)
}

// If the order is allowed, it's among the trials.
spec fn is_tried(order: Order, company: Company, trials: [Trial]) -> Bool {
  if order.columns.size == company.departments.size and Board(company, order) returns _ {
    any trial in trials { trial.order == order }
  }
}

// Each trial is true, and none is closer than the first.
spec fn is_ranking(trials: [Trial], company: Company, target: [Int]) -> Bool {
  every trial in trials {
    is_true_trial(trial, company, target) and trials[0].gap <= trial.gap
  }
}

// The ranking leaves out no order that's allowed.
spec fn is_survey(trials: [Trial], company: Company, target: [Int]) -> Bool {
  is_ranking(trials, company, target) and every order: Order { is_tried(order, company, trials) }
}

// If the order is allowed, it puts at least this many cents on the wrong teams.
spec fn is_no_closer(order: Order, company: Company, target: [Int], cents: Int) -> Bool {
  if order.columns.size == company.departments.size and Board(company, order) returns board {
    overpaid(board.finals, target) >= cents
  }
}

spec fn no_move_is_closer(order: Order, company: Company, target: [Int], cents: Int) -> Bool {
  every department in 0..order.columns.size {
    every place in order.places() {
      is_no_closer(order.moved(department, place), company, target, cents)
    }
  }
}

// Tries each order, and returns those that are allowed. The closest is first, and of two that are
// as close, the one with fewer columns.
fn try_orders(company: Company, orders: [Order], target: [Int]) -> List<Trial> {
  claim is_ranking(result, company, target)
  claim every order in orders { is_tried(order, company, result) }

  var trials = List<Trial>()
  for at, order in orders {
    invariant every trial in trials { is_true_trial(trial, company, target) }
    invariant every done in orders[..at] { is_tried(done, company, trials) }

    board = Board(copy company, order) catch _ { continue }
    trials.push(Trial { order, gap: gap(board.finals, target) })
  }

  trials.sorted_by(trial => (trial.gap, trial.order.column_count()))
}

fn all_orders(departments: Size) -> List<Order> {
  claim every order: Order {
    if order.columns.size == departments { result.has(order) }
  }

  var orders: List<Order> = [Order.side_by_side(0)]
  for done in 0..departments {
    invariant every whole: Order {
      if whole.columns.size == departments { has_start(orders, whole, done) }
    }

    orders = orders.flat_map(extensions)
  }

  proof full_starts_are_orders(orders, departments)
  orders
}

// Every way to add one more department to the order.
fn extensions(order: Order) -> List<Order> {
  claim every whole: Order { is_continued(order, result, whole) }

  places = order.places()
  longer = places.map(place => order.with_another(place))
  proof some_place_fits(order, places, longer)
  longer
}

// Every allowed order, closest first, or none if there are too many to try.
pub fn survey(company: Company, target: [Int]) -> List<Trial>? {
  // The six is README.md's promise, so it isn't taken from `max_surveyed`.
  claim if company.departments.size <= 6 { result is not none }
  claim if result is some(trials) { is_survey(trials, company, target) }

  if company.departments.size > max_surveyed { return none }
  try_orders(company, all_orders(company.departments.size), target)
}

// Makes the best single move again and again, until no move helps.
fn climb(board: Board, target: [Int]) -> Trial {
  spec start = Trial { order: board.order, gap: gap(board.finals, target) }
  claim result == start or (result.gap < start.gap and is_true_trial(result, board.company, target))
  claim no_move_is_closer(result.order, board.company, target, result.gap)

  var best = Trial { order: board.order, gap: gap(board.finals, target) }
  loop {
    decreases best.gap
    invariant best == start or (best.gap < start.gap and is_true_trial(best, board.company, target))

    trials = try_orders(board.company, single_moves(best.order), target)
    best = trials.first_where(trial => trial.gap < best.gap) else return best
  }
}

fn single_moves(order: Order) -> List<Order> {
  claim every department in 0..order.columns.size {
    every place in order.places() { result.has(order.moved(department, place)) }
  }

  order.left_to_right()
    .flat_map(department => { order.places().map(place => order.moved(department, place)) })
}

// The best of the survey's orders, or without a survey, the best that a climb finds.
pub fn suggest(board: Board, target: [Int], surveyed: List<Trial>?) -> Board? {
  claim terminates
  claim if result is some(better) {
    better.company == board.company
      and overpaid(better.finals, target) < overpaid(board.finals, target)
  }

  // If nothing is suggested, the rest is claimed of the board's own order.
  spec best = result else board
  spec least = overpaid(best.finals, target)
  claim if surveyed is some(trials) and is_survey(trials, board.company, target) {
    every order: Order { is_no_closer(order, board.company, target, least) }
  }

  claim if surveyed is none { no_move_is_closer(best.order, board.company, target, least) }

  order = if surveyed is some([closest, ..]) { closest.order } else { climb(board, target).order }
  better = Board(board.company, order) catch _ { return none }
  if gap(better.finals, target) < gap(board.finals, target) { better } else { none }
}
