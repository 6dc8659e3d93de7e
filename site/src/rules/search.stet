// Looks for an order whose final charges are closer to a target, which is the reciprocal method's.
import ./board { Board }
import ./company { Company }
import ./laws { is_added, overpaid, sides_settle_the_order, stand_alike }
import ./order { Order, Place }

part proofs/search

// Six departments have 4,683 orders. Seven have 47,293, which is too many to try after each edit.
pub const max_surveyed = 6

// Four departments can stand in 75 ways, so a survey has up to that many steps.
const start_size = 4

// The cents that are charged to the wrong teams. What some overpay, the others underpay.
pub fn gap(finals: [Int], target: [Int]) -> Int {
  require finals.size == target.size
  claim result == overpaid(finals, target)

  List.filled_by(finals.size, team => max(finals[team] - target[team], 0)).sum()
}

pub data Trial { order: Order, gap: Int }

// The least is the closest, and of two that are as close, the one with fewer columns.
fn merit(trial: Trial) -> (Int, Size) { (trial.gap, trial.order.column_count()) }

// The order is allowed, and has the gap that's recorded.
spec fn is_true_trial(trial: Trial, company: Company, target: [Int]) -> Bool {
  trial.order.columns.size == company.departments.size
    and Board(company, trial.order) returns board
    and trial.gap == overpaid(board.finals, target)
}

// If the order is allowed, it's among the trials.
spec fn is_tried(order: Order, company: Company, trials: [Trial]) -> Bool {
  if order.columns.size == company.departments.size and Board(company, order) returns _ {
    any trial in trials { trial.order == order }
  }
}

// It's closer than an order that misplaces these cents, or as close with no more columns.
spec fn is_as_good(trial: Trial, order: Order, cents: Int) -> Bool {
  trial.gap < cents or (trial.gap == cents and trial.order.column_count() <= order.column_count())
}

// Each trial is true, and none is better than the first.
spec fn is_ranking(trials: [Trial], company: Company, target: [Int]) -> Bool {
  every trial in trials {
    is_true_trial(trial, company, target) and is_as_good(trials[0], trial.order, trial.gap)
  }
}

// What trying some orders found. `gaps` has an item for each that's allowed.
pub data Tally { gaps: List<Int> = [], closest: Trial? = none }

// Nothing in it is made up.
spec fn is_true_tally(tally: Tally, company: Company, target: [Int]) -> Bool {
  (if tally.closest is some(closest) { is_true_trial(closest, company, target) })
    and every cents in tally.gaps {
      any order: Order { is_true_trial(Trial { order, gap: cents }, company, target) }
    }
}

// If the order is allowed, its gap is among the gaps, and it's no better than the closest.
spec fn is_counted(order: Order, company: Company, target: [Int], tally: Tally) -> Bool {
  if order.columns.size == company.departments.size and Board(company, order) returns board {
    cents = overpaid(board.finals, target)
    tally.gaps.has(cents) and tally.closest is some(closest) and is_as_good(closest, order, cents)
  }
}

// It leaves out no order in which the first few departments stand as they do in the start.
pub spec fn is_tally_of(tally: Tally, company: Company, target: [Int], start: Order) -> Bool {
  is_true_tally(tally, company, target) and every order: Order {
    if is_start(start, order) { is_counted(order, company, target, tally) }
  }
}

// If the order is allowed, it puts at least this many cents on the wrong teams.
spec fn is_no_closer(order: Order, company: Company, target: [Int], cents: Int) -> Bool {
  if order.columns.size == company.departments.size and Board(company, order) returns board {
    overpaid(board.finals, target) >= cents
  }
}

spec fn no_move_is_closer(order: Order, company: Company, target: [Int], cents: Int) -> Bool {
  every department in 0..order.columns.size {
    every place in order.places() {
      is_no_closer(order.moved(department, place), company, target, cents)
    }
  }
}

// Tries each order, and returns those that are allowed, with the best first.
fn try_orders(company: Company, orders: [Order], target: [Int]) -> List<Trial> {
  claim is_ranking(result, company, target)
  claim every order in orders { is_tried(order, company, result) }

  var trials = List<Trial>()
  for at, order in orders {
    invariant every trial in trials { is_true_trial(trial, company, target) }
    invariant every done in orders[..at] { is_tried(done, company, trials) }

    board = Board(copy company, order) catch _ { continue }
    trials.push(Trial { order, gap: gap(board.finals, target) })
  }

  trials.sorted_by(merit)
}

// Every way to add departments to the start, until there are `count`.
fn grown(start: Order, count: Size) -> List<Order> {
  require start.columns.size <= count
  claim every whole: Order {
    if count <= whole.columns.size and is_start(start, whole) { has_start(result, whole, count) }
  }

  var orders: List<Order> = [start]
  for done in start.columns.size..count {
    invariant every whole: Order {
      if count <= whole.columns.size and is_start(start, whole) { has_start(orders, whole, done) }
    }

    orders = orders.flat_map(extensions)
  }

  orders
}

// Every order of that many departments in which the first few stand as they do in the start.
fn completions(start: Order, departments: Size) -> List<Order> {
  require start.columns.size <= departments
  claim every order: Order {
    if order.columns.size == departments and is_start(start, order) { result.has(order) }
  }

  orders = grown(start, departments)
  proof full_starts_are_orders(start, orders, departments)
  orders
}

// Every way to add one more department to the order.
fn extensions(order: Order) -> List<Order> {
  claim every whole: Order { is_continued(order, result, whole) }

  places = order.places()
  longer = places.map(place => order.with_another(place))
  proof some_place_fits(order, places, longer)
  longer
}

pub fn try_start(company: Company, target: [Int], start: Order) -> Tally {
  require start.columns.size <= company.departments.size
  claim is_tally_of(result, company, target, start)

  trials = try_orders(company, completions(start, company.departments.size), target)
  Tally { gaps: trials.map(trial => trial.gap), closest: trials.first() }
}

// Tries every order, in steps. Each step takes one of the `starts`, which are the ways that the
// first few departments can stand.
pub type Survey {
  pub readonly company: Company,
  pub readonly target: List<Int>,
  starts: List<Order>,
  steps_done: Size = 0,
  pub readonly tally: Tally = Tally {},
}
  claim @steps_done <= @starts.size and is_true_tally(@tally, @company, @target)
  // Each order has a start, and is counted once that step is done.
  claim every order: Order {
    if order.columns.size == @company.departments.size {
      any start in @starts { is_start(start, order) }
    }
  }
  claim every order: Order {
    every start in @starts[..@steps_done] {
      if is_start(start, order) { is_counted(order, @company, @target, @tally) }
    }
  }

pub fn Survey.new(take company: Company, take target: List<Int>) -> Survey {
  claim result.company == company and result.target == target

  starts = grown(Order.side_by_side(0), min(company.departments.size, start_size))
  Survey { company, target, starts }
}

pub fn Survey.is_finished(self) -> Bool { @steps_done == @starts.size }

pub fn Survey.percent_done(self) -> Int { 100 * @steps_done / @starts.size }

// It has tried every order, on just these figures.
pub fn Survey.covers(self, company: Company, target: [Int]) -> Bool {
  @is_finished() and @company == company and @target == target
}

pub fn Survey.next_start(self) -> Order { @starts[@steps_done] }

pub fn Survey.record(edit self, step: Tally) {
  require not @is_finished()
  proved require is_tally_of(step, @company, @target, @next_start())
  claim @company == old @company and @target == old @target

  @tally.gaps.extend(step.gaps)
  if step.closest is some(best)
      and (@tally.closest is not some(closest) or merit(best) < merit(closest)) {
    @tally.closest = best
  }

  @steps_done += 1
}

// A finished survey, or none if there are too many orders to try at once.
pub fn survey(company: Company, target: [Int]) -> Survey? {
  // The six is README.md's promise, so it isn't taken from `max_surveyed`.
  claim if company.departments.size <= 6 { result is not none }
  claim if result is some(surveyed) { surveyed.covers(company, target) }

  if company.departments.size > max_surveyed { return none }

  var surveyed = Survey(company, target)
  while not surveyed.is_finished() {
    surveyed.record(try_start(company, target, surveyed.next_start()))
  }

  surveyed
}

// Makes the best single move again and again, until no move helps.
fn climb(board: Board, target: [Int]) -> Trial {
  spec start = Trial { order: board.order, gap: gap(board.finals, target) }
  claim result == start or (result.gap < start.gap and is_true_trial(result, board.company, target))
  claim no_move_is_closer(result.order, board.company, target, result.gap)

  var best = Trial { order: board.order, gap: gap(board.finals, target) }
  loop {
    decreases best.gap
    invariant best == start or (best.gap < start.gap and is_true_trial(best, board.company, target))

    trials = try_orders(board.company, single_moves(best.order), target)
    best = trials.first_where(trial => trial.gap < best.gap) else return best
  }
}

fn single_moves(order: Order) -> List<Order> {
  claim every department in 0..order.columns.size {
    every place in order.places() { result.has(order.moved(department, place)) }
  }

  order.left_to_right()
    .flat_map(department => { order.places().map(place => order.moved(department, place)) })
}

// The best of the survey's orders, or without a survey, the best that a climb finds.
pub fn suggest(board: Board, target: [Int], surveyed: Survey?) -> Board? {
  // A survey that's unfinished, or of other figures, can't say which order is the closest.
  require if surveyed is some(it) { it.covers(board.company, target) }
  claim terminates
  claim if result is some(better) {
    better.company == board.company
      and overpaid(better.finals, target) < overpaid(board.finals, target)
  }

  // If nothing is suggested, the rest is claimed of the board's own order.
  spec best = result else board
  spec least = overpaid(best.finals, target)
  claim if surveyed is not none {
    every order: Order { is_no_closer(order, board.company, target, least) }
  }

  // No order that's as close as the suggestion has fewer columns.
  claim if surveyed is not none and result is some(better) {
    every order: Order {
      order.column_count() >= better.order.column_count()
        or is_no_closer(order, board.company, target, least + 1)
    }
  }

  claim if surveyed is none { no_move_is_closer(best.order, board.company, target, least) }

  order = if surveyed?.tally.closest is some(closest) {
    closest.order
  } else {
    climb(board, target).order
  }

  better = Board(board.company, order) catch _ { return none }
  if gap(better.finals, target) < gap(board.finals, target) { better } else { none }
}
