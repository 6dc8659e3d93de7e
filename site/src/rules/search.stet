// Looks for an order whose final charges are closer to a target, which is the reciprocal method's.
// Both are totals over all periods, and an order has to be allowed in each.
import ./books { Books }
import ./laws { is_added, overpaid, sides_settle_the_order, stand_alike }
import ./order { Order, Place }
import ./year { Year }

part proofs/search

// Six departments have 4,683 orders. Seven have 47,293, which is too many to try after each edit.
pub const max_surveyed = 6

// Four departments can stand in 75 ways, so a survey has up to that many steps.
const start_size = 4

// The cents that are charged to the wrong teams. What some overpay, the others underpay.
pub fn gap(finals: [Int], target: [Int]) -> Int {
  require finals.size == target.size
  claim result == overpaid(finals, target)

  List.filled_by(finals.size, team => max(finals[team] - target[team], 0)).sum()
}

pub data Trial { order: Order, gap: Int }

// The least is the closest, and of two that are as close, the one with fewer columns.
fn merit(trial: Trial) -> (Int, Size) { (trial.gap, trial.order.column_count()) }

// The order is allowed, and has the gap that's recorded.
spec fn is_true_trial(trial: Trial, books: Books, target: [Int]) -> Bool {
  trial.order.columns.size == books.department_count()
    and Year(books, trial.order) returns year
    and trial.gap == overpaid(year.finals, target)
}

// If the order is allowed, it's among the trials.
spec fn is_tried(order: Order, books: Books, trials: [Trial]) -> Bool {
  if order.columns.size == books.department_count() and Year(books, order) returns _ {
    any trial in trials { trial.order == order }
  }
}

// It's closer than an order that misplaces these cents, or as close with no more columns.
spec fn is_as_good(trial: Trial, order: Order, cents: Int) -> Bool {
  trial.gap < cents or (trial.gap == cents and trial.order.column_count() <= order.column_count())
}

// Each trial is true, and none is better than the first.
spec fn is_ranking(trials: [Trial], books: Books, target: [Int]) -> Bool {
  every trial in trials {
    is_true_trial(trial, books, target) and is_as_good(trials[0], trial.order, trial.gap)
  }
}

// What trying some orders found. `gaps` has an item for each that's allowed.
pub data Tally { gaps: List<Int> = [], closest: Trial? = none }

// Nothing in it is made up.
spec fn is_true_tally(tally: Tally, books: Books, target: [Int]) -> Bool {
  (if tally.closest is some(closest) { is_true_trial(closest, books, target) })
    and every cents in tally.gaps {
      any order: Order { is_true_trial(Trial { order, gap: cents }, books, target) }
    }
}

// If the order is allowed, its gap is among the gaps, and it's no better than the closest.
spec fn is_counted(order: Order, books: Books, target: [Int], tally: Tally) -> Bool {
  if order.columns.size == books.department_count() and Year(books, order) returns year {
    cents = overpaid(year.finals, target)
    tally.gaps.has(cents) and tally.closest is some(closest) and is_as_good(closest, order, cents)
  }
}

// It leaves out no order in which the first few departments stand as they do in the start.
pub spec fn is_tally_of(tally: Tally, books: Books, target: [Int], start: Order) -> Bool {
  is_true_tally(tally, books, target) and every order: Order {
    if is_start(start, order) { is_counted(order, books, target, tally) }
  }
}

// If the order is allowed, it puts at least this many cents on the wrong teams.
spec fn is_no_closer(order: Order, books: Books, target: [Int], cents: Int) -> Bool {
  if order.columns.size == books.department_count() and Year(books, order) returns year {
    overpaid(year.finals, target) >= cents
  }
}

spec fn no_move_is_closer(order: Order, books: Books, target: [Int], cents: Int) -> Bool {
  every department in 0..order.columns.size {
    every place in order.places() {
      is_no_closer(order.moved(department, place), books, target, cents)
    }
  }
}

// Tries each order, and returns those that are allowed, with the best first.
fn try_orders(books: Books, orders: [Order], target: [Int]) -> List<Trial> {
  claim is_ranking(result, books, target)
  claim every order in orders { is_tried(order, books, result) }

  var trials = List<Trial>()
  for at, order in orders {
    invariant every trial in trials { is_true_trial(trial, books, target) }
    invariant every done in orders[..at] { is_tried(done, books, trials) }

    year = Year(copy books, order) catch _ { continue }
    trials.push(Trial { order, gap: gap(year.finals, target) })
  }

  trials.sorted_by(merit)
}

// Every way to add departments to the start, until there are `count`.
fn grown(start: Order, count: Size) -> List<Order> {
  require start.columns.size <= count
  claim every whole: Order {
    if count <= whole.columns.size and is_start(start, whole) { has_start(result, whole, count) }
  }

  var orders: List<Order> = [start]
  for done in start.columns.size..count {
    invariant every whole: Order {
      if count <= whole.columns.size and is_start(start, whole) { has_start(orders, whole, done) }
    }

    orders = orders.flat_map(extensions)
  }

  orders
}

// Every order of that many departments in which the first few stand as they do in the start.
fn completions(start: Order, departments: Size) -> List<Order> {
  require start.columns.size <= departments
  claim every order: Order {
    if order.columns.size == departments and is_start(start, order) { result.has(order) }
  }

  orders = grown(start, departments)
  proof full_starts_are_orders(start, orders, departments)
  orders
}

// Every way to add one more department to the order.
fn extensions(order: Order) -> List<Order> {
  claim every whole: Order { is_continued(order, result, whole) }

  places = order.places()
  longer = places.map(place => order.with_another(place))
  proof some_place_fits(order, places, longer)
  longer
}

pub fn try_start(books: Books, target: [Int], start: Order) -> Tally {
  require start.columns.size <= books.department_count()
  claim is_tally_of(result, books, target, start)

  trials = try_orders(books, completions(start, books.department_count()), target)
  Tally { gaps: trials.map(trial => trial.gap), closest: trials.first() }
}

// Tries every order, in steps. Each step takes one of the `starts`, which are the ways that the
// first few departments can stand.
pub type Survey {
  pub readonly books: Books,
  pub readonly target: List<Int>,
  starts: List<Order>,
  steps_done: Size = 0,
  pub readonly tally: Tally = Tally {},
}
  claim @steps_done <= @starts.size and is_true_tally(@tally, @books, @target)
  // Each order has a start, and is counted once that step is done.
  claim every order: Order {
    if order.columns.size == @books.department_count() {
      any start in @starts { is_start(start, order) }
    }
  }
  claim every order: Order {
    every start in @starts[..@steps_done] {
      if is_start(start, order) { is_counted(order, @books, @target, @tally) }
    }
  }

pub fn Survey.new(take books: Books, take target: List<Int>) -> Survey {
  claim result.books == books and result.target == target

  starts = grown(Order.side_by_side(0), min(books.department_count(), start_size))
  Survey { books, target, starts }
}

pub fn Survey.is_finished(self) -> Bool { @steps_done == @starts.size }

pub fn Survey.percent_done(self) -> Int { 100 * @steps_done / @starts.size }

// It has tried every order, on just these figures.
pub fn Survey.covers(self, books: Books, target: [Int]) -> Bool {
  @is_finished() and @books == books and @target == target
}

pub fn Survey.next_start(self) -> Order { @starts[@steps_done] }

pub fn Survey.record(edit self, step: Tally) {
  require not @is_finished()
  proved require is_tally_of(step, @books, @target, @next_start())
  claim @books == old @books and @target == old @target

  @tally.gaps.extend(step.gaps)
  if step.closest is some(best)
      and (@tally.closest is not some(closest) or merit(best) < merit(closest)) {
    @tally.closest = best
  }

  @steps_done += 1
}

// A finished survey, or none if there are too many orders to try at once.
pub fn survey(books: Books, target: [Int]) -> Survey? {
  // The six is README.md's promise, so it isn't taken from `max_surveyed`.
  claim if books.department_count() <= 6 { result is not none }
  claim if result is some(surveyed) { surveyed.covers(books, target) }

  if books.department_count() > max_surveyed { return none }

  var surveyed = Survey(books, target)
  while not surveyed.is_finished() {
    surveyed.record(try_start(books, target, surveyed.next_start()))
  }

  surveyed
}

// Makes the best single move again and again, until no move helps.
fn climb(year: Year, target: [Int]) -> Trial {
  spec start = Trial { order: year.order, gap: gap(year.finals, target) }
  claim result == start or (result.gap < start.gap and is_true_trial(result, year.books, target))
  claim no_move_is_closer(result.order, year.books, target, result.gap)

  var best = Trial { order: year.order, gap: gap(year.finals, target) }
  loop {
    decreases best.gap

    // Once it has moved, it's at an allowed order that's closer than the first.
    invariant best == start or (best.gap < start.gap and is_true_trial(best, year.books, target))

    trials = try_orders(year.books, single_moves(best.order), target)
    best = trials.first_where(trial => trial.gap < best.gap) else return best
  }
}

fn single_moves(order: Order) -> List<Order> {
  claim every department in 0..order.columns.size {
    every place in order.places() { result.has(order.moved(department, place)) }
  }

  order.left_to_right()
    .flat_map(department => { order.places().map(place => order.moved(department, place)) })
}

// The best of the survey's orders, or without a survey, the best that a climb finds.
pub fn suggest(year: Year, target: [Int], surveyed: Survey?) -> Year? {
  // A survey that's unfinished, or of other figures, can't say which order is the closest.
  require if surveyed is some(it) { it.covers(year.books, target) }
  claim terminates
  claim if result is some(better) {
    better.books == year.books and overpaid(better.finals, target) < overpaid(year.finals, target)
  }

  // If nothing is suggested, the rest is claimed of the year's own order.
  spec best = result else year
  spec least = overpaid(best.finals, target)
  claim if surveyed is not none {
    every order: Order { is_no_closer(order, year.books, target, least) }
  }

  // No order that's as close as the suggestion has fewer columns.
  claim if surveyed is not none and result is some(better) {
    every order: Order {
      order.column_count() >= better.order.column_count()
        or is_no_closer(order, year.books, target, least + 1)
    }
  }

  claim if surveyed is none { no_move_is_closer(best.order, year.books, target, least) }

  order = if surveyed?.tally.closest is some(closest) {
    closest.order
  } else {
    climb(year, target).order
  }

  better = Year(year.books, order) catch _ { return none }
  if gap(better.finals, target) < gap(year.finals, target) { better } else { none }
}
