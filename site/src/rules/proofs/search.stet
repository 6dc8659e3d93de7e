// Why adding the departments one at a time, at each place, reaches every order.
part of search

// The first few departments stand in `whole` as they do in the start.
spec fn is_start(start: Order, whole: Order) -> Bool {
  start.columns.size <= whole.columns.size
    and stand_alike(start.columns, whole.columns[..start.columns.size])
}

// One of the orders has the first `count` departments standing as they do in `whole`.
spec fn has_start(orders: [Order], whole: Order, count: Int) -> Bool {
  0 <= count <= whole.columns.size
    and any order in orders { stand_alike(order.columns, whole.columns[..count]) }
}

// If the order is a start of `whole`, one of the longer ones is too.
spec fn is_continued(order: Order, longer: [Order], whole: Order) -> Bool {
  count = order.columns.size
  if count < whole.columns.size and stand_alike(order.columns, whole.columns[..count]) {
    has_start(longer, whole, count + 1)
  }
}

proof fn some_place_fits(order: Order, places: [Place], longer: [Order]) {
  spec count = order.columns.size

  require longer.size == places.size > 0
    and every column in order.columns { 2 * column + 2 < places.size }
  require places[0] == :before(0) and every column in order.columns {
    places[2 * column + 1] == :within(column) and places[2 * column + 2] == :before(column + 1)
  }

  require every lane, place in places { is_added(order, place, longer[lane]) }

  claim every whole: Order { is_continued(order, longer, whole) } by {
    if count < whole.columns.size and stand_alike(order.columns, whole.columns[..count]) {
      lane = lane_for(order, whole.columns[..count], whole.columns[count], count)

      prove stand_alike(longer[lane].columns, whole.columns[..count + 1])
    }
  }
}

// Which of the order's places puts a department of this rank on the proper side of the first `seen`
// departments. Column c is place 2c + 1.
spec fn lane_for(order: Order, ranks: [Int], rank: Int, seen: Int) -> Int {
  require stand_alike(order.columns, ranks) and 0 <= seen <= ranks.size
  claim result == 0 or any at in 0..seen {
    (ranks[at] == rank and result == 2 * order.columns[at] + 1)
      or (ranks[at] < rank and result == 2 * order.columns[at] + 2)
  }

  claim every at in 0..seen {
    (2 * order.columns[at] + 1 < result) == (ranks[at] < rank)
      and (2 * order.columns[at] + 1 > result) == (ranks[at] > rank)
  }

  if seen == 0 { return 0 }
  at = seen - 1
  earlier = lane_for(order, ranks, rank, at)
  if ranks[at] > rank { return earlier }
  max(earlier, 2 * order.columns[at] + (if ranks[at] == rank { 1 } else { 2 }))
}

proof fn full_starts_are_orders(start: Order, orders: [Order], count: Int) {
  require every whole: Order {
    if whole.columns.size == count and is_start(start, whole) { has_start(orders, whole, count) }
  }

  claim every whole: Order {
    if whole.columns.size == count and is_start(start, whole) { orders.has(whole) }
  } by {
    if orders.first_where(order => stand_alike(order.columns, whole.columns)) is some(order) {
      sides_settle_the_order(order, whole)
    }
  }
}
