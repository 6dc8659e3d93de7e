test "gaps between ranks are closed" {
  expect Order.ranked([7, -2, 7, 30]).columns == [1, 0, 1, 2]
  expect Order.ranked([]).column_count() == 0
}

test "a department can join a column, or open one on either side" {
  order = Order.ranked([0, 1, 2])
  expect order.moved(0, :within(2)).columns == [1, 0, 1]
  expect order.moved(2, :before(0)).columns == [1, 2, 0]
  expect order.moved(0, :before(2)).columns == [1, 0, 2]
  expect order.moved(0, :before(3)).columns == [2, 0, 1]
  expect order.moved(1, :before(1)) == order
}

test "the places run from before the first column to after the last" {
  expect Order.side_by_side(2).places() == [:before(0), :within(0), :before(1)]
}

test "the largest cost goes first, by as little as a cent, and equal ones stay as they're listed" {
  expect Order.largest_first([5_00, 0, 5_00, 0, 0, 0, 5_00, 5_01]).columns
    == [1, 4, 2, 5, 6, 7, 3, 0]
  expect Order.largest_first([]).columns == []
}

test "a move leaves the other departments in order" (ranks: [u8; 5], moving: u8, to: u8) {
  order = Order.ranked(ranks.map(rank => Int(rank % 4)))
  places = order.places()
  department = Int(moving) % 5
  after = order.moved(department, places[Int(to) % places.size])
  for a in 0..5 {
    for b in 0..5 {
      if a != department and b != department {
        expect after.is_right_of(a, b) == order.is_right_of(a, b)
      }
    }
  }
}
