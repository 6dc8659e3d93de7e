test "three equations with a whole answer" {
  expect solve([[4, -1, -1, -1], [-2, 5, 0, 8], [0, -1, 3, 7]]).rounded_to(6) == [1, 2, 3]
}

test "the spare unit goes to the largest remainder" {
  expect solve([[3, 0, 1], [0, 3, 5]]).rounded_to(2) == [0, 2]
}

test "no equations have no answers" { expect solve([]).rounded_to(0).is_empty() }
