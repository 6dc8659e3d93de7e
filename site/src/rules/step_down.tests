import ./fixtures { department, small_company }

test "the second department passes on what the first charged it" {
  charges = step_down(small_company(), Order.ranked([0, 1]))

  // Technology has $116 + $120 to share 8 to 1, and can't charge Building.
  expect charges.rows == [[0, 120_00, 180_00, 300_00], [0, 0, 209_78, 26_22]]
}

test "the other order gives other charges" {
  charges = step_down(small_company(), Order.ranked([1, 0]))
  expect charges.rows == [[0, 0, 229_35, 382_25], [11_60, 0, 92_80, 11_60]]
}

test "departments in one column don't charge each other" {
  charges = step_down(small_company(), Order.side_by_side(2))
  expect charges.rows == [[0, 0, 225_00, 375_00], [0, 0, 103_11, 12_89]]
}

test "a cent that won't divide goes to the earlier user" {
  company = Company {
    departments: [department("Post", 1_00, [0, 1, 1, 1])],
    teams: ["A", "B", "C"],
  }

  expect step_down(company, Order.side_by_side(1)).rows == [[0, 34, 33, 33]]
}
