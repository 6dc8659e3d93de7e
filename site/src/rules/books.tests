import ./fixtures { small_company }

fn named(names: [Name]) -> Books {
  Books { periods: names.map(name => Period { name, company: small_company() }) }
}

test "a choice stays with its period when that moves or is renamed, and ends with it" {
  choice = Choice(named(["Q1", "Q2", "Q3"]), 1)
  expect choice.position_in(named(["Q2", "Q3"])) == 0
  expect choice.position_in(named(["Q1", "Spring", "Q3"])) == 1
  expect choice.position_in(named(["Q1", "Q3"])) is none
}
