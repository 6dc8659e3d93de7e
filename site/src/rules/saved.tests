import ./fixtures { random_year, small_before_periods, small_company, two_quarters }

test "a board from before there were periods opens as Period 1" {
  year = read_saved(small_before_periods)?.year() else panic("it's read")
  expect year.books.names() == ["Period 1"] and year.books.roster() == small_company()
  expect year.finals == [389_78, 326_22]
}

test "a year of any size reads back" (seed: u64) {
  year = random_year(seed, Size(seed % 9), Size(seed / 9 % 12) + 1)
  expect read_saved(json.encode(Saved(year)))?.year() == year
}

test "periods that repeat a name, or that don't share their parties, aren't read" {
  (was, now) = each(("Q2", "q1"), ("Q2", "All periods"), ("Home", "Life"), ("rooms", "desks"))
  text = json.encode(Saved(two_quarters()))
  (before, some(after)) = text.cut_text(was) else panic("it's there")
  expect read_saved(text) is not none and read_saved("{before}{now}{after}") is none
}
