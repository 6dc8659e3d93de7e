import ./fixtures { random_year, small_before_periods, small_company }

test "a board from before there were periods opens as Period 1" {
  year = read_saved(small_before_periods)?.year() else panic("it's read")
  expect year.books.names() == ["Period 1"] and year.books.roster() == small_company()
  expect year.finals == [389_78, 326_22]
}

test "a year of any size reads back" (seed: u64) {
  year = random_year(seed, Size(seed % 9), Size(seed / 9 % 12) + 1)
  expect read_saved(json.encode(Saved(year)))?.year() == year
}
