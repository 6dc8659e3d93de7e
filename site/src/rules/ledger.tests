import ./edits { with_period }
import ./fixtures { random_year, two_quarters }

test "the charges run by period, sender and receiver" {
  expect write_charges(two_quarters()).lines() == [
    "Period,From,To,Amount",
    "Q1,Technology,Personnel,120000.00",
    "Q1,Technology,Buildings,60000.00",
    "Q1,Technology,Motor,300000.00",
    "Q1,Technology,Home,120000.00",
    "Q1,Personnel,Buildings,60000.00",
    "Q1,Personnel,Motor,60000.00",
    "Q1,Personnel,Home,240000.00",
    "Q1,Buildings,Motor,120000.00",
    "Q1,Buildings,Home,360000.00",
    "Q2,Technology,Personnel,360000.00",
    "Q2,Technology,Buildings,180000.00",
    "Q2,Technology,Motor,180000.00",
    "Q2,Technology,Home,180000.00",
    "Q2,Personnel,Buildings,660000.00",
    "Q2,Buildings,Motor,760000.00",
    "Q2,Buildings,Home,380000.00",
  ]
}

test "departments come as the board lists them, whichever columns they're in" {
  lines = write_charges(two_quarters().moved(1, :before(0))).lines()
  expect lines[1].starts_with("Q1,Technology,Buildings,")
    and lines[4].starts_with("Q1,Personnel,Technology,")
}

test "a name is quoted if it has to be, and never runs as a formula" {
  expect write_charges(with_period(two_quarters(), 0, "=May, June")).lines()[1]
    == `"'=May, June","Technology","Personnel","120000.00"`
}

test "posting the charges empties each department, and leaves each team with its own" (seed: u64) {
  year = random_year(seed, Size(seed % 9), Size(seed / 9 % 12) + 1)
  var held = Map<(Text, Text), Int>()
  for row in csv.rows(write_charges(year), ',')[1..] {
    cents = row[3].replace(".", "").to_int() else panic("it's an amount")
    expect cents > 0
    held.get_or_insert((row[0], row[1]), 0) -= cents
    held.get_or_insert((row[0], row[2]), 0) += cents
  }

  for at, period in year.books.periods {
    owed = period.company.departments.map(it => -it.cost) + year.boards[at].finals
    expect period.company.names().map(name => held.get((period.name, name)) else 0) == owed
  }
}
