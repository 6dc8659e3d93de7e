import json
import random
import ./edits { with_period }
import ./entries { unused_name }
import ./examples { Example }
import ./fixtures {
  Drawn, busy_company, quarter_lines, random_board, random_year, small_company, three_lines,
  two_quarters,
}
import ./saved { Saved, read_saved }

const headings = "Department,Column,Cost,Measure"

fn refusal_of(text: Str) -> Text {
  _ = read_board(text) catch refusal { return refusal.reason }
  "It was read."
}

test "a board reads back as it was written" (drawn: Drawn) {
  company = Company { ..drawn.company(), teams: ["=SUM(A1)", `Fire, "theft"`, "'Santé"] }
  year = Year(Books(company), drawn.order()) catch _ { return }
  expect read_board(write_board(year)) == OpenedFile { year, unmarked: [] }
}

test "a board of any size reads back from a file, and from the browser's storage" (seed: u64) {
  year = Year.of_board(random_board(seed, Size(each(0..=max_departments))))
  expect read_board(write_board(year)) == OpenedFile { year, unmarked: [] }
  expect read_saved(json.encode(Saved(year)))?.year() == year
}

test "any name that can be entered reads back" (text: Text) {
  var company = small_company()
  party = Size(each(0, 3))
  name = unused_name(text, company.names(), party) catch _ { return }
  company.departments[1].measure = name
  if party == 0 { company.departments[0].name = name } else { company.teams[1] = name }
  year = Year(Books(company), Order.ranked([0, 1]))
  expect read_saved(json.encode(Saved(year)))?.year() == year
  expect read_board(write_board(year)) == OpenedFile { year, unmarked: [] }
}

test "a ninth department is refused" {
  text = write_board(Year(Books(busy_company(8, 1)), Order.side_by_side(8)))
  expect refusal_of(text.replace("Team 1,team,,,,,,,,,,,", "Team 1,1,0,units,0,0,0,0,0,0,0,0,0"))
    == "The board holds 8 departments and 12 teams."
}

test "columns are found by name, and blank rows are skipped" {
  text = "{headings},Home,Technology,Motor,Building\nBuilding,5,$600,units,3,2,5,\n,,,,,,,\nTechnology,9,116,units,8,,1,1"
  year = Year(Books(small_company()), Order.ranked([0, 1]))
  expect read_board(text) == OpenedFile { year, unmarked: ["Home", "Motor"] }
}

test "a faulty file is refused with the reason" {
  expect refusal_of("").starts_with("Its headings have to begin")
  expect refusal_of("\"") == "It isn't valid CSV, at line 1."
  expect refusal_of("{headings},Home\nPost,1,5,letters,1") == "Post has no column."
  expect refusal_of("{headings},Home,home") == "home has two columns."
  expect refusal_of("{headings},a,b,c,d,e,f,g,h,i,j,k,l,m").starts_with("The board holds")

  start = "{headings},Post,Home\nPost"
  expect refusal_of("{start},1,5") == "Each row has to have as many cells as the first."
  expect refusal_of("{start},x,5,letters,0,1") == "The column of Post has to be a whole number."
  expect refusal_of("{start},1,5,letters,1,1") == "Usage of Post by itself has to be 0."
  expect refusal_of("{start},1,5,letters,0,0").starts_with("Post would be left with $5.00")
}

test "a file ends with a row for each selling team" {
  expect write_board(Example.three.year()).lines().join("\n") == three_lines.join("\n")
}

test "a team's row may stand anywhere, in any case, and teams keep the order of their columns" {
  var lines = three_lines.filter(line => not line.starts_with("Home"))
  lines.insert(each(1..=5), "Home,{each("TEAM", " Team ")},,, ,,,,")
  opened = read_board(lines.join("\n"))
  expect opened == OpenedFile { year: Example.three.year(), unmarked: [] }
  expect opened.year.finals == [480_000_00, 720_000_00]
}

test "a team's row is refused, by name, if any other cell is filled" {
  var cells = List.filled(7, Text(""))
  cells[each(0..7)] = each("5", "0", "team")
  text = three_lines.join("\n").replace("Motor,team,,,,,,,", "Motor,team,{cells.join(",")}")
  expect refusal_of(text) == "Motor is a team, so the rest of its row has to be empty."
}

test "a team's row is refused, by name, if it has no column or isn't its only row" {
  (name, reason) = each(
    ("Pets", "Pets has no column."),
    ("Home", "The name Home is used twice."),
    ("Buildings", "The name Buildings is used twice."),
  )

  expect refusal_of("{three_lines.join("\n")}\n{name},team,,,,,,,") == reason
}

test "a column with no row is named, even if it's one more than the board holds" {
  lines = write_board(Year(Books(busy_company(8, 12)), Order.side_by_side(8))).lines()
  text = "{lines[0]},Total\n{lines[1..].join(",\n")},"
  expect refusal_of(text) == "Total has no row."
}

test "a row finds its column in spite of an invisible character" {
  opened = read_board(three_lines.join("\n").replace("\nBuildings", "\nBuildings\u{200b}"))
  expect opened.year.books.department_count() == 3 and opened.unmarked.is_empty()
  expect opened.year.finals == [480_000_00, 720_000_00]
}

fn lines_in(order: [Int]) -> Text { ([0] + order).map(at => quarter_lines[at]).join("\n") }

test "a file of periods opens the same, whether its rows go by period or by department" {
  order = each([1, 2, 3, 4, 5, 6, 7, 8], [1, 4, 2, 5, 3, 6, 7, 8], [8, 1, 2, 3, 6, 7, 5, 4])
  expect read_board(lines_in(order)) == OpenedFile { year: two_quarters(), unmarked: [] }
}

test "periods and departments are listed as they first appear" {
  year = read_board(lines_in([6, 1, 5, 2, 3, 4, 7, 8])).year
  expect year.books.names() == ["Q2", "Q1"]
  expect year.books.roster().names() == ["Buildings", "Technology", "Personnel", "Motor", "Home"]
  expect year.order.columns == [2, 0, 1] and year.finals == two_quarters().finals
}

test "a file has a Period column unless the board has only Period 1" {
  lines = write_board(two_quarters()).lines()
  expect lines.map(line => line.replace(".00", "")) == quarter_lines

  renamed = with_period(Example.three.year(), 0, "May")
  expect write_board(renamed).lines()[1].starts_with("May,Technology,1,")
  expect read_board(write_board(renamed)).year == renamed
}

test "a year of any size reads back, and has the same figures wherever its rows stand" (seed: u64) {
  year = random_year(seed, Size(seed % 8) + 1, Size(seed / 8 % 12) + 1)
  text = write_board(year)
  expect read_board(text) == OpenedFile { year, unmarked: [] }

  var lines = text.lines(), rng = random.new(seed)
  rng.shuffle(edit lines[1..])
  expect figures_by_name(read_board(lines.join("\n")).year) == figures_by_name(year)
}

fn figures_by_name(year: Year) -> List<Text> {
  var figures = List<Text>()
  for period in year.books.periods {
    for at, department in period.company.departments {
      row = "{period.name} {department.name} {year.order.columns[at]} {department.cost}"
      for user, units in department.usage {
        figures.push("{row} {period.company.name_of(user)} {units}")
      }
    }
  }

  figures.sorted()
}

test "any name that a period can have reads back" (text: Text) {
  year = with_period(two_quarters(), none, text) catch _ { return }
  expect read_board(write_board(year)).year == year
  expect read_saved(json.encode(Saved(year)))?.year() == year
}

test "a faulty file of periods is refused, naming the department and the period" {
  (was, now, reason) = each(
    (quarter_lines[6], "", "Buildings has no row in Q2."),
    (quarter_lines[1], "", "Technology has no row in Q1."),
    ("Q2,Buildings", "Q1,Buildings", "Buildings has two rows in Q1."),
    ("Q2,Buildings", "Q2,PERSONNEL", "PERSONNEL has two rows in Q2."),
    (
      "Q2,Technology,1",
      "Q2,Technology,3",
      "The column of Technology in Q2 has to be the same as in Q1.",
    ),
    ("300000,rooms", "300000,desks", "The measure of Buildings in Q2 has to be the same as in Q1."),
    ("Q2,Personnel", " ,Personnel", "Personnel has a row with no period."),
    (",Home,team", "Q1,Home,team", "Home is a team, so its period has to be empty."),
    ("Q2,", "all periods,", "The name All periods is taken."),
    ("Q2,", "q1,", "The name q1 is used twice."),
    ("tickets,0,40", "tickets,1,40", "Usage of Technology in Q2 by itself has to be 0."),
    (
      "50,0,10,0,0",
      "50,0,0,0,0",
      "In Q2, Personnel would be left with $660,000.00 and no users to its right.",
    ),
    (quarter_lines[8], "", "Home has no row."),
  )

  expect refusal_of(quarter_lines.join("\n").replace(was, now)) == reason
}

test "of two faults in a file of periods, the same one always comes first" {
  (first, second, reason) = each(
    // A row is read whole before the next.
    (
      ("600000", ""),
      ("Q1,Personnel,2", "Q1,Personnel,x"),
      "The cost of Technology in Q1 is missing.",
    ),
    // A row's measure is read before its column is compared.
    (
      ("900000,tickets", "900000,"),
      ("Q2,Technology,1", "Q2,Technology,3"),
      "The measure of Technology in Q2 has to have 1 to 40 characters.",
    ),
    // A row that's missing is found before any figure in the first period, but not in a later one.
    ((quarter_lines[3], ""), ("600000", ""), "Buildings has no row in Q1."),
    (("900000", ""), (quarter_lines[6], ""), "The cost of Technology in Q2 is missing."),
  )

  text = quarter_lines.join("\n").replace(first.0, first.1).replace(second.0, second.1)
  expect refusal_of(text) == reason
}

test "a thirteenth period is refused" {
  rows = List.filled_by(13, at => "P{at},Post,1,5,letters,0,1")
  start = "Period,{headings},Post,Home"
  expect read_board("{start}\n{rows[..12].join("\n")}").unmarked == ["Home"]
  expect refusal_of("{start}\n{rows.join("\n")}") == "The board holds 12 periods."
}

test "rows are of one period, department and measure in spite of invisible characters" {
  text = quarter_lines.join("\n")
    .replace("Q2,Buildings,3,300000,rooms", "Q\u{ad}2,Buildings\u{200b},03,300000,ro\u{ad}oms")
  expect read_board(text).year == two_quarters()
}

test "whichever cost of a saved file is left blank, the refusal says whose it is" (seed: u64) {
  year = random_year(seed, Size(seed % 8) + 1, Size(seed / 8 % 12) + 1)
  var rows = write_board(year).lines().map(line => line.split(',').list().map(cell => Text(cell)))
  edit row = rows[Size(seed / 96 % 96) % (year.boards.size * year.books.department_count()) + 1]
  row[3] = ["", "  ", "\t", "\" \"", "\u{a0}", " \u{3000}"][Size(seed / 9216 % 6)]
  reason = "The cost of {row[1]} in {row[0]} is missing."
  expect refusal_of(rows.map(cells => cells.join(",")).join("\n")) == reason
}

// Changes one cell or one row of a file of periods, which makes most of the faults that it can
// have.
fn damaged(row: Int, column: Int, damage: Int) -> Text {
  var rows = quarter_lines.map(line => line.split(',').list().map(cell => Text(cell)))
  match damage {
    0 => _ = rows.remove(row)
    1 => rows.push(copy rows[row])
    else => rows[row][column] = ["", "x", "0", "7", "Q1", "Buildings", "Motor", "team"][damage - 2]
  }

  rows.map(cells => cells.join(",")).join("\n")
}

// Gives each party and period a Hebrew name, between these two marks.
fn in_hebrew(take text: Text, before: Str, after: Str) -> Text {
  for at, name in ["Technology", "Personnel", "Buildings", "Motor", "Home", "Q1", "Q2"] {
    text = text.replace(name, "{before}שם {at}{after}")
  }

  text
}

test "whatever is wrong with a file, each right-to-left name in its refusal is set apart" {
  text = damaged(each(0..9), each(0..10), each(0..10))
  expect refusal_of(in_hebrew(text, "", "")) == in_hebrew(refusal_of(text), "\u{2068}", "\u{2069}")
}
