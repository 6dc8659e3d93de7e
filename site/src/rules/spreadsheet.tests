import json
import ./entries { unused_name }
import ./examples { Example }
import ./fixtures { Drawn, busy_company, random_board, small_company, three_lines }
import ./saved { Saved, read_saved }

const headings = "Department,Column,Cost,Measure"

fn refusal_of(text: Str) -> Text {
  _ = read_board(text) catch refusal { return refusal.reason }
  "It was read."
}

test "a board reads back as it was written" (drawn: Drawn) {
  company = Company { ..drawn.company(), teams: ["=SUM(A1)", `Fire, "theft"`, "'Santé"] }
  board = Board(company, drawn.order()) catch _ { return }
  expect read_board(write_board(board)) == Opened { year: Year.of_board(board), unmarked: [] }
}

test "a board of any size reads back from a file, and from the browser's storage" (seed: u64) {
  board = random_board(seed, Size(each(0..=max_departments)))
  expect read_board(write_board(board)) == Opened { year: Year.of_board(board), unmarked: [] }
  expect read_saved(json.encode(Saved(Year.of_board(board))))?.year()?.boards == [board]
}

test "any name that can be entered reads back" (text: Text) {
  var company = small_company()
  party = Size(each(0, 3))
  name = unused_name(text, company.names(), party) catch _ { return }
  company.departments[1].measure = name
  if party == 0 { company.departments[0].name = name } else { company.teams[1] = name }
  board = Board(company, Order.ranked([0, 1]))
  expect read_saved(json.encode(Saved(Year.of_board(board))))?.year()?.boards == [board]
  expect read_board(write_board(board)) == Opened { year: Year.of_board(board), unmarked: [] }
}

test "a ninth department is refused" {
  text = write_board(Board(busy_company(8, 1), Order.side_by_side(8)))
  expect refusal_of(text.replace("Team 1,team,,,,,,,,,,,", "Team 1,1,0,units,0,0,0,0,0,0,0,0,0"))
    == "The board holds 8 departments and 12 teams."
}

test "columns are found by name, and blank rows are skipped" {
  text = "{headings},Home,Technology,Motor,Building\nBuilding,5,$600,units,3,2,5,\n,,,,,,,\nTechnology,9,116,units,8,,1,1"
  board = Board(small_company(), Order.ranked([0, 1]))
  expect read_board(text) == Opened { year: Year.of_board(board), unmarked: ["Home", "Motor"] }
}

test "a faulty file is refused with the reason" {
  expect refusal_of("").starts_with("Its headings have to begin")
  expect refusal_of("\"") == "It isn't valid CSV, at line 1."
  expect refusal_of("{headings},Home\nPost,1,5,letters,1") == "Post has no column."
  expect refusal_of("{headings},Home,home") == "home has two columns."
  expect refusal_of("{headings},a,b,c,d,e,f,g,h,i,j,k,l,m").starts_with("The board holds")

  start = "{headings},Post,Home\nPost"
  expect refusal_of("{start},1,5") == "Each row has to have as many cells as the first."
  expect refusal_of("{start},x,5,letters,0,1") == "The column of Post has to be a whole number."
  expect refusal_of("{start},1,5,letters,1,1") == "Usage of Post by itself has to be 0."
  expect refusal_of("{start},1,5,letters,0,0").starts_with("Post would be left with $5.00")
}

test "a file ends with a row for each selling team" {
  expect write_board(Example.three.board()).lines().join("\n") == three_lines.join("\n")
}

test "a team's row may stand anywhere, in any case, and teams keep the order of their columns" {
  var lines = three_lines.filter(line => not line.starts_with("Home"))
  lines.insert(each(1..=5), "Home,{each("TEAM", " Team ")},,, ,,,,")
  opened = read_board(lines.join("\n"))
  expect opened == Opened { year: Example.three.year(), unmarked: [] }
  expect opened.year.finals == [480_000_00, 720_000_00]
}

test "a team's row is refused, by name, if any other cell is filled" {
  var cells = List.filled(7, Text(""))
  cells[each(0..7)] = each("5", "0", "team")
  text = three_lines.join("\n").replace("Motor,team,,,,,,,", "Motor,team,{cells.join(",")}")
  expect refusal_of(text) == "Motor is a team, so the rest of its row has to be empty."
}

test "a team's row is refused, by name, if it has no column or isn't its only row" {
  (name, reason) = each(
    ("Pets", "Pets has no column."),
    ("Home", "The name Home is used twice."),
    ("Buildings", "The name Buildings is used twice."),
  )

  expect refusal_of("{three_lines.join("\n")}\n{name},team,,,,,,,") == reason
}

test "a column with no row is named, even if it's one more than the board holds" {
  lines = write_board(Board(busy_company(8, 12), Order.side_by_side(8))).lines()
  text = "{lines[0]},Total\n{lines[1..].join(",\n")},"
  expect refusal_of(text) == "Total has no row."
}

test "a row finds its column in spite of an invisible character" {
  opened = read_board(three_lines.join("\n").replace("\nBuildings", "\nBuildings\u{200b}"))
  expect opened.year.books.department_count() == 3 and opened.unmarked.is_empty()
  expect opened.year.finals == [480_000_00, 720_000_00]
}
