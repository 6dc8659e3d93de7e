import test_tabs { BrowserTab, css }
import ../rules/fixtures { amount_rule, busy_company, half_year_lines, quarter_lines, three_lines }
import ../rules/saved { read_saved }
import ../steps {
  choose_file, columns, finals, move, open_board, open_example, open_lines, open_quarters,
  open_small, replace_own_board, show, shown, start_from, stored_board,
}

with test_tabs

test "a saved file can be changed and opened again" {
  tab = open_small()
  tab.click("Save CSV")
  file = tab.downloads()[0]
  expect file.name == "shared-costs.csv"
  tab.add_file("changed.csv", "text/csv", file.text().replace("600.00", "1200").bytes)
  choose_file(tab, "changed.csv")
  tab.click("Replace")
  expect finals(tab) == ["$676.44", "$639.56"]
  tab.click("Undo")
  expect finals(tab) == ["$389.78", "$326.22"]
}

test "a file that isn't a board changes nothing" {
  tab = open_small()
  tab.add_file("notes.csv", "text/csv", "milk,eggs".bytes)
  choose_file(tab, "notes.csv")
  expect tab.has_text(css(".toast"), "notes.csv wasn't opened. Its headings have to begin")
  expect columns(tab) == ["Building", "Technology"]
}

test "the largest board's file opens again" {
  set_time_limit(120s)
  tab = open_board(busy_company(8, 12), [7, 6, 5, 4, 3, 2, 1, 0])
  (order, charged) = (columns(tab), finals(tab))
  tab.click("Save CSV")
  tab.add_file("largest.csv", "text/csv", tab.downloads()[0].body)
  replace_own_board(tab, "An empty board")
  choose_file(tab, "largest.csv")
  expect order.size == 8 and columns(tab) == order and finals(tab) == charged
}

test "a file that's too large, or isn't text, changes nothing" {
  (contents, reason) = each(
    (List.filled(200_001, u8(' ')), "It's too large to be a board."),
    (List.filled(2, u8(0xff)), "It isn't UTF-8 text."),
  )

  tab = open_small()
  tab.add_file("odd.csv", "text/csv", contents)
  choose_file(tab, "odd.csv")
  expect tab.has_text(css(".toast"), "odd.csv wasn't opened. {reason}")
  expect tab.is_disabled("Undo")
}

test "an example is replaced at once, unless it has been changed" {
  tab = open_example()
  tab.click("Save CSV")
  tab.add_file("five.csv", "text/csv", tab.downloads()[0].body)
  start_from(tab, "Three departments")
  expect columns(tab) == ["Technology", "Personnel", "Buildings"]

  move(tab, "Technology", "right", 2)
  if each(true, false) { choose_file(tab, "five.csv") } else { start_from(tab, "Five departments") }

  expect tab.is_visible("Replace your board?")
  tab.click("Cancel")
  tab.reload()
  expect columns(tab) == ["Technology + Personnel", "Buildings"]
}

// The lines that Save CSV writes for "Three departments". The page is left on "Five departments".
fn save_three(tab: BrowserTab) -> List<Text> {
  start_from(tab, "Three departments")
  tab.click("Save CSV")
  lines = tab.downloads()[0].text().lines().map(line => Text(line))
  tab.click("Undo")
  lines
}

fn is_untouched(tab: BrowserTab) -> Bool {
  columns(tab) == ["Security", "Technology", "Personnel + Legal", "Buildings"]
    and tab.texts(css(".team h2")) == ["Motor", "Home", "Life", "Commercial"]
    and tab.is_disabled("Undo")
}

test "a department whose row is deleted from a saved file doesn't become a selling team" {
  tab = open_example()
  open_lines(tab, save_three(tab).filter(line => not line.starts_with("Buildings")))
  expect is_untouched(tab)
  expect tab.is_visible("board.csv wasn't opened. Buildings has no row.")
}

test "a Total column that's added to a saved file doesn't become a selling team" {
  tab = open_example()
  var lines = save_three(tab)
  for at, edit line in lines {
    line.add(if at == 0 { ",Total" } else if at <= 3 { ",100" } else { "," })
  }

  open_lines(tab, lines)
  expect is_untouched(tab)
  expect tab.is_visible("board.csv wasn't opened. Total has no row.")
}

test "whichever rows a file has, a team is one that it marks, or that the analyst was asked about" {
  set_time_limit(120s)
  (marks, agrees) = each((false, false), (false, true), (true, false))
  parties: List<Text> = ["Technology", "Personnel", "Buildings", "Motor", "Home"]
  kept = each(0..8) + (if marks { each(8, 16, 24) } else { 0 })
  var lines: List<Text> = [three_lines[0]], rowless = List<Text>()
  for at, name in parties {
    if (kept >> at) % 2 == 1 { lines.push(three_lines[at + 1]) } else { rowless.push(name) }
  }

  tab = open_example()
  open_lines(tab, lines)
  if marks and rowless.is_empty() {
    expect tab.texts(css(".team h2")) == ["Motor", "Home"]
    return
  }

  expect is_untouched(tab)
  if marks {
    expect tab.is_visible("board.csv wasn't opened. {rowless[0]} has no row.")
    return
  }

  expect parties.filter(name => tab.has_text(css("dialog"), name)) == rowless
  tab.click(if agrees { "Yes" } else { "Cancel" })
  if not agrees {
    expect is_untouched(tab)
    return
  }

  // Without a department there are no cards, so the teams are read from what's saved.
  saved = read_saved(stored_board(tab) else "") else panic("the board was saved")
  expect saved.books.roster().teams.map(team => Text(team)) == rowless
}

test "a saved file opens with no question about its teams" {
  tab = open_example()
  lines = save_three(tab)
  expect lines[4..] == ["Motor,team,,,,,,,", "Home,team,,,,,,,"]
  open_lines(tab, lines)
  expect finals(tab) == ["$480,000.00", "$720,000.00"]
}

test "a file that marks no team is asked about first, and then so is replacing one's own board" {
  tab = open_example()
  open_lines(tab, three_lines[..3])
  expect tab.is_visible("Are Buildings, Motor and Home the selling teams?")
  tab.click("Yes")
  charged: List<Text> = ["$120,000.00", "$360,000.00", "$360,000.00"]
  expect finals(tab) == charged

  open_lines(tab, ["Department,Column,Cost,Measure,Pets"])
  expect tab.is_visible("Is Pets the only selling team?")
  tab.click("Yes")
  expect tab.is_visible("Replace your board?")
  tab.click("Cancel")
  expect finals(tab) == charged
}

test "the question about a file's teams shows the whole of the longest name on a phone" {
  tab = open_example()
  tab.resize(390, 800)
  open_lines(tab, ["Department,Column,Cost,Measure,{"W".repeat(40)}"])
  expect tab.is_visible("Yes") and not tab.overflows_horizontally(css("dialog, dialog h2"))
}

test "a file of periods opens on All periods, and is saved whole whichever is showing" {
  tab = open_example()
  open_lines(tab, quarter_lines)
  expect shown(tab) == "All periods" and finals(tab) == ["$1,420,000.00", "$1,280,000.00"]
  board = stored_board(tab)

  show(tab, "Q2")
  tab.click("Save CSV")
  tab.add_file("quarters.csv", "text/csv", tab.downloads()[0].body)
  replace_own_board(tab, "Three departments")
  expect shown(tab) == "Period 1"
  choose_file(tab, "quarters.csv")
  expect shown(tab) == "All periods" and stored_board(tab) == board
}

test "a file whose periods don't agree changes nothing" {
  tab = open_quarters()
  show(tab, "Q1")
  open_lines(tab, quarter_lines.filter(line => not line.starts_with("Q2,Buildings")))
  expect tab.is_visible("board.csv wasn't opened. Buildings has no row in Q2.")
  open_lines(tab, quarter_lines.map(line => line.replace("Q2,Technology,1", "Q2,Technology,3")))
  expect tab.is_visible(
    "board.csv wasn't opened. The column of Technology in Q2 has to be the same as in Q1."
  )
  expect shown(tab) == "Q1"
    and finals(tab) == ["$480,000.00", "$720,000.00"]
    and tab.is_disabled("Undo")
}

test "Five departments misplaces and saves what it did before there were periods" {
  tab = open_example()
  expect tab.texts(css(".misplaced")) == ["$619,954.56"]
  tab.click("Save CSV")
  expect tab.downloads()[0].body
    == [
      "\u{feff}Department,Column,Cost,Measure,Technology,Personnel,Buildings,Legal,Security,Motor,Home,Life,Commercial",
      "Technology,2,4820000.00,tickets,0.00,700.00,350.00,1900.00,200.00,6200.00,2300.00,900.00,1200.00",
      "Personnel,3,1965000.00,employees,142.00,0.00,24.00,31.00,12.00,120.00,74.00,150.00,46.00",
      "Buildings,4,2740000.00,sq ft,21000.00,6200.00,0.00,3100.00,900.00,7500.00,14800.00,9400.00,4100.00",
      "Legal,3,1130000.00,hours,450.00,1100.00,300.00,0.00,0.00,600.00,450.00,1050.00,4200.00",
      "Security,1,615000.00,patrols,2600.00,0.00,6100.00,0.00,0.00,0.00,0.00,0.00,0.00",
      "Motor,team,,,,,,,,,,,",
      "Home,team,,,,,,,,,,,",
      "Life,team,,,,,,,,,,,",
      "Commercial,team,,,,,,,,,,,",
      "",
    ].join("\r\n").bytes
}

test "Save charges has the periods that are showing" {
  tab = open_quarters()
  tab.click("Save charges")
  show(tab, "Q2")
  tab.click("Save charges")
  [all, second] = tab.downloads().map(file => file.text()) else panic("there are two")
  expect all.lines().size == 17 and all.starts_with("Period,From,To,Amount\r\nQ1,Technology,")
  expect second.lines().size == 8 and second.lines()[5] == "Q2,Personnel,Buildings,660000.00"
}

// A file of two departments, of which Technology has this row.
fn two_lines(technology: Str) -> List<Text> {
  [
    "Department,Column,Cost,Measure,Technology,Buildings,Motor,Home",
    technology,
    "Buildings,2,300,rooms,10,0,10,80",
    "Motor,team,,,,,,",
    "Home,team,,,,,,",
  ]
}

test "a file with a blank cost is refused unasked, and leaves the board and Undo as they were" {
  tab = open_small()
  move(tab, "Building", "right", 3)
  board = stored_board(tab)
  open_lines(tab, two_lines("Technology,1,{each("", "  ")},hours,0,20,50,30"))
  expect not tab.is_visible("Replace your board?")
  expect tab.is_visible("board.csv wasn't opened. The cost of Technology is missing.")
  expect stored_board(tab) == board and columns(tab) == ["Technology", "Building"]
  tab.click("Undo")
  expect columns(tab) == ["Building", "Technology"] and tab.is_disabled("Undo")
}

test "a file opens with a cost of 0, or with blank usage" {
  tab = open_example()
  if each(true, false) {
    open_lines(tab, two_lines("Technology,1,0,hours,0,20,50,30"))
    expect finals(tab) == ["$33.33", "$266.67"]
  } else {
    open_lines(tab, two_lines("Technology,1,600,hours,,20,50,"))
    expect finals(tab) == ["$480.95", "$419.05"]
  }
}

test "a blank cost in one period is refused by department and period, until it's filled in" {
  tab = open_example()
  open_lines(tab, half_year_lines.map(line => line.replace("Personnel,1,300000,", "Personnel,1,,")))
  expect is_untouched(tab)
  expect tab.is_visible("board.csv wasn't opened. The cost of Personnel in H2 is missing.")
  open_lines(tab, half_year_lines)
  expect tab.texts(css(".balance b")) == ["$2,200,000.00", "$2,200,000.00"]
}

test "saved files have right-to-left names as they were written, with nothing added" {
  (a, b, motor, home) =
    each(("מחשוב", "בניינים", "רכב", "בית"), ("تقنية", "مباني", "سيارات", "منازل"))
  lines: List<Text> = [
    "Department,Column,Cost,Measure,{a},{b},{motor},{home}",
    "{a},1,600.00,h,0.00,20.00,50.00,30.00",
    "{b},2,300.00,h,10.00,0.00,10.00,80.00",
    "{motor},team,,,,,,",
    "{home},team,,,,,,",
  ]

  tab = open_example()
  open_lines(tab, lines)
  tab.click("Save CSV")
  tab.click("Save charges")
  expect tab.downloads()[0].body == "\u{feff}{lines.join("\r\n")}\r\n".bytes
  expect tab.downloads()[1].body
    == [
      "Period,From,To,Amount",
      "Period 1,{a},{b},120.00",
      "Period 1,{a},{motor},300.00",
      "Period 1,{a},{home},180.00",
      "Period 1,{b},{motor},46.67",
      "Period 1,{b},{home},373.33",
      "",
    ].join("\r\n").bytes
}

test "a file with several faults is refused for one at a time, as each is mended" {
  tab = open_example()
  open_lines(tab, two_lines("Technology,first,,,5,20,half,30")[..4])
  expect tab.is_visible("board.csv wasn't opened. Home has no row.")

  for (technology, reason) in [
    ("first,,,5,20,half,30", "The column of Technology has to be a whole number."),
    ("1,,,5,20,half,30", "The measure of Technology has to have 1 to 40 characters."),
    ("1,,hours,5,20,half,30", "Usage of Technology {amount_rule}"),
    ("1,,hours,5,20,50,30", "Usage of Technology by itself has to be 0."),
    ("1,,hours,0,20,50,30", "The cost of Technology is missing."),
    ("1,$,hours,0,20,50,30", "The cost of Technology {amount_rule}"),
  ] {
    open_lines(tab, two_lines("Technology,{technology}"))
    expect tab.is_visible("board.csv wasn't opened. {reason}")
  }

  expect is_untouched(tab)
}

test "a file's columns may be any whole numbers, and its costs may be written as money" {
  tab = open_example()
  lines = two_lines(`Technology,10,"$1,250.50",hours,0,20,50,30`)
  open_lines(tab, lines.map(line => line.replace("Buildings,2,", "Buildings,-3,")))
  expect columns(tab) == ["Buildings", "Technology"] and finals(tab) == ["$830.31", "$720.19"]
  tab.click("Save CSV")
  expect tab.downloads()[0].text().lines()[1] == "Technology,2,1250.50,hours,0.00,20.00,50.00,30.00"
}
