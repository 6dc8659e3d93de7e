import test_tabs { BrowserTab, css, wait }
import ../rules/books { Books, Period }
import ../rules/fixtures { busy_company, chain_company, eight_lines, small_company }
import ../rules/spreadsheet { read_board }
import ../steps { columns, finals, hold, move, open_board, open_books, open_small, show }

with test_tabs

test "the cards show what each department passes on, and who gains and loses" {
  tab = open_small()
  expect tab.texts(css(".department dd"))
    == ["600.00", "0.00", "$600.00", "116.00", "120.00", "$236.00"]
  expect tab.texts(css(".uncharged"))
    == ["Can charge for all of its work", "Can't charge for 10% of its work"]
  expect finals(tab) == ["$389.78", "$326.22"]
  expect tab.texts(css(".team .effect")) == ["loses $9.90", "gains $9.90"]
  expect tab.texts(css(".team.loses h2")) == ["Home"]
  expect tab.attribute(css(".team.loses .seesaw span"), "style") == "width: 33%;"
  expect tab.texts(css(".scale span")) == ["$14.85"]
  expect tab.texts(css(".balance b")) == ["$716.00", "$716.00"]
}

test "dragging into a column shares it, and dragging into a gap opens one" {
  tab = open_small()
  tab.drag("Move Technology", css("[aria-label='Column 1']"))
  expect columns(tab) == ["Building + Technology"]
  expect finals(tab) == ["$328.11", "$387.89"]
  tab.drag("Move Technology", css("[aria-label='A new first column']"))
  expect columns(tab) == ["Technology", "Building"]
  expect finals(tab) == ["$322.15", "$393.85"]
}

test "a held card previews its move, and Escape puts everything back" {
  tab = open_small()
  hold(tab, "Building", "right", 3)
  expect finals(tab) == ["$322.15", "$393.85"]
  expect tab.is_visible("Dropped here, it leaves $57.73 on the wrong teams.")
  tab.press("escape")
  expect columns(tab) == ["Building", "Technology"]
  expect finals(tab) == ["$389.78", "$326.22"]
}

test "a move that strands costs is marked beforehand, and then refused" {
  tab = open_board(chain_company(), [0, 1, 2])
  reason = "Building would be left with $50.00 and no users to its right."
  hold(tab, "Technology", "left", 2)
  expect tab.is_visible("Not here. {reason}")
  expect tab.texts(css(".barred .lane-title")) == ["+", "Column 1 of 3", "+", "Column 2 of 3"]
  tab.press("space")
  expect tab.has_text(css(".toast"), "Move refused. {reason}")
  expect columns(tab) == ["Security", "Building", "Technology"]
  expect tab.count(css(".barred")) == 0
}

test "a card lands in whichever lane it's dropped in" {
  tab = open_board(busy_company(4, 1), [0, 1, 1, 2])
  (direction, lanes, landed) = each(
    ("left", 3, "2 | 1 | 3 | 4"),
    ("left", 2, "1 + 2 | 3 | 4"),
    ("left", 1, "1 | 2 | 3 | 4"),
    ("right", 0, "1 | 2 + 3 | 4"),
    ("right", 1, "1 | 3 | 2 | 4"),
    ("right", 2, "1 | 3 | 2 + 4"),
    ("right", 3, "1 | 3 | 4 | 2"),
  )

  move(tab, "Department 2", direction, lanes)
  expect columns(tab).join(" | ").replace("Department ", "") == landed
}

test "the card that's dragged is the one that moves, even if its name is part of another's" {
  var company = small_company()
  company.departments[0].name = "Technology support"
  tab = open_board(company, [0, 1])
  move(tab, "Technology", "left", 3)
  expect columns(tab) == ["Technology", "Technology support"]
}

// How many of the elements are cut off at the left of the frame, and how many at its right.
fn cut_off(tab: BrowserTab, selector: Str, frame: Str) -> (Int, Int) {
  (boxes, edge) = (tab.bounding_boxes(css(selector)), tab.bounding_box(css(frame)))
  (
    boxes.count(box => box.x < edge.x - 1.0),
    boxes.count(box => box.x + box.width > edge.x + edge.width + 1.0),
  )
}

test "at 1400 px every column and the selling teams are in sight, with their amounts whole" {
  set_time_limit(120s)
  (company, last) = each(
    (read_board(eight_lines.join("\n")).year.boards[0].company, 7),
    (busy_company(8, 12), 7),
    (busy_company(8, 12), 6),
    (busy_company(8, 12), 5),
  )

  tab = open_board(company, List.filled_by(8, at => Int(min(at, last))))

  // A scroll bar may take 17 px of the window.
  for width in [1400, 1383] {
    tab.resize(width, 900)
    expect cut_off(tab, ".department", ".lanes") == (0, 0)
    expect cut_off(tab, ".team", "html") == (0, 0)
    expect not tab.overflows_horizontally(css("html, .lanes, .department, .team, .board dl div"))
    expect tab.bounding_boxes(css(".department dd, .final, .balance b"))
      .all(box => box.height < 30.0)
  }
}

// Checks that the signs give the number of columns that are cut off on each side, and returns
// those.
fn expect_signs(tab: BrowserTab) -> (Int, Int) {
  wait(100ms)
  (earlier, later) = cut_off(tab, ".rank", ".lanes")
  var signs = List<Text>()
  if earlier > 0 {
    signs.push(earlier.with_noun("earlier column", "earlier columns"))
  }

  if later > 0 { signs.push(later.with_noun("more column", "more columns")) }
  expect tab.texts(css(".more-columns button")) == signs
  if not signs.is_empty() {
    top = tab.bounding_box(css(".lanes")).y
    expect tab.bounding_boxes(css(".more-columns button")).all(box => box.y + box.height <= top)
  }

  (earlier, later)
}

test "columns that don't fit are counted on each side, and the counts scroll to them" {
  set_time_limit(120s)
  tab = open_board(busy_company(8, 2), [0, 1, 2, 3, 4, 5, 6, 7])
  tab.resize(each(390, 800, 1280), 900)
  expect expect_signs(tab).1 > 0
  while expect_signs(tab).1 > 0 { tab.click(css(".more-columns .later")) }

  expect expect_signs(tab).0 > 0
  while expect_signs(tab).0 > 0 { tab.click(css(".more-columns :not(.later):is(button)")) }

  tab.resize(1400, 900)
  expect expect_signs(tab) == (0, 0)
    and tab.bounding_box(css(".lanes")).y == tab.bounding_box(css(".board")).y
}

test "the count of hidden columns follows a move" {
  tab = open_board(busy_company(3, 1), [0, 0, 1])
  tab.resize(420, 900)
  expect expect_signs(tab) == (0, 0)
  move(tab, "Department 1", "left", 1)
  expect expect_signs(tab) == (0, 1)
  tab.click("Undo")
  expect expect_signs(tab) == (0, 0)
}

test "with twelve teams at 1400 by 1000, the suggestion is in sight and the bars can be read" {
  set_time_limit(120s)
  ranks: List<Int> = each([0, 1, 2, 3, 4], [0, 1, 1, 1, 2, 3, 4, 4])
  periods = List.filled_by(each(1, 2), at => Period {
    name: "Q{at + 1}",
    company: busy_company(ranks.size, 12),
  })

  tab = open_books(Books { periods }, ranks)
  tab.resize(1400, 1000)
  show(tab, "Q1")
  wait(100ms)
  expect tab.is_visible("Use this order")
  expect tab.bounding_boxes(css(".suggestion :is(.chips, button), .team"))
    .all(box => box.y + box.height <= 1000.0)

  (lanes, teams) = (tab.bounding_box(css(".lanes")), tab.bounding_box(css(".teams")))
  expect teams.y == lanes.y
  expect tab.bounding_boxes(css(".department"))
    .any(box => box.y + box.height > lanes.y + lanes.height / 2.0)
  expect tab.bounding_boxes(css(".seesaw span"))
    .any(box => box.width >= 55.0 and box.height >= 12.0)
}

test "while a card is held, the bars keep their scale, so a better move looks better" {
  tab = open_board(small_company(), [1, 0])
  expect tab.attribute(css(".team:first-child .seesaw span"), "style") == "width: 50%;"
  hold(tab, "Building", "left", 3)
  expect tab.attribute(css(".team:first-child .seesaw span"), "style") == "width: 13%;"
}
