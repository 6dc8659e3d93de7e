import test_tabs { BrowserTab, css, open_blank_tab, wait }
import ./rules/amounts { max_amount }
import ./rules/books { Books, Period }
import ./rules/company { max_name_length }
import ./rules/fixtures { busy_company, chain_company }
import ./steps {
  columns, finals, move, open_board, open_books, open_example, open_lines, open_quarters,
  open_small, rows, show, store_board, stored_board,
}

with test_tabs

const tab_titles: List<Text> = ["Costs and usage", "Trace", "Comparison", "Statements"]

fn open_largest() -> BrowserTab {
  var company = busy_company(8, 12)
  company.departments[1].name = "Information Technology and Data Services"
  company.teams[0] = "Commercial Property and Marine Liability"
  open_board(company, [0, 1, 2, 3, 4, 5, 6, 7])
}

test "the page opens on an example" {
  tab = open_example()
  expect tab.title() == "Shared Cost Order Board"
  expect tab.texts(css(".team h2")) == ["Motor", "Home", "Life", "Commercial"]
}

test "the example in README.md works as it's shown" {
  tab = open_example()
  open_lines(tab, [
    "Department,Column,Cost,Measure,Technology,Buildings,Motor,Home",
    "Technology,2,600,hours,0,20,50,30",
    "Buildings,1,300,rooms,10,0,10,80",
    "Motor,team,,,,,,",
    "Home,team,,,,,,",
  ])

  expect finals(tab) == ["$423.75", "$476.25"] and tab.texts(css(".misplaced")) == ["$59.46"]
  expect tab.texts(css(".suggestion .chips")) == ["Technology → Buildings"]
  expect tab.is_visible("It misplaces $17.62.")
  tab.click("Use this order")
  expect finals(tab) == ["$346.67", "$553.33"]
  expect tab.is_visible("No order comes closer than yours.")
}

test "departments can be put in order before they have costs" {
  var company = chain_company()
  for edit department in company.departments { department.cost = 0 }

  tab = open_board(company, [1, 0, 0])
  expect tab.is_visible("There are no costs to pass on yet")
  move(tab, "Security", "left", 3)
  expect columns(tab) == ["Security", "Building + Technology"]
}

test "the largest board fits a phone, and its statements fit on paper" {
  set_time_limit(120s)
  tab = open_largest()
  tab.resize(390, 800)
  for title in tab_titles {
    tab.click(title)
    expect not tab.overflows_horizontally(css("html"))
  }

  tab.resize(700, 1000)
  tab.set_printing(true)
  expect tab.bounding_boxes(css("table")).all(box => box.x + box.width <= 700.0)
}

test "a statement fits on paper when a name and a measure are each one long word" {
  var company = busy_company(4, 3)
  company.departments[1].name = "Informationstechnologiedienstleistungen"
  company.departments[1].measure = "Vollzeitbeschäftigungsäquivalente"
  tab = open_board(company, [0, 1, 2, 3])
  tab.click("Statements")
  tab.resize(700, 1000)
  tab.set_printing(true)
  expect tab.bounding_boxes(css("table")).all(box => box.x + box.width <= 700.0)
}

test "what a team with a long name pays is on one line" {
  amounts = open_largest().bounding_boxes(css(".payers li b"))
  expect amounts[0].height == amounts[1].height
}

// Each of these is an amount, and the box round it has nothing else.
const amount_selectors: List<Text> = [".final", ".passes dd", ".balance b", ".payers li b"]

test "with the widest names and figures, the page fits a phone or paper, and no amount is split" {
  set_time_limit(120s)
  words = "{"W".repeat(each(5, 14, max_name_length))} ".repeat(8).first_bytes(max_name_length - 1)
  var company = busy_company(8, 2)
  company.teams[0] = "T{words}"
  for at, edit department in company.departments {
    (department.name, department.measure) = ("{at}{words}", "M{words}")
    for user in 0..10 {
      if user != at { department.usage[user] = max_amount - 1 - user }
    }
  }

  tab = open_board(company, [0, 1, 2, 3, 4, 5, 6, 7])
  for width in [1280, 390] {
    tab.resize(width, 800)
    for selector in amount_selectors {
      expect tab.bounding_boxes(css(selector)).all(box => box.height < 30.0)
    }
  }

  for title in tab_titles {
    tab.click(title)
    expect not tab.overflows_horizontally(css("html"))
  }

  tab.resize(700, 1000)
  tab.set_printing(true)
  expect tab.bounding_boxes(css(".statement :is(table, .party)"))
    .all(box => box.x + box.width <= 700.0)
  expect not tab.overflows_horizontally(css(".statement :is(td, th, p)"))
}

test "twelve periods with the widest names and figures fit a phone, and their statements fit on paper" {
  set_time_limit(120s)
  names = List.filled_by(12, at => "{at + 10}{"W".repeat(max_name_length - 2)}")
  periods = names.map(name => Period { name, company: busy_company(8, 2) })
  tab = open_books(Books { periods }, [0, 1, 2, 3, 4, 5, 6, 7])
  show(tab, each("All periods", names[11]))
  tab.resize(1400, 1000)
  expect not tab.overflows_horizontally(css("html, .lanes, .department, .team, .board dl div"))
  tab.resize(390, 800)
  for title in tab_titles {
    tab.click(title)
    expect not tab.overflows_horizontally(css("html"))
  }

  tab.resize(700, 1000)
  tab.set_printing(true)
  expect tab.bounding_boxes(css("table")).all(box => box.x + box.width <= 700.0)
  expect not tab.overflows_horizontally(css(".statement :is(td, th, p)"))
}

test "the largest board's tables leave nobody out" {
  set_time_limit(120s)
  tab = open_largest()
  tab.click("Costs and usage")
  expect tab.count(css(".figures input")) == 8 * 20
  expect tab.is_disabled("Add a selling team") and tab.is_disabled("Add a department")
  tab.click("Comparison")
  expect rows(tab, ".report:nth-child(2)").size == 21
}

test "on a touch screen, a card is moved by tapping its handle and then its place" {
  tab = open_blank_tab()
  tab.add_touch_screen()
  tab.resize(390, 800)
  tab.visit("/")
  tab.tap("Move Technology")
  tab.tap(css("[aria-label='Column 1']"))
  expect columns(tab)[0] == "Technology + Security"
}

// Goes on to the next field by the Tab key, so that no field has to be named.
fn focus_next_field(tab: BrowserTab) {
  tab.press("tab")
  while tab.count(css("input:focus")) == 0 { tab.press("tab") }
}

test "in any field, the browser asks before a reload just while there's typing to lose" {
  set_time_limit(120s)
  tab = open_small()
  form = each("", "Add a selling team", "Add a department", "Edit Building", "Edit Motor")
  ending = each("", "enter", "escape")
  var asked = 0, field = 0
  loop {
    tab.click("Costs and usage")
    if form.is_empty() { focus_next_field(tab) } else { tab.click(form) }
    if field == tab.count(css(if form.is_empty() { ".panel input" } else { "dialog input" })) {
      break
    }

    for _ in 0..field { focus_next_field(tab) }

    board = stored_board(tab)
    tab.type(css("input:focus"), "7{field}")
    if not ending.is_empty() { tab.press(ending) }
    is_entered = stored_board(tab) != board
    is_dismissed = not form.is_empty() and tab.count(css("dialog")) == 0
    if not is_entered and not is_dismissed { asked += 1 }

    tab.reload()
    expect tab.browser_messages().size == asked
    store_board(tab, board)
    field += 1
  }

  // Nothing has been typed this time.
  tab.reload()
  expect field >= 3 and tab.browser_messages().size == asked
}

test "a reload keeps one's place on the page" {
  set_time_limit(120s)
  tab = open_largest()
  tab.resize(1280, 800)
  tab.scroll_by(css("html"), 0.0, 600.0)
  wait(1s)
  top = tab.bounding_box(css("h1")).y
  tab.reload()
  wait(1s)
  expect top < 0.0 and tab.bounding_box(css("h1")).y == top
}

test "a reload that makes the page shorter doesn't hold it at its foot" {
  tab = open_example()

  // The statements are long, and a reload goes back to Trace.
  tab.click("Statements")
  tab.click(css("#details-panel"))
  tab.reload()
  tab.click("Save CSV")
  expect tab.downloads().size == 1
}

test "random use never breaks a board that has several periods" {
  set_time_limit(240s)
  tab = open_quarters()
  show(tab, each("All periods", "Q2"))
  tab.click(tab_titles[each(0, 3)])
  tab.run_random_steps(60)
}

test "random use never breaks the page" {
  set_time_limit(240s)
  tab = open_example()
  tab.click(tab_titles[each(0..4)])
  tab.run_random_steps(60)
}
