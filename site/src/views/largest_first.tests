import test_tabs { BrowserTab, css, wait }
import ../rules/books { Books, Period }
import ../rules/company { max_name_length }
import ../rules/fixtures { busy_company, half_year_lines }
import ../steps {
  columns, enter, finals, hold, move, open_books, open_example, open_lines, open_quarters,
  open_three, show, shown, start_from,
}

with test_tabs

fn open_figures() -> BrowserTab {
  tab = open_three()
  tab.click("Costs and usage")
  tab
}

test "the largest own cost goes first, as one step that's undone, redone and saved" {
  tab = open_figures()
  tab.click("Largest first")
  expect columns(tab) == ["Technology", "Buildings", "Personnel"]
  expect finals(tab) == ["$472,800.00", "$727,200.00"]
  expect tab.texts(css(".misplaced")) == ["$158,973.05"]
  expect tab.is_visible("Yours ranks 13 of 13 allowed orders")
  expect tab.texts(css(".passes dd")) == ["$600,000.00", "$420,000.00", "$444,000.00"]
  expect tab.is_disabled("Largest first")

  tab.click("Undo")
  expect columns(tab) == ["Technology", "Personnel", "Buildings"]
  expect finals(tab)[0] == "$480,000.00" and tab.is_enabled("Largest first")
  tab.click("Redo")
  tab.reload()
  expect columns(tab) == ["Technology", "Buildings", "Personnel"]
  expect tab.is_disabled("Largest first")
}

test "a new cost moves no card, a tie goes to the one listed first, and a cent breaks it" {
  tab = open_figures()
  tab.click("Largest first")
  enter(tab, "Cost of Personnel", "360,000")
  expect columns(tab) == ["Technology", "Buildings", "Personnel"]
  tab.click("Largest first")
  expect columns(tab) == ["Technology", "Personnel", "Buildings"]
  expect finals(tab) == ["$505,000.00", "$815,000.00"]

  enter(tab, "Cost of Buildings", "360,000.01")
  tab.click("Largest first")
  expect columns(tab) == ["Technology", "Buildings", "Personnel"]
  expect finals(tab) == ["$496,800.00", "$823,200.01"]

  move(tab, "Personnel", "left", 2)
  expect columns(tab) == ["Technology", "Personnel + Buildings"]
  expect tab.is_enabled("Largest first")
}

test "a cost that's still in its cell counts" {
  tab = open_figures()
  tab.type("Cost of Personnel", "700,000")
  tab.click("Largest first")
  expect columns(tab) == ["Personnel", "Technology", "Buildings"]
}

test "the costs of all periods count, whichever is showing, and only the order changes" {
  tab = open_example()
  open_lines(tab, half_year_lines)
  tab.click("Save CSV")
  period = each("H1", "H2", "All periods")
  show(tab, period)
  tab.click("Largest first")
  expect columns(tab) == ["Buildings", "Technology", "Personnel"]
  expect shown(tab) == period and tab.is_disabled("Largest first")

  show(tab, "H1")
  expect finals(tab)[0] == "$559,200.00"
  show(tab, "H2")
  expect finals(tab)[0] == "$607,500.00"
  show(tab, "All periods")
  expect finals(tab) == ["$1,166,700.00", "$1,033,300.00"]
  expect tab.texts(css(".misplaced")) == ["$68,267.15"]
  expect tab.is_visible("Yours ranks 7 of 13 allowed orders")

  tab.click("Save CSV")
  [before, after] = tab.downloads().map(file => file.text()) else panic("two were saved")
  expect after
    == before.replace(",Technology,1,", ",Technology,2,").replace(",Personnel,1,", ",Personnel,3,")
  tab.click("Undo")
  expect columns(tab) == ["Technology + Personnel + Buildings"]
}

test "an order that would strand costs is refused, and nothing changes" {
  tab = open_example()
  tab.click("Largest first")
  expect tab.has_text(
    css(".toast"),
    "Largest first refused. Security would be left with $813,069.01 and no users to its right.",
  )
  expect columns(tab) == ["Security", "Technology", "Personnel + Legal", "Buildings"]
  expect tab.is_disabled("Undo") and tab.is_enabled("Largest first")
}

// Personnel would have its own $300,000, two fifths of Technology's $900,000, and 50/140 of the
// $480,000 that Buildings passes on.
test "it's refused for a period that isn't showing" {
  tab = open_quarters()
  show(tab, "Q1")
  tab.click("Largest first")
  expect tab.has_text(css(".toast"), "In Q2, Personnel would be left with $831,428.57 and no users")
  expect columns(tab) == ["Technology", "Personnel", "Buildings"] and shown(tab) == "Q1"
}

test "it works from the keyboard, which goes on working once the button is disabled" {
  tab = open_figures()
  tab.press_in("Add a period", "tab")
  expect tab.is_focused("Largest first")
  tab.press(each("enter", "space"))
  wait(100ms)
  expect columns(tab) == ["Technology", "Buildings", "Personnel"]
  if each(true, false) {
    tab.press("tab")
    expect tab.is_focused("Move Technology")
  } else {
    tab.press("ctrl+z")
    expect columns(tab) == ["Technology", "Personnel", "Buildings"]
  }
}

test "a card that was lifted doesn't disturb it" {
  tab = open_figures()
  hold(tab, "Technology", "right", 2)
  tab.click("Largest first")
  expect columns(tab) == ["Technology", "Buildings", "Personnel"]
  expect finals(tab) == ["$472,800.00", "$727,200.00"]
}

test "the button isn't printed, and isn't there without departments" {
  tab = open_figures()
  expect tab.is_visible("Largest first")
  tab.set_printing(true)
  expect tab.is_visible(css(".board")) and not tab.is_visible("Largest first")
  tab.set_printing(false)
  start_from(tab, "An empty board")
  expect not tab.is_visible("Largest first")
}

test "the button is on a phone's first screen, and at 1400 px it takes no height" {
  set_time_limit(120s)
  name = each("Q1", "W".repeat(max_name_length))
  tab = open_books(Books { periods: [Period { name, company: busy_company(3, 2) }] }, [0, 0, 0])
  tab.resize(390, 600)
  button = tab.bounding_box("Largest first")
  expect button.x >= 0.0 and button.x + button.width <= 390.0 and button.y + button.height <= 600.0
  tab.resize(1400, 1000)
  expect tab.bounding_box(css(".periods")).height == tab.bounding_box("Add a period").height
}

test "at 1400 by 1000, the suggestion is in sight once each department has a column" {
  set_time_limit(240s)
  (count, teams) = (each(5, 6, 7, 8), each(4, 6, 12))
  periods =
    List.filled_by(2, at => Period { name: "Q{at + 1}", company: busy_company(count, teams) })
  tab = open_books(Books { periods }, List.filled_by(count, at => Int(at / 2)))
  tab.resize(1400, 1000)
  show(tab, "Q1")
  tab.click("Largest first")
  wait(100ms)
  expect columns(tab).size == count and tab.is_visible("Use this order")
  expect tab.bounding_boxes(css(".suggestion :is(.chips, button)"))
    .all(box => box.y + box.height <= 1000.0)
}
