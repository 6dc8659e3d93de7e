import test_tabs { BrowserTab, css, open_tab }
import ../rules/fixtures { random_year }
import ../steps {
  add_period, columns, enter, finals, move, open_books, open_quarters, remove_period, show, shown,
  stored_board,
}

with test_tabs

fn choices(tab: BrowserTab) -> List<Text> { tab.texts(css(".periods option")) }

test "a new period needs a name of its own" {
  (name, reason) = each(
    ("Q2", "The name Q2 is used twice."),
    ("All periods", "The name All periods is taken."),
    ("", "The name has to have 1 to 40 characters."),
  )

  tab = open_quarters()
  add_period(tab, name)
  expect tab.texts(css("dialog .alert")) == [reason]
  tab.click("Cancel")
  expect choices(tab) == ["All periods", "Q1", "Q2"] and tab.is_disabled("Undo")
}

test "a new period copies the last, has its own figures, and is one step to undo" {
  tab = open_quarters()
  board = stored_board(tab)
  show(tab, "Q1")
  add_period(tab, "Q3")
  expect shown(tab) == "Q3"
  show(tab, "All periods")
  expect finals(tab) == ["$2,360,000.00", "$1,840,000.00"]

  show(tab, "Q3")
  tab.click("Costs and usage")
  enter(tab, "Cost of Technology", "0")
  for (period, motor, home) in [
    ("All periods", "$1,820,000.00", "$1,480,000.00"),
    ("Q1", "$480,000.00", "$720,000.00"),
    ("Q2", "$940,000.00", "$560,000.00"),
  ] {
    show(tab, period)
    expect finals(tab) == [motor, home]
  }

  tab.click("Undo")
  show(tab, "Q3")
  tab.click("Undo")
  expect stored_board(tab) == board and tab.is_disabled("Undo")
  expect shown(tab) == "All periods"
}

test "a period goes on showing when it's renamed, and when that's undone" {
  tab = open_quarters()
  show(tab, "Q2")
  tab.click("Edit period")
  expect tab.value("Name") == "Q2"
  tab.type("Name", "Spring")
  tab.click("Save")
  expect shown(tab) == "Spring" and finals(tab) == ["$940,000.00", "$560,000.00"]
  tab.click("Undo")
  expect shown(tab) == "Q2" and tab.is_disabled("Undo")
}

test "once a period is removed, the orders that it refused are allowed, and the last one stays" {
  tab = open_quarters()
  remove_period(tab, "Q2")
  expect choices(tab) == ["Q1"] and tab.is_visible("Yours ranks 11 of 13 allowed orders")
  expect tab.count(css(".together")) == 0
  tab.click("Undo")
  expect choices(tab) == ["All periods", "Q1", "Q2"]
  tab.click("Redo")

  move(tab, "Personnel", "right", 2)
  expect columns(tab) == ["Technology", "Personnel + Buildings"]
  tab.click("Edit period")
  expect tab.is_visible("It's the only period, so it can't be removed.")
    and not tab.is_visible("Remove")
}

test "a thirteenth period isn't offered" {
  year = random_year(1, 2, 11)
  tab = open_books(year.books, year.order.columns.map(column => Int(column)))
  add_period(tab, "P12")
  expect choices(tab).size == 13 and tab.is_disabled("Add a period")
}

test "each tab shows its own period, and a form doesn't remove one that has taken another's place" {
  tab = open_quarters()
  add_period(tab, "Q3")
  show(tab, "Q2")
  tab.click("Edit period")
  other = open_tab("/")
  remove_period(other, "Q1")
  tab.click("Remove")
  expect tab.has_text(css("dialog .alert"), "changed in another tab")
  tab.click("Cancel")
  expect choices(tab) == ["All periods", "Q2", "Q3"]
  expect shown(tab) == "Q2" and shown(other) == "All periods"
}
