import json
import test_tabs { css, wait }
import ../rules/fixtures { amount_rule, chain_company, two_quarters }
import ../rules/saved { Saved }
import ../steps {
  enter, finals, open_board, open_quarters, open_small, open_three, rows, show, store_board,
  stored_board,
}

with test_tabs

test "a new cost or usage reaches the teams, and can be undone" {
  tab = open_small()
  tab.click("Costs and usage")
  expect tab.value("Usage of Technology by Home") == "8"
  enter(tab, "Cost of Building", "1200")
  expect tab.value("Cost of Building") == "1,200.00"
  expect finals(tab) == ["$676.44", "$639.56"]
  tab.type("Usage of Technology by Home", "1")
  tab.press("tab")
  expect finals(tab) == ["$538.00", "$778.00"]
  tab.click("Undo")
  expect tab.value("Usage of Technology by Home") == "8"
}

test "an entry that isn't an amount is put back, with the reason" {
  tab = open_small()
  tab.click("Costs and usage")
  enter(tab, "Cost of Building", "-5")
  expect tab.has_text(css(".toast"), "Not changed. A cost has to be a number from 0")
  expect tab.value("Cost of Building") == "600.00"
}

test "a usage that's refused is put back, and its notice lasts between seven and ten seconds" {
  tab = open_three()
  tab.click("Costs and usage")
  enter(tab, "Usage of Technology by Motor", "x")
  notice = "Not changed. Usage {amount_rule}"
  expect tab.is_visible(notice) and tab.value("Usage of Technology by Motor") == "50"
  wait(7s)
  expect tab.is_visible(notice)
  wait(3s)
  expect not tab.is_visible(notice)
}

test "a department's last user can't be cleared" {
  tab = open_board(chain_company(), [0, 1, 2])
  tab.click("Costs and usage")
  enter(tab, "Usage of Security by Building", "")
  expect tab.has_text(css(".toast"), "Security would be left with $50.00")
  expect tab.value("Usage of Security by Building") == "1"
}

test "the browser asks before a reload loses a cost that's typed but not entered" {
  tab = open_small()
  tab.click("Costs and usage")
  tab.type("Cost of Building", "1200")
  tab.reload()
  expect tab.browser_messages() == ["Leave site?"]
}

test "figures are entered for the period that's showing, and never under All periods" {
  tab = open_quarters()
  tab.click("Costs and usage")
  expect tab.count(css(".panel :is(input, button)")) == 0
  expect rows(tab, ".report") == [
    "Q1 | $600,000.00 | $240,000.00 | $360,000.00",
    "Q2 | $900,000.00 | $300,000.00 | $300,000.00",
    "Total | $1,500,000.00 | $540,000.00 | $660,000.00",
  ]

  tab.type("Figures for", "Q2")
  expect tab.value("Cost of Technology") == "900,000.00"
  enter(tab, "Cost of Technology", "0")
  enter(tab, "Usage of Buildings by Home", "0")
  expect finals(tab) == ["$600,000.00", "$0.00"]
  show(tab, "Q1")
  expect tab.value("Cost of Technology") == "600,000.00"
  expect finals(tab) == ["$480,000.00", "$720,000.00"]
}

test "a figure that's still in its cell when another period is chosen goes to its own" {
  tab = open_quarters()
  tab.click("Costs and usage")
  show(tab, "Q2")
  tab.type("Cost of Technology", "0")
  show(tab, "Q1")
  expect tab.value("Cost of Technology") == "600,000.00"
  show(tab, "Q2")
  expect finals(tab) == ["$400,000.00", "$200,000.00"]
}

test "a half-typed figure doesn't go to another period when another tab removes its own" {
  tab = open_quarters()
  tab.click("Costs and usage")
  show(tab, "Q1")
  tab.type("Cost of Technology", "5")
  theirs = json.encode(Saved(two_quarters().only(1)))
  store_board(tab, theirs)
  tab.click("Trace")
  expect stored_board(tab) == theirs
}
