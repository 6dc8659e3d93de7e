import test_tabs { css }
import ../rules/fixtures { chain_company }
import ../steps { finals, open_board, open_small }

with test_tabs

test "a new cost or usage reaches the teams, and can be undone" {
  tab = open_small()
  tab.click("Costs and usage")
  expect tab.value("Usage of Technology by Home") == "8"
  tab.type("Cost of Building", "1200")
  tab.press("enter")
  expect tab.value("Cost of Building") == "1,200.00"
  expect finals(tab) == ["$676.44", "$639.56"]
  tab.type("Usage of Technology by Home", "1")
  tab.press("tab")
  expect finals(tab) == ["$538.00", "$778.00"]
  tab.click("Undo")
  expect tab.value("Usage of Technology by Home") == "8"
}

test "an entry that isn't an amount is put back, with the reason" {
  tab = open_small()
  tab.click("Costs and usage")
  tab.type("Cost of Building", "-5")
  tab.press("enter")
  expect tab.has_text(css(".toast"), "Not changed. A cost has to be a number from 0")
  expect tab.value("Cost of Building") == "600.00"
}

test "a department's last user can't be cleared" {
  tab = open_board(chain_company(), [0, 1, 2])
  tab.click("Costs and usage")
  tab.type("Usage of Security by Building", "")
  tab.press("enter")
  expect tab.has_text(css(".toast"), "Security would be left with $50.00")
  expect tab.value("Usage of Security by Building") == "1"
}

test "the browser asks before a reload loses a cost that's typed but not entered" {
  tab = open_small()
  tab.click("Costs and usage")
  tab.type("Cost of Building", "1200")
  tab.reload()
  expect tab.browser_messages() == ["Leave site?"]
}
