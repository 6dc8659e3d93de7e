import test_tabs { BrowserTab, becomes_true, css, open_tab, role, wait }
import ./rules/fixtures { busy_company, eight_lines, seven_lines }
import ./steps { columns, finals, move, open_board, open_example, open_lines, start_from }

with test_tabs

fn open_unmarked(lines: [Text]) -> BrowserTab {
  tab = open_example()
  open_lines(tab, lines)
  expect tab.is_visible("Are Motor, Home, Life and Commercial the selling teams?")
  tab.click("Yes")
  tab
}

// A step takes 10 ms of a test's time, and there are 75.
const search_time = 2s

fn search(tab: BrowserTab) {
  tab.click("Try every order")
  wait(search_time)
}

test "seven departments get the closest order, which outlasts using it and undoing that" {
  set_time_limit(120s)
  tab = open_unmarked(seven_lines)
  expect tab.texts(css(".misplaced")) == ["$119,543.71"]
  expect tab.is_visible("No single move comes closer.")

  search(tab)
  expect tab.is_visible("Yours ranks 556 of 47,293 allowed orders")
  expect tab.count(css(".histogram span")) == 40 and tab.is_visible("The closest order")
  expect tab.texts(css(".suggestion .chips"))
    == ["Buildings → Personnel + Security → Finance + Audit → Technology → Legal"]
  expect tab.is_visible("It misplaces $28,602.78.")
  expect tab.texts(css(".misplaced")) == ["$119,543.71"]

  tab.click("Use this order")
  expect finals(tab) == ["$2,770,006.74", "$2,156,372.68", "$2,929,052.54", "$2,644,568.04"]
  expect tab.is_visible("No order comes closer than yours.")
  expect tab.is_visible("Yours ranks 1 of 47,293 allowed orders")
  tab.click("Undo")
  expect tab.is_visible("Yours ranks 556 of 47,293 allowed orders")
}

test "eight departments get the closest order" {
  set_time_limit(240s)
  tab = open_unmarked(eight_lines)
  expect tab.texts(css(".misplaced")) == ["$82,400.19"]
  expect tab.is_visible("No single move comes closer.")
  search(tab)
  expect tab.is_visible("Yours ranks 2,687 of 545,835 allowed orders")
  expect tab.texts(css(".suggestion .chips"))
    == ["Technology + Audit → Legal → Personnel → Post → Buildings + Security + Finance"]
  expect tab.is_visible("It misplaces $8,993.51.")
}
