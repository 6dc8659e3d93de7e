import test_tabs { css }
import ./steps {
  add_period, columns, enter, finals, hold, open_example, open_quarters, open_small, show, shown,
  start_from,
}

with test_tabs

test "each period has its own charges, and All periods has their sums" {
  tab = open_quarters()
  expect shown(tab) == "All periods"
  for (period, motor, home, misplaced) in [
    ("Q1", "$480,000.00", "$720,000.00", "$151,773.05"),
    ("Q2", "$940,000.00", "$560,000.00", "$89,586.78"),
    ("All periods", "$1,420,000.00", "$1,280,000.00", "$62,186.27"),
  ] {
    show(tab, period)
    expect finals(tab) == [motor, home] and tab.texts(css(".misplaced")) == [misplaced]
  }

  expect tab.texts(css(".team .effect")) == ["gains $62,186.27", "loses $62,186.27"]
  expect tab.texts(css(".balance b")) == ["$2,700,000.00", "$2,700,000.00"]
  expect tab.is_disabled("Undo")
}

test "the cards have sums under All periods, and a share of the work only for one period" {
  tab = open_quarters()
  expect tab.texts(css(".department.tone-1 dd")) == ["540,000.00", "480,000.00", "$1,020,000.00"]
  expect tab.count(css(".uncharged")) == 0
  show(tab, "Q2")
  expect tab.texts(css(".department.tone-1 dd")) == ["300,000.00", "360,000.00", "$660,000.00"]
  expect tab.texts(css(".uncharged"))[1] == "Can't charge for 83.3% of its work"
  expect tab.is_visible("On the wrong teams in Q2")
  expect tab.has_text(css(".verdict"), "That's 6% of all costs")
}

test "the rank and the suggestion judge all periods, whichever is showing" {
  tab = open_quarters()
  show(tab, each("All periods", "Q1", "Q2"))
  expect tab.is_visible("Yours ranks 7 of 7 allowed orders") and tab.is_visible("The closest order")
  expect tab.count(css(".histogram :nth-child(40).yours")) == 1
  expect tab.texts(css(".suggestion .chips")) == ["Buildings → Personnel → Technology"]
  expect tab.is_visible("It misplaces $9,242.31 over all periods.")
  expect tab.texts(css(".together")) == [
    "The rank, the suggestion and any search judge all periods together, by each team's total. "
      + "On those totals, yours misplaces $62,186.27.",
  ]

  tab.click("Use this order")
  show(tab, "Q1")
  expect finals(tab)[0] == "$711,428.58"
  show(tab, "Q2")
  expect finals(tab)[0] == "$780,000.00"
  show(tab, "All periods")
  expect finals(tab) == ["$1,491,428.58", "$1,208,571.42"]
}

test "a move that strands a period that isn't showing is striped, and then refused" {
  tab = open_quarters()
  show(tab, "Q1")
  reason = "In Q2, Personnel would be left with $660,000.00 and no users to its right."
  hold(tab, "Personnel", "right", 2)
  expect tab.texts(css(".barred.rank .lane-title")) == ["Column 3 of 3"]
  expect tab.is_visible("Not here. {reason}")
  tab.press("space")
  expect tab.has_text(css(".toast"), "Move refused. {reason}")
  expect columns(tab) == ["Technology", "Personnel", "Buildings"]
}

// With Technology beside Personnel, Motor pays 375,000 + 40,000 + 118,750 in Q1.
test "a held card previews the period that's showing, and a move and its Undo keep that" {
  tab = open_quarters()
  show(tab, "Q1")
  hold(tab, "Technology", "right", 2)
  expect finals(tab) == ["$533,750.00", "$666,250.00"]
  expect tab.is_visible("Dropped here, it leaves $98,023.05 on the wrong teams.")
  tab.press("space")
  tab.click("Undo")
  expect shown(tab) == "Q1"
  tab.reload()
  expect shown(tab) == "All periods"
}

test "a period that has no costs can be shown, and the suggestion still judges the rest" {
  tab = open_small()
  add_period(tab, "Idle")
  tab.click("Costs and usage")
  for name in ["Building", "Technology"] { enter(tab, "Cost of {name}", "0") }

  for title in ["Trace", "Comparison", "Statements"] { tab.click(title) }

  expect finals(tab) == ["$0.00", "$0.00"] and tab.texts(css(".misplaced")) == ["$0.00"]
  expect tab.has_text(css(".together"), "yours misplaces $9.90.")
}

test "an empty board can have periods before it has anyone" {
  tab = open_example()
  start_from(tab, "An empty board")
  add_period(tab, "Q2")
  expect tab.is_visible("Add a department")
  tab.reload()
  expect shown(tab) == "All periods" and not tab.is_visible("Add a department")
  expect tab.has_text(css(".panel"), "Choose a period to enter its costs and usage")
}
