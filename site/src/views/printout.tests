import test_tabs { BrowserTab, css }
import ../steps { move, open_quarters, open_small, rows, show }

with test_tabs

fn open_statement(label: Str) -> BrowserTab {
  tab = open_small()
  tab.click("Statements")
  tab.type("Show", label)
  tab
}

test "a team's statement explains its charge, and where that began" {
  tab = open_statement("Selling team: Home")
  expect tab.texts(css(".words")) == [
    "Home is charged $389.78. With mutual service counted fully it would be charged $379.88, "
      + "so in this order it loses $9.90.",
    "The largest difference is in the charge from Technology. In this order it shares $236.00 "
      + "among the users to its right, and this team takes 88.9%. Counted fully, it shares "
      + "$240.82 among users on both sides, and this team takes 80%.",
  ]
  expect rows(tab, ".report:nth-of-type(1)") == [
    "Building | 3 of 10 units | $180.00 | $187.23 | −$7.23",
    "Technology | 8 of 9 units | $209.78 | $192.65 | +$17.13",
    "Total |  | $389.78 | $379.88 | +$9.90",
  ]
  expect rows(tab, ".report:nth-of-type(2)") == [
    "Building | $180.00 | $106.67 | $286.67",
    "Technology | $103.11 | $0.00 | $103.11",
    "Total | $283.11 | $106.67 | $389.78",
  ]
}

test "a department's statement says whom it can't charge, and stays chosen after a move" {
  tab = open_statement("Support department: Technology")
  expect tab.texts(css(".words")) == [
    "Technology is in column 2 of 2. It costs $116.00 and is charged $120.00, so it passes on $236.00.",
    "It can't charge Building, since it charges only to its right. So 10% of its work goes uncharged.",
  ]
  expect rows(tab, ".report:nth-of-type(1)")
    == ["Own cost | $116.00", "From Building | $120.00", "Total | $236.00"]
  expect rows(tab, ".report:nth-of-type(2)")
    == ["Home | 8 | 88.9% | $209.78", "Motor | 1 | 11.1% | $26.22", "Total | 9 | 100% | $236.00"]
  move(tab, "Technology", "left", 3)
  expect tab.texts(css(".statement h2")) == ["Technology"]
  expect tab.is_visible("None of its work goes uncharged.")
}

test "a printout has the statements and nothing else" {
  tab = open_statement("All 5 statements")
  tab.click("Print")
  expect tab.is_visible(css(".board"))
  tab.set_printing(true)
  expect tab.texts(css(".statement h2"))
    == ["Support costs", "Home", "Motor", "Building", "Technology"]
  expect tab.texts(css(".statement header b"))
    == ["$716.00", "$389.78", "$326.22", "$600.00", "$236.00"]
  expect tab.has_text(css(".statement:first-child"), "puts $9.90 on the wrong teams")
  expect not tab.is_visible(css(".board")) and not tab.is_visible("Print")
}

test "each statement names the periods that it covers" {
  tab = open_quarters()
  tab.click("Statements")
  tab.set_printing(true)
  expect tab.texts(css(".coverage")) == List.filled(6, Text("Periods: Q1, Q2"))
  expect tab.has_text(css(".statement:first-child"), "puts $62,186.27 on the wrong teams")
  tab.set_printing(false)
  show(tab, "Q2")
  expect tab.texts(css(".coverage")) == List.filled(6, Text("Period: Q2"))
  expect tab.has_text(css(".statement:first-child"), "puts $89,586.78 on the wrong teams")
  expect rows(tab, ".statement:nth-child(2) .report:nth-of-type(1)")[0]
    .starts_with("Technology | 20 of 100 tickets | $180,000.00")
}

test "under All periods, a statement lists every period, with totals" {
  tab = open_quarters()
  tab.click("Statements")
  tab.type("Show", "Selling team: Motor")
  expect rows(tab, ".report") == [
    "Q1 | $480,000.00 | $631,773.05 | gains $151,773.05",
    "Q2 | $940,000.00 | $850,413.22 | loses $89,586.78",
    "Total | $1,420,000.00 | $1,482,186.27 | gains $62,186.27",
  ]

  tab.type("Show", "Support department: Buildings")
  expect tab.texts(css(".words")) == [
    "Buildings is in column 3 of 3. It costs $660,000.00 and is charged $960,000.00, so it passes "
      + "on $1,620,000.00.",
  ]
  expect rows(tab, ".report") == [
    "Q1 | $360,000.00 | $120,000.00 | $480,000.00",
    "Q2 | $300,000.00 | $840,000.00 | $1,140,000.00",
    "Total | $660,000.00 | $960,000.00 | $1,620,000.00",
  ]
}
