import test_tabs { css }
import ../steps { move, open_quarters, open_small, rows, show }

with test_tabs

test "both calculations are set out, with their difference" {
  tab = open_small()
  tab.click("Comparison")
  expect rows(tab, ".report:nth-child(1)") == [
    "Home | $389.78 | $379.88 | loses $9.90",
    "Motor | $326.22 | $336.12 | gains $9.90",
    "Total | $716.00 | $716.00 | ",
  ]
  expect tab.texts(css(".equations li")) == [
    "Building = $600.00 + 1/10 of Technology = $624.08",
    "Technology = $116.00 + 2/10 of Building = $240.82",
  ]
}

test "the schedule follows a move" {
  tab = open_small()
  tab.click("Comparison")
  move(tab, "Building", "right", 3)
  expect tab.texts(css(".report:nth-child(2) thead th"))[2..4]
    == ["From Technology", "From Building"]
  expect rows(tab, ".report:nth-child(2)") == [
    "Technology | $116.00 |  |  | $116.00",
    "Building | $600.00 | $11.60 |  | $611.60",
    "Home |  | $92.80 | $229.35 | $322.15",
    "Motor |  | $11.60 | $382.25 | $393.85",
    "Total | $716.00 | $116.00 | $611.60 | ",
  ]
}

test "under All periods, both calculations have the periods' sums, and no shares" {
  tab = open_quarters()
  tab.click("Comparison")
  expect rows(tab, ".report:nth-child(1)")[0]
    == "Motor | $1,420,000.00 | $1,482,186.27 | gains $62,186.27"
  expect rows(tab, ".report:nth-child(2)") == [
    "Technology | $1,500,000.00 |  |  |  | $1,500,000.00",
    "Personnel | $540,000.00 | $480,000.00 |  |  | $1,020,000.00",
    "Buildings | $660,000.00 | $240,000.00 | $720,000.00 |  | $1,620,000.00",
    "Motor |  | $480,000.00 | $60,000.00 | $880,000.00 | $1,420,000.00",
    "Home |  | $300,000.00 | $240,000.00 | $740,000.00 | $1,280,000.00",
    "Total | $2,700,000.00 | $1,500,000.00 | $1,020,000.00 | $1,620,000.00 | ",
  ]
  expect tab.texts(css(".equations li"))[0] == "Technology = $3,303,376.12 over all periods"

  show(tab, "Q2")
  expect rows(tab, ".report:nth-child(1)")[0]
    == "Motor | $940,000.00 | $850,413.22 | loses $89,586.78"
  expect tab.texts(css(".equations li"))[0]
    == "Technology = $900,000.00 + 50/60 of Personnel + 10/150 of Buildings = $2,243,801.65"
}
