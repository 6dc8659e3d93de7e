import test_tabs { css }
import ../steps { move, open_small, rows }

with test_tabs

test "both calculations are set out, with their difference" {
  tab = open_small()
  tab.click("Comparison")
  expect rows(tab, ".report:nth-child(1)") == [
    "Home | $389.78 | $379.88 | loses $9.90",
    "Motor | $326.22 | $336.12 | gains $9.90",
    "Total | $716.00 | $716.00 | ",
  ]
  expect tab.texts(css(".equations li")) == [
    "Building = $600.00 + 1/10 of Technology = $624.08",
    "Technology = $116.00 + 2/10 of Building = $240.82",
  ]
}

test "the schedule follows a move" {
  tab = open_small()
  tab.click("Comparison")
  move(tab, "Building", "right", 3)
  expect tab.texts(css(".report:nth-child(2) thead th"))[2..4]
    == ["From Technology", "From Building"]
  expect rows(tab, ".report:nth-child(2)") == [
    "Technology | $116.00 |  |  | $116.00",
    "Building | $600.00 | $11.60 |  | $611.60",
    "Home |  | $92.80 | $229.35 | $322.15",
    "Motor |  | $11.60 | $382.25 | $393.85",
    "Total | $716.00 | $116.00 | $611.60 | ",
  ]
}
