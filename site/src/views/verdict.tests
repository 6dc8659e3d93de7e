import test_tabs { css }
import ../rules/fixtures { busy_company }
import ../steps { columns, enter, finals, move, open_board, open_example, open_small }

with test_tabs

test "a worse order is measured and ranked, and the closest is offered" {
  tab = open_small()
  expect tab.is_visible("No order comes closer than yours.")
  move(tab, "Building", "right", 2)
  expect tab.texts(css(".misplaced")) == ["$51.77"]
  expect tab.has_text(css(".verdict"), "That's 7.2% of all costs")
  expect tab.is_visible("Yours ranks 2 of 3 allowed orders")
  expect tab.texts(css(".suggestion .chips")) == ["Building → Technology"]
  expect tab.is_visible("It misplaces $9.90.")
}

test "the histogram has a bar for each order, and marks this one" {
  tab = open_small()

  // The three orders misplace $9.90, $51.77 and $57.73, on a scale of forty bars.
  for bar in [7, 36, 40] {
    expect tab.attribute(css(".histogram :nth-child({bar})"), "style") == "height: 100%;"
  }

  expect tab.count(css(".histogram :nth-child(7).yours")) == 1
  expect tab.texts(css(".axis span")).last() == "$57.73"
}

test "taking the suggestion gives the charges that it promised" {
  tab = open_example()
  expect tab.is_visible("Yours ranks 178 of 321 allowed orders")
  expect tab.is_visible("It misplaces $182,228.85.")
  tab.click("Use this order")
  expect columns(tab) == ["Buildings", "Security", "Technology", "Legal", "Personnel"]
  expect finals(tab) == ["$4,341,057.76", "$2,385,957.20", "$2,230,032.57", "$2,312,952.47"]
  expect tab.texts(css(".misplaced")) == ["$182,228.85"]
  expect not tab.is_visible("Use this order")
}

test "the largest board gets a closer order, which isn't called the closest" {
  tab = open_board(busy_company(8, 12), [0, 1, 2, 3, 4, 5, 6, 7])
  expect tab.is_visible("A closer order")
  tab.click("Use this order")
  expect tab.is_visible("No single move comes closer.")
  expect tab.texts(css(".balance b")) == ["$80,000,000,000.00", "$80,000,000,000.00"]
}

// These figures come from a separate model. Single moves would stop at $107,459,561.30.
test "six departments get the closest of all orders, and seven only a closer one" {
  set_time_limit(120s)
  tab = open_board(busy_company(6, 3), [0, 1, 2, 3, 4, 5])
  expect tab.is_visible("Yours ranks 3,266 of 4,683 allowed orders")
  expect tab.is_visible("The closest order")
  tab.click("Use this order")
  expect tab.texts(css(".misplaced")) == ["$36,538,445.92"]
  expect tab.is_visible("No order comes closer than yours.")
  tab.close()
  expect open_board(busy_company(7, 3), [0, 1, 2, 3, 4, 5, 6]).is_visible("A closer order")
}

test "the ranking and the suggestion follow a change of figures" {
  tab = open_small()
  tab.click("Costs and usage")
  enter(tab, "Cost of Building", "0")

  // Counted fully, Home pays (0.8 + 0.1 * 0.3) * 116 / 0.98 = $98.24. With Technology first it pays
  // $97.15, and otherwise $103.11.
  expect tab.is_visible("Yours ranks 2 of 3 allowed orders")
  expect tab.texts(css(".suggestion .chips")) == ["Technology → Building"]
  expect tab.is_visible("It misplaces $1.09.")
}
