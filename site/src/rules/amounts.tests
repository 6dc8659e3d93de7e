test "amounts are read as people write them" {
  expect read_amount("1250") == 125_000
  expect read_amount(" $1,250.5 ") == 125_050
  expect read_amount(".07") == 7
  expect read_amount("") == 0
  expect read_amount("10,000,000,000") == max_amount
}

test "anything doubtful is refused" {
  text = each("12,50", "0,500", "1,2345", ",500", "1.2,5", "1.005", "-1", "ten", "$")
  expect read_amount(text) is none
  expect read_amount("10,000,000,000.01") is none
}

test "a slip onto the E key, or a spreadsheet's rounded 1.23E+09, isn't taken for an amount" {
  expect read_amount(each("1e5", "1.23E+09", "1,e10")) is none
}

test "what is written reads back" (amount: Amount) {
  expect read_amount(dollars(amount)) == amount
  expect read_amount(quantity(amount)) == amount
}

test "amounts are written for people" {
  expect [quantity(0), quantity(1000), quantity(125_050)] == ["0", "10", "1,250.5"]
  expect [signed_dollars(-5), signed_dollars(0)] == ["−$0.05", "$0.00"]
  expect signed_dollars(123_456) == "+$1,234.56"
  expect [percent(0, 0), percent(2, 3), percent(1, 4)] == ["0%", "66.7%", "25%"]
  expect percent(1, 5000) == "under 0.1%" and percent(4999, 5000) == "over 99.9%"
}
