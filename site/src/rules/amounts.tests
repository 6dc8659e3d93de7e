test "amounts are read as people write them" {
  expect read_amount("1250") == 125_000
  expect read_amount(" $1,250.5 ") == 125_050
  expect read_amount(".07") == 7
  expect read_amount("") == 0
  expect read_amount("10,000,000,000") == max_amount
}

test "anything doubtful is refused" {
  text = each("12,50", "0,500", "1,2345", ",500", "1.2,5", "1.005", "-1", "ten", "$")
  expect read_amount(text) is none
  expect read_amount("10,000,000,000.01") is none
}

test "a slip onto the E key, or a spreadsheet's rounded 1.23E+09, isn't taken for an amount" {
  expect read_amount(each("1e5", "1.23E+09", "1,e10")) is none
}

// Types the keys in turn, as a till would. Any key but a digit, a comma or one point is a mistake.
fn keyed_cents(keys: Str) -> Int? {
  var cents = 0, worth: Int? = none
  for key in keys.chars {
    if key == ',' and worth is none { continue }
    if key == '.' and worth is none {
      worth = 10
      continue
    }

    digit = Int(try key.to_digit(10))
    cents = if worth is some(each_one) {
      cents + digit * each_one
    } else {
      cents * 10 + digit * 100
    }

    worth = worth.map(it => it / 10)
  }

  cents
}

test "with any key struck anywhere in it, an amount is refused or is what its digits say" (
  amount: Amount,
  place: u8,
) {
  written = if each(true, false) { quantity(amount % 100_000) } else { figure(amount) }
  at = place % (written.size + 1)
  for key in u8('!')..=u8('~') {
    typed = "{written[..at]}{Char(key)}{written[at..]}"
    read = read_amount(typed) else continue
    expect keyed_cents(typed.strip_prefix("$") else typed) == read
  }
}

test "what is written reads back" (amount: Amount) {
  expect read_amount(dollars(amount)) == amount
  expect read_amount(quantity(amount)) == amount
}

test "amounts are written for people" {
  expect [quantity(0), quantity(1000), quantity(125_050)] == ["0", "10", "1,250.5"]
  expect [signed_dollars(-5), signed_dollars(0)] == ["−$0.05", "$0.00"]
  expect signed_dollars(123_456) == "+$1,234.56"
  expect [percent(0, 0), percent(2, 3), percent(1, 4)] == ["0%", "66.7%", "25%"]
  expect percent(1, 5000) == "under 0.1%" and percent(4999, 5000) == "over 99.9%"
}
