import ../rules/money { dollars }

test "a price is dollars and cents" {
  (text, cents) = each(
    ("2.99", 299),
    (" $2.99 ", 299),
    ("0", 0),
    ("0.00", 0),
    (".5", 50),
    ("5", 500),
    ("1.990", 199),
    ("$1,041.05", 104105),
  )
  expect read_price(text)?.units == cents
}

test "negative prices, words and fractions of a cent are refused" {
  text = each(
    "-1",
    "$-1",
    "-$1",
    "-0",
    "(1.00)",
    "cheap",
    "1e2",
    "2.99/lb",
    "1.999",
    "0.001",
    "1,999",
    "2,99",
    "1,0.50",
    "1.2.3",
    ".",
    "$",
    "99999999999999999999",
  )
  expect read_price(text) is none
}

test "a price reads back as it's shown, and as it's exported" (price: Dollars) {
  expect read_price(dollars(price.units)) == price and read_price("{price}") == price
}

test "a percentage has up to three decimals, and may have its sign" {
  expect read_percent("8.875")?.units == 8875 and read_percent("10 %")?.units == 10_000
  expect read_percent(each("-1", "8.8755", "$5", "ten", "%")) is none
}

test "a weight is above zero, and has up to three decimals" {
  expect read_weight("0.001")?.units == 1 and read_weight("2.5")?.units == 2500
  expect read_weight(each("0", "0.000", "-1", "1.2345", "1,250", "2 kg")) is none
}
