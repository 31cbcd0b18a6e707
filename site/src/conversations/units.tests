// What a number counts, when the customer doesn't quite say.
import ../rules/helpers { Few, one_of, outcome, shop }

test "a bare number doesn't take a unit that the customer can't have meant" {
  expect outcome("a 5 lb bag of potatoes, make that two") == "?"
  expect outcome("a half gallon of milk, make that two") == "?"
  expect outcome("half a dozen limes, actually 4") == "4 Limes"
  expect outcome("a dozen limes | 2 more") == "?"
}

test "after packages of a given size, a bare number counts those packages or is asked about" (
  count: Few,
  is_more: Bool,
  choices: [u8; 2],
) {
  order = one_of(
    "_ 5 lb bag of potatoes|_ 2 lb bags of onions|_ 15 oz can of beans|_ 6 pack of bagels"
      + "|_ half gallon of milk|_ x 1 lb spaghetti|_ 12 ct carton of eggs",
    choices[0],
  )
  first = one_of("a|one|2", choices[1])
  total = if is_more { count + (first.to_int() else 1) } else { count }
  said = if is_more { "{count} more" } else { "make that {count}" }
  after = outcome("{order.replace("_", first)} | {said}")
  expect after == "?" or after == outcome(order.replace("_", "{total}"))
}

test "after dozens, a bare number is asked about unless one reading is much the nearer" (
  halves: Few,
  count: Few,
) {
  before = halves * 6
  after = outcome("{halves}/2 dozen limes | make that {count}")
  if after == "?" { return }

  // Nobody corrects a count to more than twice or less than half of it without saying what of.
  bought = after.trim_suffix(" Limes").to_int() else panic("only limes are bought")
  expect bought == count or bought == count * 12
  expect before <= bought * 2 and bought <= before * 2
}

test "a plain unit still carries over" {
  expect outcome("2 lb onions | make that 3") == "2 Yellow onions"
  expect outcome("a couple pounds of beef | make that 3") == "3 Ground beef"
  expect outcome("half a pound of beef | make that 2") == "2 Ground beef"
  expect outcome("1 lb beef | another 2 lb | make that 4") == "4 Ground beef"
  expect outcome("a dozen eggs | make that two") == "2 Large eggs"
  expect outcome("a dozen limes | make that 8") == "8 Limes"
  expect outcome("a dozen limes | 6 more") == "18 Limes"
}

test "an amount is read as what it says" {
  expect outcome("one hundred fifty grams of beef") == "1 Ground beef"
  expect outcome("beef (.5 lb)") == "1 Ground beef"
  expect outcome("3# peaches") == "?"
  expect outcome("half a dozen cases of seltzer") == "6 Sparkling water"
  expect outcome("a 3 pack of paper towels") == "1 Paper towels"
}

test "a can of something isn't quietly bought fresh or frozen" {
  expect outcome("a 14 oz can of salmon") == "?"
  expect outcome("a 15 oz can of peas") == "?"
}

test "a can of a given size is bought unasked only if the product comes in cans" {
  product = each(shop.products)
  unit = if product.size.unit.dimension == :volume or product.name == "Sparkling water" {
    "fl oz"
  } else {
    "oz"
  }

  comes_in_cans = product.name is "Black beans" | "Diced tomatoes" | "Sparkling water"
  expected = if comes_in_cans { "1 {product.name}" } else { "?" }
  expect outcome("a 12 {unit} can of {product.name}") == expected
}
