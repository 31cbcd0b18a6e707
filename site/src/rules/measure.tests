fn size(count: Int, unit: Unit) -> i128 { Measure { number: count * one, unit }.size() }

test "the units agree with their legal definitions" {
  expect size(16, :ounce) == size(1, :pound)
  expect size(1000, :gram) == size(1, :kilogram)
  expect size(1, :pound) * 100_000 == size(1, :gram) * 45_359_237
  expect size(1000, :milliliter) == size(1, :liter)
  expect size(1, :gallon) * 1_000_000_000 == size(1, :liter) * 3_785_411_784
  expect size(4, :quart) == size(1, :gallon)
  expect size(2, :pint) == size(1, :quart)
  expect size(2, :cup) == size(1, :pint)
  expect size(8, :fluid_ounce) == size(1, :cup)
  expect size(12, :piece) == size(1, :dozen)
}

test "a fraction is held exactly or not at all" {
  expect fraction(1, 3) == 2000
  expect fraction(1, 7) is none
  expect fraction(1, 0) is none
  expect fraction(0, 1) is none
  expect fraction(10_000, 1) is none
  expect fraction(Int.max_value(), 1) is none
}

test "numbers are written as a shopper would write them" {
  expect number_label(3 * one) == "3"
  expect number_label(one / 2) == "½"
  expect number_label(one * 4 / 3) == "1⅓"
  expect number_label(one * 169 / 10) == "16.9"
  expect number_label(one * 17 / 16) == "1 1/16"
  expect Measure { number: 2 * one, unit: :pint }.label() == "2 pints"
}
