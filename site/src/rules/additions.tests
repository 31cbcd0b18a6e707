// Whether a later amount is instead of the earlier one, or on top of it.
import ./helpers { answering, outcome, outcome_for }

test "an amount that's to be added doesn't quietly replace the earlier one" {
  expect outcome("6 apples | sorry, can you add 2 apples") == "2 Honeycrisp apples, ?"
  expect outcome_for(answering("6 apples | add 2", "The apples")) == "8 Honeycrisp apples"
  expect outcome_for(answering("2 lb yellow onions, 1 red onion | 3 lb onions", "On top"))
    == "3 Yellow onions, 1 Red onions"
}

test "a new amount isn't quietly added, or ignored" {
  expect outcome("6 apples | actually more like 8") == "8 Honeycrisp apples"
  expect outcome("6 apples | actually at least 8") == "8 Honeycrisp apples"
  expect outcome("6 bananas | actually 4 extra ripe bananas") == "6 Bananas, ?"
}
