// An addition that says what isn't wanted, as "one more bag of coffee, not decaf" does.
import ./helpers { answering, asked, outcome, outcome_for }

test "ruling out a kind doesn't lose what was ordered before" {
  (texts, expected) = each(
    ("2 bags of coffee | one more bag of coffee, not decaf", "3 Ground coffee"),
    ("6 bananas | 2 more bananas (not green)", "8 Bananas"),
    ("4 avocados | and another 2 avocados, not the mushy ones", "6 Avocados"),
    ("2 lb beef | 1 more lb of beef, not frozen", "3 Ground beef"),
    ("a gallon of milk | another gallon of milk, not skim", "4 Whole milk"),
    ("6 limes | 2 more, not organic", "8 Limes"),
    ("6 limes | 2 more limes rather than organic", "8 Limes"),
    ("6 limes | 2 more limes instead of lemons", "8 Limes"),
  )
  expect outcome(texts) == expected
}

test "an 'add' that rules out a kind is asked about, as any other is" {
  texts = "2 bags of coffee | add a bag of coffee, not decaf"
  expect asked(texts)
    == "You mentioned coffee twice. Is that 1 bag in all, or on top of the 2 bags?"
  expect outcome_for(answering(texts, "On top")) == "3 Ground coffee"
}

test "an addition that rules out a kind can be corrected, and can correct another" {
  later = each(
    "one more bag of coffee, not decaf | actually 2 more",
    "one more bag of coffee | sorry, 2 more bags of coffee, not decaf",
  )
  expect outcome("2 bags of coffee | {later}") == "4 Ground coffee"
}

test "a 'not' still makes a swap, quotes an old amount, or goes with a correction" {
  (texts, expected) = each(
    ("6 limes, 3 lemons | 2 more limes instead of the lemons", "8 Limes"),
    ("6 limes | 3 more | I meant 2 more, not 3", "8 Limes"),
    ("2 bags of coffee | actually 3 bags of coffee, not decaf", "3 Ground coffee"),
    ("2 bags of coffee, not decaf", "2 Ground coffee"),
  )
  expect outcome(texts) == expected
}
