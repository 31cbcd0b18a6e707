// A count of pieces, once a swap or a substitute has changed what it's a count of.
import ./helpers { asked, entering, outcome, outcome_for, saying, substituting }

test "18 eggs aren't swapped for 18 packs of bacon" {
  texts = "18 eggs | bacon instead of eggs"
  expect outcome(texts) == "?"
  expect asked(texts).ends_with("How many 12 oz packs of bacon should I get?")
  expect outcome_for(entering(saying(texts), 2)) == "2 Bacon"
}

test "6 bagels don't become 6 loaves of their substitute" {
  customer = substituting(saying("6 bagels"), "Plain bagels", "Sourdough bread")
  expect outcome_for(customer) == "?"
  expect outcome_for(entering(customer, 1)) == "1 Sourdough bread"
}

test "a count that still means the same, or is given anew, needs no question" {
  expect outcome("6 limes | lemons instead of limes") == "6 Lemons"
  expect outcome("3 packs of beef | bacon instead of beef") == "3 Bacon"
  expect outcome("18 eggs | 2 packs of bacon instead of eggs") == "2 Bacon"
}
