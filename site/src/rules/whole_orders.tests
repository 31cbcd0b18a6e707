// Words that cancel the whole order, or several of its items at once.
import ./helpers { answering, outcome, outcome_for }

const three_items = "6 Honeycrisp apples, 3 Limes, 1 Large eggs"

test "a canceled order changes nothing until one answer takes it all off" {
  said = each("cancel the whole order", "never mind, cancel the whole order", "cancel my order")
  texts = "6 apples, 3 limes, a dozen eggs | {said} | 2 lemons"
  expect outcome(texts) == "{three_items}, 2 Lemons, ?"
  expect outcome_for(answering(texts, "Take them all off")) == "2 Lemons"
}

test "'those' may be any of the items that came together" {
  expect outcome("6 apples | 3 limes, 4 lemons | skip those")
    == "6 Honeycrisp apples, 3 Limes, 4 Lemons, ?"
}
