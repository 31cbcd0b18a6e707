// Corrections that name no item, but quote the amount that they replace.
import ./helpers { answering, offered, outcome, outcome_for }

test "a correction that quotes another item's amount changes nothing, and offers both" {
  said = each("I meant 10 not 6", "change it from 6 to 10", "make that 10 instead of 6")
  texts = "6 apples, 3 limes | {said}"
  expect outcome(texts) == "6 Honeycrisp apples, 3 Limes, ?"
  expect offered(texts) == ["The apples", "The limes", "It's just a note"]
  expect outcome_for(answering(texts, "The apples")) == "10 Honeycrisp apples, 3 Limes"
  expect outcome("6 apples, 3 limes | I meant 5 not 3") == "6 Honeycrisp apples, 5 Limes"
}
