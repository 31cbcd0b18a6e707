// Amounts that are given on a condition, and conditions that come late or have no "if".
import ./helpers { answering, outcome, outcome_for }

test "an amount on a condition waits until the shopper applies it" {
  (said, applied) = each(
    ("make it 4 lb if it's on sale", "4 Ground beef"),
    ("get another pound if it's on sale", "3 Ground beef"),
  )
  texts = "2 lb ground beef | {said}"
  expect outcome(texts) == "2 Ground beef, ?"
  expect outcome_for(answering(texts, "Apply it")) == applied
  expect outcome_for(answering(texts, "Keep things as they are")) == "2 Ground beef"
}
