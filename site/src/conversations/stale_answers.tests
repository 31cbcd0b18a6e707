// What becomes of an answer once a message is reworded or deleted, or its item is swapped away.
import ../rules/bag { bag_of }
import ../rules/helpers { answering, catalog, open_for, outcome_for, pressing, saying }

test "an answer about an item that has gone isn't used for another" {
  (said, label) = each(
    ("skip the citrus", "Take them all off"),
    ("don't cancel my order", "Take off the limes"),
    ("cancel my order", "Take them all off"),
    ("double that", "The limes"),
    ("peaches instead if possible", "The limes"),
  )
  var customer = answering("3 limes | 4 lemons | {said}", label)
  if each(true, false) { customer.remove_message(0) } else { customer.reword(0, "Hello") }
  expect outcome_for(customer) == "4 Lemons, ?"
}

test "leaving an item off doesn't take off another that its words come to be about" {
  var customer = answering("3 limes | 4 mangoes | make that 5", "Leave it off")
  customer.reword(1, "6 mangoes")
  expect outcome_for(customer) == "3 Limes"
  customer.remove_message(1)
  expect outcome_for(customer) == "5 Limes"
}

test "an old answer doesn't bring back an item that has been swapped" {
  var customer = answering("3 lemons, 2 limes | thanks | make it 4 for the lemons", "The lemons")
  expect outcome_for(customer) == "4 Lemons, 2 Limes"
  customer.reword(1, "limes instead of lemons")
  expect outcome_for(customer) == "5 Limes, ?"
}

test "once an amount has moved, no answer brings its row back, and each that's offered counts" {
  said = each(
    "make it 4 for the lemons",
    "another 2 for the lemons",
    "I meant 8 not 3",
    "double that",
    "skip the citrus",
    "cancel my order",
    "peaches instead if possible",
    "skip the lemons if they're hard",
    "make the lemons 5 if they're cheap",
  )
  swap = each("limes instead of lemons", "swap the lemons for 4 limes")
  before = saying("3 lemons, 2 limes | thanks | {said}")
  fresh = saying("3 lemons, 2 limes | {swap} | {said}")
  lemons = bag_of(before, catalog, []).order.lines[0].first_quote()

  for choice in open_for(before).flat_map(it => it.choices) {
    var customer = pressing(before, choice)
    customer.reword(1, swap)
    expect not outcome_for(customer).contains("Lemons")
    if choice.decision is :placement(placement)
        and (placement.line() == lemons or placement is :cancels_each(_)) {
      expect outcome_for(customer) == outcome_for(fresh)

      // No other item is 3 after the swap, so that correction is no longer in doubt.
      expect open_for(customer).is_empty() == (said == "I meant 8 not 3")
    }
  }

  for question in open_for(fresh) {
    for choice in question.choices { expect not open_for(pressing(fresh, choice)).has(question) }
  }
}

test "an answer still counts if the amount moves only after its words" {
  texts = "3 lemons, 2 limes | make it 4 for the lemons | limes instead of lemons"
  expect outcome_for(answering(texts, "The lemons")) == "6 Limes"

  skipped = "3 lemons | skip them if they're hard | 2 limes | limes instead of lemons"
  expect outcome_for(answering(skipped, "Keep the limes")) == "5 Limes"
}

test "an item that the customer orders again can be chosen again" {
  texts =
    "3 lemons | 2 limes | limes instead of lemons | 1 lemon, 1 peach | make it 4 for the lemons"
  expect outcome_for(answering(texts, "The lemons")) == "4 Lemons, 5 Limes, 1 Peaches"
}
