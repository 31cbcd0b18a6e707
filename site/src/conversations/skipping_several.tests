// Words that take off several items, by listing them or by naming only those that are to stay.
import ../rules/helpers { Manner, among, answering, one_of, outcome, outcome_for }

test "skipping one item and not another takes off just the first" {
  expect outcome("6 apples, 3 limes | skip the apples, not the limes") == "3 Limes"
}

test "what a cancellation spares stays as it was, and the rest comes off" {
  verb = each("skip", "cancel", "drop", "take off", "don't get", "never mind")
  (items, left) = each(("the peaches", "4 Lemons, 3 Limes"), ("the peaches and lemons", "3 Limes"))
  link = each(
    ", not",
    " not",
    " but not",
    ", but not",
    ", just not",
    " but please not",
    " and not",
    ". Not",
    " instead of",
  )
  expect outcome("6 peaches, 4 lemons, 3 limes | {verb} {items}{link} the limes") == left
}

test "what's spared at the end of a list of skips isn't swapped" {
  expect outcome("6 apples, 3 lemons, 2 limes | skip the apples, lemons, not the limes")
    == "2 Limes"
}

test "however skips are listed, just they come off" (manner: Manner, choices: [u8; 4]) {
  verb = one_of("skip the|cancel the|I don't need the|skip|no", choices[0])
  (items, left) = among(
    [
      ("apples, lemons", "4 Peaches, 2 Limes"),
      ("apples, the lemons", "4 Peaches, 2 Limes"),
      ("apples and lemons", "4 Peaches, 2 Limes"),
      ("apples, lemons, peaches", "2 Limes"),
      ("apples, lemons and peaches", "2 Limes"),
      ("apples, lemons, and the peaches", "2 Limes"),
    ],
    choices[1],
  )
  spared = one_of(
    ", not the limes| not the limes| but not the limes|, but not my limes|. Not the limes|, not limes",
    choices[2],
  )
  said = manner.around("{verb} {items}{spared}")
  expect outcome("6 apples, 3 lemons, 4 peaches, 2 limes | {said}") == left
}

test "a swap may still follow a skip" {
  said = each("lemons instead of the limes", "get lemons, not the limes", "3 lemons not the limes")
  expect outcome("6 apples, 3 limes | skip the apples, {said}") == "3 Lemons"
}

test "'and the apples' after 'scratch that' takes them off too" {
  texts = "6 apples, 3 limes | scratch that and the apples"
  expect outcome(texts) == "3 Limes, ?"
  expect outcome_for(answering(texts, "Take off the limes")) == ""
}

test "an item that's joined to a cancellation is taken as if it had the verb too" (
  manner: Manner,
  choices: [u8; 2],
) {
  first = one_of("scratch that|cancel that|forget it|skip the limes|no lemons", choices[0])
  more = one_of(
    " and the apples|, and my apples| and apples| and the apples too|, the apples as well"
      + "| and also the apples| plus the apples",
    choices[1],
  )
  order = "6 apples, 4 lemons, 3 limes"
  expect outcome("{order} | {manner.around(first + more)}")
    == outcome("{order} | {first}, skip the apples")
}

test "an item that's only wanted, or fine, isn't taken off with it" {
  said = each(
    "scratch that and get the apples",
    "scratch that and the apples are fine",
    "scratch that, the apples are fine",
    "skip the limes and also get the apples",
  )
  expect outcome("6 apples, 3 limes | {said}").starts_with("6 Honeycrisp apples")
  expect outcome("6 apples, 3 limes | scratch that and milk too")
    == "6 Honeycrisp apples, 1 Whole milk, ?"
}

test "'just the apples' asks about the other items" {
  texts = "6 apples, 3 limes | just the apples"
  expect outcome(texts) == "6 Honeycrisp apples, 3 Limes, ?"
  expect outcome_for(answering(texts, "Take off the limes")) == "6 Honeycrisp apples"
}

test "words for only some items offer to take off all the others, and no more" (
  manner: Manner,
  choices: [u8; 3],
) {
  (kept, left) = among(
    [
      ("the apples", "6 Honeycrisp apples"),
      ("apples", "6 Honeycrisp apples"),
      ("the 6 apples", "6 Honeycrisp apples"),
      ("my beef", "2 Ground beef"),
      ("the apples and the beef", "6 Honeycrisp apples, 2 Ground beef"),
      ("the beef, apples", "6 Honeycrisp apples, 2 Ground beef"),
    ],
    choices[0],
  )
  said = one_of("just _|only _|I just need _|just get _|I only want _|_ only", choices[1])
  order = "6 apples, 3 limes, 2 lb beef, 4 lemons"
  link = among([". ", " | "], choices[2])
  texts = "{order}{link}{manner.around(said.replace("_", kept))} | 2 peaches"

  expect outcome(texts) == "{outcome("{order}, 2 peaches")}, ?"
  expect outcome_for(answering(texts, "Take them all off")) == "{left}, 2 Peaches"
}

test "some words only look as if they leave the rest out" {
  (texts, expected) = each(
    ("6 apples | just the apples", "6 Honeycrisp apples"),
    ("6 apples, 3 limes | only 4 apples", "4 Honeycrisp apples, 3 Limes"),
    ("6 apples, 3 limes | only ripe apples", "6 Honeycrisp apples, 3 Limes"),
    ("6 apples, 3 limes | the apples only if they're ripe", "6 Honeycrisp apples, 3 Limes"),
    ("6 apples, 3 limes | just skip the apples", "3 Limes"),
    ("2 breads, 3 limes | just the sourdough", "2 Sourdough bread, 3 Limes"),
  )
  expect outcome(texts) == expected
}
