// Words that take off more items than one, or than they name.
import ./hearing { order_of }
import ./helpers {
  Manner, among, answering, catalog, one_of, open_for, outcome, outcome_for, saying,
}

test "what's spared at the end of a list of skips isn't swapped" {
  expect outcome("6 apples, 3 lemons, 2 limes | skip the apples, lemons, not the limes")
    == "2 Limes"
}

test "however skips are listed, just they come off" (manner: Manner, choices: [u8; 4]) {
  verb = one_of("skip the|cancel the|I don't need the|skip|no", choices[0])
  (items, left) = among(
    [
      ("apples, lemons", "4 Peaches, 2 Limes"),
      ("apples, the lemons", "4 Peaches, 2 Limes"),
      ("apples and lemons", "4 Peaches, 2 Limes"),
      ("apples, lemons, peaches", "2 Limes"),
      ("apples, lemons and peaches", "2 Limes"),
      ("apples, lemons, and the peaches", "2 Limes"),
    ],
    choices[1],
  )
  spared = one_of(
    ", not the limes| not the limes| but not the limes|, but not my limes|. Not the limes|, not limes",
    choices[2],
  )
  said = manner.around("{verb} {items}{spared}")
  expect outcome("6 apples, 3 lemons, 4 peaches, 2 limes | {said}") == left
}

test "a swap may still follow a skip" {
  said = each("lemons instead of the limes", "get lemons, not the limes", "3 lemons not the limes")
  expect outcome("6 apples, 3 limes | skip the apples, {said}") == "3 Lemons"
}

test "'and the apples' after 'scratch that' takes them off too" {
  texts = "6 apples, 3 limes | scratch that and the apples"
  expect outcome(texts) == "3 Limes, ?"
  expect outcome_for(answering(texts, "Take off the limes")) == ""
}

test "an item that's joined to a cancellation is taken as if it had the verb too" (
  manner: Manner,
  choices: [u8; 2],
) {
  first = one_of("scratch that|cancel that|forget it|skip the limes|no lemons", choices[0])
  more = one_of(
    " and the apples|, and my apples| and apples| and the apples too|, the apples as well"
      + "| and also the apples| plus the apples",
    choices[1],
  )
  order = "6 apples, 4 lemons, 3 limes"
  expect outcome("{order} | {manner.around(first + more)}")
    == outcome("{order} | {first}, skip the apples")
}

test "an item that's only wanted, or fine, isn't taken off with it" {
  said = each(
    "scratch that and get the apples",
    "scratch that and the apples are fine",
    "scratch that, the apples are fine",
    "skip the limes and also get the apples",
  )
  expect outcome("6 apples, 3 limes | {said}").starts_with("6 Honeycrisp apples")
  expect outcome("6 apples, 3 limes | scratch that and milk too")
    == "6 Honeycrisp apples, 1 Whole milk, ?"
}

test "'just the apples' asks about the other items" {
  texts = "6 apples, 3 limes | just the apples"
  expect outcome(texts) == "6 Honeycrisp apples, 3 Limes, ?"
  expect outcome_for(answering(texts, "Take off the limes")) == "6 Honeycrisp apples"
}

test "words for only some items offer to take off all the others, and no more" (
  manner: Manner,
  choices: [u8; 3],
) {
  (kept, left) = among(
    [
      ("the apples", "6 Honeycrisp apples"),
      ("apples", "6 Honeycrisp apples"),
      ("the 6 apples", "6 Honeycrisp apples"),
      ("my beef", "2 Ground beef"),
      ("the apples and the beef", "6 Honeycrisp apples, 2 Ground beef"),
      ("the beef, apples", "6 Honeycrisp apples, 2 Ground beef"),
    ],
    choices[0],
  )
  said = one_of("just _|only _|I just need _|just get _|I only want _|_ only", choices[1])
  order = "6 apples, 3 limes, 2 lb beef, 4 lemons"
  link = among([". ", " | "], choices[2])
  texts = "{order}{link}{manner.around(said.replace("_", kept))} | 2 peaches"

  expect outcome(texts) == "{outcome("{order}, 2 peaches")}, ?"
  expect outcome_for(answering(texts, "Take them all off")) == "{left}, 2 Peaches"
}

test "some words only look as if they leave the rest out" {
  (texts, expected) = each(
    ("6 apples | just the apples", "6 Honeycrisp apples"),
    ("6 apples, 3 limes | only 4 apples", "4 Honeycrisp apples, 3 Limes"),
    ("6 apples, 3 limes | only ripe apples", "6 Honeycrisp apples, 3 Limes"),
    ("6 apples, 3 limes | the apples only if they're ripe", "6 Honeycrisp apples, 3 Limes"),
    ("6 apples, 3 limes | just skip the apples", "3 Limes"),
    ("2 breads, 3 limes | just the sourdough", "2 Sourdough bread, 3 Limes"),
  )
  expect outcome(texts) == expected
}

test "'cancel that' after a remark about an item asks about that item" {
  texts = "6 apples, 3 limes | my husband bought apples. Cancel that"
  expect outcome(texts).starts_with("6 Honeycrisp apples, 3 Limes, ?")
  expect outcome_for(answering(texts, "Take off the apples")).starts_with("3 Limes")
}

test "whatever is said of an item, a cancellation after it offers to take that item off" (
  choices: [u8; 4],
) {
  subject = one_of("my husband|I|we|Tom|the neighbor|someone", choices[0])
  verb =
    one_of("bought|got|picked up|brought home|grabbed some|has|gave us|already bought", choices[1])
  (item, label) = among(
    [
      ("apples", "apples"), ("the apples", "apples"), ("beef", "ground beef"),
      ("mangoes", "mangoes"),
    ],
    choices[2],
  )
  retraction = among(
    [". Cancel that", ", never mind", " yesterday, so skip them", " | scratch that"],
    choices[3],
  )
  order = "6 apples, 2 lb ground beef, 2 mangoes, 3 limes"
  texts = "{order} | {subject} {verb} {item}{retraction}"

  questions = open_for(saying(texts))
  is_offered = questions.any(
    it => it.choices.any(choice => choice.label == "Take off the {label}")
      or it.removable.any(line => line.item.name.label == label)
  )
  is_off =
    order_of(saying(texts), catalog).lines.any(it => it.item.name.label == label and it.is_canceled)
  expect (is_offered or is_off) and outcome(texts).contains("3 Limes")
}

test "an unknown item that's no remark on another still comes off" {
  said = each("mangoes", "2 candy apples", "kiwi fruit")
  expect outcome("6 apples | {said}, scratch that") == "6 Honeycrisp apples"
}
