// Words that cancel the whole order, or several of its items at once.
import ../rules/helpers {
  Manner, answering, asked, offered, one_of, open_for, outcome, outcome_for, saying,
}
import ../rules/questions { taking_off }

const three_items = "6 Honeycrisp apples, 3 Limes, 1 Large eggs"

test "a canceled order changes nothing until one answer takes it all off" {
  said = each("cancel the whole order", "never mind, cancel the whole order", "cancel my order")
  texts = "6 apples, 3 limes, a dozen eggs | {said} | 2 lemons"
  expect outcome(texts) == "{three_items}, 2 Lemons, ?"
  expect outcome_for(answering(texts, "Take them all off")) == "2 Lemons"
}

test "'those' may be any of the items that came together" {
  expect outcome("6 apples | 3 limes, 4 lemons | skip those")
    == "6 Honeycrisp apples, 3 Limes, 4 Lemons, ?"
}

const goods = "6 apples|3 limes|a dozen eggs|2 lb rice|4 lemons|1 lb beef"

test "however an order is canceled, it's asked about once, and only what came later is left" (
  manner: Manner,
  first: u8,
  later: u8,
  choices: [u8; 3],
) {
  verb = one_of(
    "cancel _|scrap _|forget about _|skip _|I need to cancel _|I have to cancel _|take _ off"
      + "|I don't need _|never mind _|can you cancel _",
    choices[0],
  )
  object = one_of(
    "my order|the whole order|the entire order|everything|it all|all of it|the whole thing"
      + "|today's order|the whole list|both|both of them|them all|those|these",
    choices[1],
  )
  said = one_of(
    "_|never mind, _|Never mind. _|scratch that, _|_, never mind|_ for today|_ because I'm sick"
      + "|_ if it's not too late|_, I don't need anything",
    choices[2],
  ).replace("_", verb.replace("_", object))

  before = "2 peaches | {one_of(goods, first % 6)}, {one_of(goods, first % 6 + 1)}"
  after = one_of(goods, later)
  expect outcome("{before} | {manner.around(said)}") == "{outcome(before)}, ?"

  customer = answering("{before} | {manner.around(said)} | {after}", "Take them all off")
  expect outcome_for(customer) == outcome(after)
}

test "an answer takes off just the items that were ticked" (is_ticked: [Bool; 6], said: u8) {
  items = goods.split('|').list()
  var customer =
    saying("{items.join(", ")} | {one_of("cancel my order|skip both|skip those", said)}")
  [question] = open_for(customer) else panic("there's one question")
  ticked = question.removable.filter(line => is_ticked[question.removable.find(line) else 0])
  if ticked.is_empty() { return }

  customer.decide(question.quote, taking_off(ticked))
  left = items.filter(item => not is_ticked[items.find(item) else 0])
  expect outcome_for(customer) == outcome(left.join(", "))
}

test "'those' is the last item if that came by itself" {
  expect outcome("6 apples, 3 limes | 4 lemons | skip those") == "6 Honeycrisp apples, 3 Limes"
  expect outcome("4 lemons, 3 limes | never mind") == "4 Lemons"
  expect offered("4 lemons, 3 limes, 2 more limes | skip those")
    == ["Take them all off", "Undo “2 more limes”", "It's just a note"]
}

test "some words only look as if they cancel the order" {
  (said, expected) = each(
    ("cancel all the limes", "4 Lemons"),
    ("cancel my order of limes", "4 Lemons"),
    ("take the limes off the list", "4 Lemons"),
    ("I don't need anything else", "4 Lemons, 3 Limes"),
    ("don't rush the order", "4 Lemons, 3 Limes"),
    ("don't leave the order outside", "4 Lemons, 3 Limes"),
    ("drop the order off at the door", "4 Lemons, 3 Limes"),
    ("don't get anything too ripe", "4 Lemons, 3 Limes"),
    ("don't bring it all at once", "4 Lemons, 3 Limes"),
    ("no that's all", "4 Lemons, 3 Limes"),
  )
  expect outcome("4 lemons, 3 limes | {said}") == expected
}

test "words for a group that the store doesn't know can take off any of the items, or none" (
  manner: Manner,
  is_ticked: [Bool; 6],
  choices: [u8; 3],
) {
  items = goods.split('|').list()[..2 + Int(choices[0]) % 5].map(it => "{it}")
  group = one_of("the citrus|the fruit|all the dairy|my produce|the last ones", choices[1])
  said = one_of("skip _|cancel _|I don't need _|take _ off|skip _ if it's too much", choices[2])
  texts = "{items.join(", ")} | {manner.around(said.replace("_", group))} | 2 peaches"
  whole = outcome("{items.join(", ")}, 2 peaches")
  expect outcome(texts) == "{whole}, ?"
  expect outcome_for(answering(texts, "It's just a note")) == whole

  var customer = saying(texts)
  [question] = open_for(customer) else panic("there's one question")
  expect question.removable.size == items.size
  expect outcome_for(answering(texts, "Take them all off")) == "2 Peaches"

  ticked = question.removable.filter(line => is_ticked[question.removable.find(line) else 0])
  if ticked.is_empty() { return }

  customer.decide(question.quote, taking_off(ticked))
  left = items.filter(item => not is_ticked[items.find(item) else 0])
  expect outcome_for(customer) == outcome((left + ["2 peaches"]).join(", "))
}

test "the question about a group names its items, if there are only a few" {
  expect asked("3 lemons, 3 limes | skip the citrus")
    == "You said “skip the citrus”. Should I still get the lemons or the limes?"
  expect asked("{goods.replace("|", ", ")} | skip the citrus")
    == "You said “skip the citrus”. Which items should I take off?"
}
