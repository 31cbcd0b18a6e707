// Words such as "never mind", which name no item, and what comes after them.
import ./helpers { Few, Manner, answering, asked, offered, one_of, outcome, outcome_for }

test "an amount after 'scratch that' is the last item's new amount" {
  expect outcome("6 apples, 3 limes, scratch that, 5") == "6 Honeycrisp apples, 5 Limes"
  expect outcome("2 lb onions, 1 lb carrots | scratch that, 3 lb") == "1 Yellow onions, 3 Carrots"
}

const retractions =
  "never mind|nvm|forget it|scratch that|skip that|nevermind|cancel that|take it off|make that 0"

test "an amount after such words does just what it does with 'make it'" (
  manner: Manner,
  count: Few,
  choices: [u8; 5],
) {
  order = one_of(
    "6 apples, 3 limes|2 lb onions, 1 lb carrots|2 lb onions, a gallon of milk|2 lb rice, 4 apples"
      + "|3 limes, a dozen eggs|4 lemons, 2 cans of beans|3 limes|6 apples, 3 limes, make it 4",
    choices[0],
  )
  amount = one_of("N|N lb|N cans|N gallons|just N|a few|N for the apples|N if you can", choices[1])
    .replace("N", "{count}")
  link = one_of(", |. | — | |, um, | \\ ", choices[2]).replace("\\", "|")
  opening = "{one_of(retractions, choices[3])}{link}"

  // Two numbers that run together, as in "make that 0 1 lb", are one unclear amount.
  if opening.ends_with("0 ") { return }

  said = manner.around("{opening}_")
  texts = "{order}{one_of(", | \\ ", choices[4]).replace("\\", "|")}{said}"

  (bare, full) = (texts.replace("_", amount), texts.replace("_", "make it {amount}"))
  expect outcome(bare) == outcome(full) and offered(bare) == offered(full)
}

test "an amount that begins a later message may be the reply to a question" {
  expect outcome("a few lemons, 3 limes | scratch that | 5") == "5 Lemons"
  expect outcome("a few lemons, 3 limes | scratch that, 5") == "5 Limes, ?"
  expect outcome("milk, 2 lb rice | scratch that | thanks | 6 lb")
    == "1 Whole milk, 3 Jasmine rice, ?"
}

test "an amount in a condition isn't a correction" {
  said = each("skip it if it's under 2 lb", "skip it, if it's under 2 lb")
  expect outcome("3 lb beef | {said}").starts_with("3 Ground beef, ?")
  expect not offered("3 lb beef | {said}").has("Apply it")
}

const three_items = "6 apples, 3 limes, a dozen eggs"

test "the last item stays if 'never mind' leads up to skipping another" {
  said = each("never mind, I don't need the apples", "Never mind. Skip the apples")
  texts = "{three_items} | {said}"
  expect outcome(texts) == "3 Limes, 1 Large eggs, ?"
  expect asked(texts).ends_with("Should I still get the eggs?")
  expect outcome_for(answering(texts, "Take off the eggs")) == "3 Limes"
  expect outcome_for(answering(texts, "Keep the eggs")) == "3 Limes, 1 Large eggs"
}

test "the last item stays if 'scratch that' leads up to another's new amount" {
  named = "{three_items} | scratch that, make it 8 apples"
  expect outcome(named) == "8 Honeycrisp apples, 3 Limes, 1 Large eggs, ?"
  expect asked(named) == "You said “scratch that”. Should I still get the eggs?"
  expect outcome_for(answering(named, "Take off the eggs")) == "8 Honeycrisp apples, 3 Limes"

  unnamed = "2 lb onions, a gallon of milk | scratch that, make it 3 lb"
  expect outcome(unnamed) == "2 Yellow onions, 2 Whole milk, ?"
  expect asked(unnamed) == "You said “scratch that”. Should I still get the milk?"
}

test "the last item comes off if no other that's ordered comes next" {
  expect outcome("6 apples, 3 limes | never mind") == "6 Honeycrisp apples"
  expect outcome("6 apples, 3 limes | never mind, skip the limes") == "6 Honeycrisp apples"
  expect outcome("6 apples, 3 limes | scratch that, 2 lemons") == "6 Honeycrisp apples, 2 Lemons"
  expect outcome("6 apples, 3 limes | never mind | skip the apples") == ""
}
