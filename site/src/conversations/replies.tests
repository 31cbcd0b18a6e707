// Answers to "how many?", whether they're entered or pasted as a message.
import ../rules/helpers {
  Few, answering, id_of, offered, one_of, open_for, outcome, outcome_for, saying, sending,
}

const items = "milk|2 lb peaches|a few limes|bananas|3 carrots|3 lemons|1 lb beef"

test "a lone number changes nothing if two questions ask for one" (choices: [u8; 3], count: Few) {
  var customer = saying(Set.of(choices.map(it => one_of(items, it))).keys().join(", "))
  before = outcome_for(customer)
  if open_for(customer).count(it => it.subject is :amount(_) | :assumption(_)) < 2 { return }

  customer = sending(customer, "{count}")
  expect outcome_for(customer) == "{before}, ?"
}

test "a reply that's followed by thanks isn't a list's number" {
  thanks = each("Thank you", "Thanks Dana!", "thx", "Cheers")
  expect outcome("a few limes | 5. {thanks}") == "5 Limes"
  expect outcome("1. a few limes\n2. {thanks}") == "?"
}

test "a reply that opens with 'no' doesn't change the last item" {
  texts = "some milk, 6 limes | no, 2 please"
  expect outcome(texts) == "1 Whole milk, 6 Limes, ?, ?"
  expect offered(texts)[..2] == ["The milk", "The limes"]
  expect outcome_for(answering(texts, "The milk")) == "2 Whole milk, 6 Limes"
}

test "a reply about what's sold out doesn't take the last item off" {
  texts = "2 bacon, 6 limes | no, just skip it"
  expect outcome_for(saying(texts), [id_of("Bacon")]) == "6 Limes, ?, ?"
  expect offered(texts)[..2] == ["Take off the bacon", "Take off the limes"]
  expect outcome_for(answering(texts, "Take off the bacon"), [id_of("Bacon")]) == "6 Limes"
}

test "other replies and corrections go ahead" {
  expect outcome("some milk, 6 limes | 2 please") == "2 Whole milk, 6 Limes"
  expect outcome("6 apples, 3 limes | no wait, make it 5") == "6 Honeycrisp apples, 5 Limes"
  expect outcome("3 limes | no, 5") == "5 Limes"
}

const orders =
  "some milk, 6 limes|2 bacon, 6 limes|2 lb beef, 1 gal milk|2 lb peaches, 3 lemons, 2 lb rice"
    + "|3 mangoes, 1 lb beef|3 lemons, 6 limes, 2 more limes|3 lemons, 6 limes, no limes"

const changes =
  "N|N please|make it N|just N lb|actually N|N more|another N|just skip it|never mind|skip them"
    + "|take it off|make that 0|I meant N, not 6|change it to N|scratch that, N|N, no wait, 7"
    + "|make it N for the party|N if you can|increase it by N|double that|N gallons|keep it"

fn bought(texts: Str) -> Text { outcome(texts).replace(", ?", "") }

test "a message that opens with 'no' and names no item leaves several as they were" (
  count: Few,
  choices: [u8; 4],
) {
  order = one_of(orders, choices[0])
  stamp = one_of("|[10:32] Ana: |1. ", choices[1])
  opening =
    one_of("no, |No. |nope, |NO! |no |no thanks, |no worries, |No, sorry, |no\n", choices[2])
  change = one_of(changes, choices[3]).replace("N", "{count}")
  texts = "{order} | {stamp}{opening}{change}"

  expect bought(texts) == bought(order)
  if change != "keep it" {
    expect open_for(saying(texts)).any(it => it.subject == :meaning)
  }
}

test "'no wait' is a correction, and so is a 'no' that can only be about one item" (
  count: Few,
  choices: [u8; 3],
) {
  change =
    one_of("make it N|N more|just skip it|change it to N lb", choices[0]).replace("N", "{count}")
  order = one_of(orders, choices[1])
  opening = one_of("no wait, |No, wait! |nope wait ", choices[2])
  expect outcome("{order} | {opening}{change}") == outcome("{order} | actually, {change}")
  expect outcome("{order}, no, {change}") == outcome("{order}, actually, {change}")
  expect outcome("2 lb beef | no, {change}") == outcome("2 lb beef | {change}")
}

test "words after a 'no' go ahead once they have named their item" {
  said = each("no, make the limes 2", "no, 3 limes, sorry, 2", "no, make it 2 for the limes")
  expect outcome("3 lemons, 6 limes | {said}") == "3 Lemons, 2 Limes"
  expect outcome("3 lemons, 6 limes | no, 2 please. And 1 lb beef")
    == "3 Lemons, 6 Limes, 1 Ground beef, ?"
}
