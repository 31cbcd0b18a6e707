// Answers to "how many?", whether they're entered or pasted as a message.
import ./customer { Message }
import ./helpers { Few, answering, id_of, offered, one_of, open_for, outcome, outcome_for, saying }

const items = "milk|2 lb peaches|a few limes|bananas|3 carrots|3 lemons|1 lb beef"

test "a lone number changes nothing if two questions ask for one" (choices: [u8; 3], count: Few) {
  var customer = saying(Set.of(choices.map(it => one_of(items, it))).keys().join(", "))
  before = outcome_for(customer)
  if open_for(customer).count(it => it.subject is :amount(_) | :assumption(_)) < 2 { return }

  customer.messages.push(Message { id: 9, text: "{count}" })
  expect outcome_for(customer) == "{before}, ?"
}

test "a reply that's followed by thanks isn't a list's number" {
  thanks = each("Thank you", "Thanks Dana!", "thx", "Cheers")
  expect outcome("a few limes | 5. {thanks}") == "5 Limes"
  expect outcome("1. a few limes\n2. {thanks}") == "?"
}

test "a reply that opens with 'no' doesn't change the last item" {
  texts = "some milk, 6 limes | no, 2 please"
  expect outcome(texts) == "1 Whole milk, 6 Limes, ?, ?"
  expect offered(texts)[..2] == ["The milk", "The limes"]
  expect outcome_for(answering(texts, "The milk")) == "2 Whole milk, 6 Limes"
}

test "a reply about what's sold out doesn't take the last item off" {
  texts = "2 bacon, 6 limes | no, just skip it"
  expect outcome_for(saying(texts), [id_of("Bacon")]) == "6 Limes, ?, ?"
  expect offered(texts)[..2] == ["Take off the bacon", "Take off the limes"]
  expect outcome_for(answering(texts, "Take off the bacon"), [id_of("Bacon")]) == "6 Limes"
}

test "other replies and corrections go ahead" {
  expect outcome("some milk, 6 limes | 2 please") == "2 Whole milk, 6 Limes"
  expect outcome("6 apples, 3 limes | no wait, make it 5") == "6 Honeycrisp apples, 5 Limes"
  expect outcome("3 limes | no, 5") == "5 Limes"
}
