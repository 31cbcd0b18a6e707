// Answers to "how many?", whether they're entered or pasted as a message.
import ./customer { Message }
import ./helpers { Few, one_of, open_for, outcome, outcome_for, saying }

const items = "milk|2 lb peaches|a few limes|bananas|3 carrots|3 lemons|1 lb beef"

test "a lone number changes nothing if two questions ask for one" (choices: [u8; 3], count: Few) {
  var customer = saying(Set.of(choices.map(it => one_of(items, it))).keys().join(", "))
  before = outcome_for(customer)
  if open_for(customer).count(it => it.subject is :amount(_) | :assumption(_)) < 2 { return }

  customer.messages.push(Message { id: 9, text: "{count}" })
  expect outcome_for(customer) == "{before}, ?"
}

test "a reply that's followed by thanks isn't a list's number" {
  thanks = each("Thank you", "Thanks Dana!", "thx", "Cheers")
  expect outcome("a few limes | 5. {thanks}") == "5 Limes"
  expect outcome("1. a few limes\n2. {thanks}") == "?"
}
