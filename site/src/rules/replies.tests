// Answers to "how many?", whether they're entered or pasted as a message.
import ./customer { Message }
import ./helpers { Few, one_of, open_for, outcome_for, saying }

const items = "milk|2 lb peaches|a few limes|bananas|3 carrots|3 lemons|1 lb beef"

test "a lone number changes nothing if two questions ask for one" (choices: [u8; 3], count: Few) {
  var customer = saying(Set.of(choices.map(it => one_of(items, it))).keys().join(", "))
  before = outcome_for(customer)
  if open_for(customer).count(it => it.subject is :amount(_) | :assumption(_)) < 2 { return }

  customer.messages.push(Message { id: 9, text: "{count}" })
  expect outcome_for(customer) == "{before}, ?"
}
