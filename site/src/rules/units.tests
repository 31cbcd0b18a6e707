// What a number counts, when the customer doesn't quite say.
import ./helpers { outcome }

test "a bare number doesn't take a unit that the customer can't have meant" {
  expect outcome("a 5 lb bag of potatoes, make that two") == "?"
  expect outcome("a half gallon of milk, make that two") == "?"
  expect outcome("half a dozen limes, actually 4") == "?"
  expect outcome("a dozen limes | 2 more") == "?"
}
