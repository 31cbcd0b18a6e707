// Words such as "never mind", which name no item, and what comes after them.
import ./helpers { outcome }

test "an amount after 'scratch that' is the last item's new amount" {
  expect outcome("6 apples, 3 limes, scratch that, 5") == "6 Honeycrisp apples, 5 Limes"
  expect outcome("2 lb onions, 1 lb carrots | scratch that, 3 lb") == "1 Yellow onions, 3 Carrots"
}
