// "Keep the apples", and the words that only look like it.
import ./helpers { outcome }

test "'keep the apples' keeps them, or brings them back" {
  expect outcome("6 apples, 3 limes | skip the apples | actually keep the apples")
    == "6 Honeycrisp apples, 3 Limes"
  expect outcome("6 apples, 3 limes | skip the limes but keep the apples") == "6 Honeycrisp apples"
}
