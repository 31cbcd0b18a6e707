// Words that take something off, but perhaps not one whole item.
import ./helpers { outcome }

test "words about only some of an item leave it on the list, with a question" {
  expect outcome("4 avocados, no soft avocados") == "4 Avocados, ?"
  expect outcome("6 apples | swap 2 of the apples for limes") == "6 Honeycrisp apples, ?"
  expect outcome("6 apples | take an apple off") == "6 Honeycrisp apples, ?"
  expect outcome("6 apples | 2 more apples | scratch that") == "8 Honeycrisp apples, ?"
  expect outcome("4 avocados | skip the avocados when they're hard") == "4 Avocados, ?"
}

test "some words only look like a cancellation" {
  expect outcome("a dozen eggs | drop the eggs off at the back door") == "1 Large eggs, ?"
  expect outcome("3 limes | Oh good, you found the limes") == "3 Limes, ?"
  expect outcome("3 limes | I do not have any limes") == "3 Limes"
}
