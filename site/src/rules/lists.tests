// The ways of laying out a list, and which of its numbers go with which items.
import ./helpers { asked, outcome }

test "a list's numbering isn't its amounts" {
  said = each("#1 bacon\n#2 coffee\n#3 6 limes", "1. bacon 2. coffee 3. 6 limes")
  expect outcome(said) == "1 Bacon, 1 Ground coffee, 6 Limes, ?, ?"
  expect asked(said) == asked("bacon, coffee")
  expect outcome("1 - 2 lb beef\n2 - 1 bag of coffee\n3 - 1 box of butter")
    == "2 Ground beef, 1 Ground coffee, 1 Butter"
}

test "amounts that happen to count up are still amounts" {
  expect outcome("1 bacon\n2 coffee\n3 butter") == "1 Bacon, 2 Ground coffee, 3 Butter"
}
