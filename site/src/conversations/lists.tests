// The ways of laying out a list, and which of its numbers go with which items.
import ../rules/helpers { Few, among, asked, one_of, outcome }

test "a list's numbering isn't its amounts" {
  said = each("#1 bacon\n#2 coffee\n#3 6 limes", "1. bacon 2. coffee 3. 6 limes")
  expect outcome(said) == "1 Bacon, 1 Ground coffee, 6 Limes, ?, ?"
  expect asked(said) == asked("bacon, coffee")
  expect outcome("1 - 2 lb beef\n2 - 1 bag of coffee\n3 - 1 box of butter")
    == "2 Ground beef, 1 Ground coffee, 1 Butter"
}

test "amounts that happen to count up are still amounts" {
  expect outcome("1 bacon\n2 coffee\n3 butter") == "1 Bacon, 2 Ground coffee, 3 Butter"
}

const entries =
  "bacon|coffee|6 limes|2 lb beef|1 box of butter|a dozen eggs|1/2 lb carrots|lemons x3|milk"
    + "|2-3 peaches|avocados: 4"

test "a numbered list comes to what it does with no numbers" (size: u8, choices: [u8; 4]) {
  items = List.filled_by(2 + Int(size) % 10, at => one_of(entries, choices[0] % 11 + u8(at)))
  style = one_of("#N |#N. |#N: |# N |N. |N) |(N) |[N] |N] |N - |N – |N- |N.) |N: ", choices[1])
  opening = one_of("|Hi!\n|Hi Dana |This week: |I need ", choices[2])
  link = one_of("\n| |, |\n\n", choices[3])
  numbered = List.filled_by(items.size, at => style.replace("N", "{at + 1}") + items[at])

  (texts, plain) = (opening + numbered.join(link), items.join("\n"))
  expect outcome(texts) == outcome(plain) and asked(texts) == asked(plain)
}

test "a number after '#' is never an amount" {
  said = each("#2 coffee", "2 lb beef | #2 coffee", "get #10 coffee")
  expect outcome(said).ends_with("1 Ground coffee, ?")
}

test "numbers that only look like a list's are amounts" {
  (said, expected) = each(
    ("1-1/2 lb beef\n2-3 limes", "2 Ground beef, 3 Limes"),
    ("1-lb bag of carrots, 2-lb bag of onions", "1 Carrots, 1 Yellow onions"),
    ("Bacon 1. Coffee 2. Butter 5.", "1 Bacon, 2 Ground coffee, 5 Butter"),
    ("bacon (1), coffee (2), butter (3)", "1 Bacon, 2 Ground coffee, 3 Butter"),
    ("bacon x1. coffee x2. butter x3", "1 Bacon, 2 Ground coffee, 3 Butter"),
    ("6 limes, make it 1. Sorry, 2. And 3 lemons", "2 Limes, 3 Lemons"),
    ("1# beef\n2# onions", "1 Ground beef, 1 Yellow onions"),
    ("1. limes 2. Ripe ones\n2. lemons 3", "2 Limes, 3 Lemons"),
  )
  expect outcome(said) == expected
}

test "each item gets its own number, whichever comes first" {
  expect outcome("Apples 6 lemons 3 limes 2") == "6 Honeycrisp apples, 3 Lemons, 2 Limes"
  expect outcome("2 - limes\n3 - lemons") == "2 Limes, 3 Lemons"
}

const names = "apples|lemons|red onions|ground beef|bacon|mangoes|ripe avocados"

test "however a list is laid out, it comes to what it does with commas" (
  counts: [Few; 4],
  size: u8,
  choices: [u8; 4],
) {
  (layout, link) = among(
    [
      ("I A", " "), ("I: A", " "), ("I - A", " "), ("I A", "\n"), ("I - A", "\n"), ("A I", " "),
      ("A - I", "\n"), ("A – I", ", "), ("A: I", "\n"), ("(A) I", "\n"), ("- A - I", "\n"),
    ],
    choices[0],
  )
  unit = one_of("| lb", choices[1])
  opening = one_of("|Hi Dana!\n|I need:\n", choices[2])

  // The counts begin at 2, since from 1 they could be a list's numbering.
  items = List.filled_by(
    2 + Int(size) % 3,
    at => ("{counts[at] + 1}{unit}", one_of(names, choices[3] % 7 + u8(at))),
  )
  texts = opening
    + items.map(((amount, name)) => layout.replace("A", amount).replace("I", name)).join(link)
  plain = items.map(((amount, name)) => "{amount} {name}").join(", ")

  expect outcome(texts) == outcome(plain)
}

test "a number that's set off from other words still goes to the item before it" {
  expect outcome("a few limes | 5 - sounds good").starts_with("5 Limes")
  expect outcome("limes, 5 - ripe ones") == "5 Limes"
  expect outcome("limes - 2 - lemons - 3") == "2 Limes, 3 Lemons"
  expect outcome("milk 2 lb onions 3 lemons") == "1 Whole milk, 1 Yellow onions, 3 Lemons, ?"
}
