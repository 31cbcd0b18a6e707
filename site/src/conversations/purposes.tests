// What an item or a correction is said to be "for".
import ../rules/helpers { Few, Manner, answering, asked, offered, one_of, outcome, outcome_for }

test "a correction 'for' another item on the list changes neither, and offers both" {
  ending = each("", ", not the carrots")
  texts = "2 lb onions, 1 lb carrots | make it 5 lb for the onions{ending}"
  expect outcome(texts) == "1 Yellow onions, 1 Carrots, ?"
  expect offered(texts) == ["The onions", "The carrots", "It's just a note"]
  expect outcome_for(answering(texts, "The onions")) == "3 Yellow onions, 1 Carrots"
  expect outcome_for(answering(texts, "The carrots")) == "1 Yellow onions, 5 Carrots"
}

test "a correction 'for' anything else goes ahead" {
  said = each(
    "make it 5 for the party",
    "make it 5 lb for the carrots",
    "make it 5 lb for the spaghetti",
    "make it 5 lb for the onion soup",
    "make the carrots 5 lb for the onions",
  )
  expect outcome("2 lb onions, 1 lb carrots | {said}") == "1 Yellow onions, 5 Carrots"
}

test "a correction never quietly changes another item than the one it names" (
  manner: Manner,
  count: Few,
  choices: [u8; 3],
) {
  correction = one_of(
    "make it N lb|make that N|actually N pounds|no wait, N lb|change it to N lb|N lb instead of 2"
      + "|change it from 2 to N lb|increase it by N lb|another N lb",
    choices[0],
  ).replace("N", "{count}")
  item = one_of("the onions|onions|my red onions|the pasta|the 2 lb of onions", choices[1])
  said = one_of("C for I|C, for I|for I C|for I, C|C for I tonight|C for I if you can", choices[2])
    .replace("C", correction)
    .replace("I", item)

  texts = "2 lb red onions, 1 lb spaghetti, 1 lb carrots | {manner.around(said)}"
  expect outcome(texts) == "4 Red onions, 1 Spaghetti, 1 Carrots, ?"
  named = if item == "the pasta" { "The spaghetti" } else { "The red onions" }
  expect offered(texts).has(named) and offered(texts).has("The carrots")
}

test "an unknown item is asked about, though it follows what it's for" {
  expect asked("For the party 3 mangoes") == asked("3 mangoes")
  expect asked("For the party a mango") == asked("a mango")
  expect outcome("For the party mangoes x3") == "?"
}

test "an item counts the same with or without a comma after its purpose" (
  manner: Manner,
  choices: [u8; 4],
) {
  before = one_of("|2 lemons |2 lemons, ", choices[0])
  purpose = one_of(
    "for the party|for Sam|for tonight|for me|for the 2 kids|to make salsa|from the deli",
    choices[1],
  )
  amount = one_of("3 _|three ripe _|a couple of _|some _|2x _|2 lb _|a few _", choices[2])
  item = amount.replace("_", one_of("mangoes|limes|dragon fruit", choices[3]))

  (run_on, set_off) = ("{before}{purpose} {item}", "{before}{purpose}, {item}")
  expect outcome(manner.around(run_on)) == outcome(manner.around(set_off))
  expect asked(manner.around(run_on)) == asked(manner.around(set_off))
}

test "a number in a purpose isn't an item" {
  purpose = each(
    "for my 3 boys",
    "for 4 people",
    "for the next 2 weeks",
    "for Friday 5 pm",
    "for baking 2 pies",
    "for the party at 5 sharp",
    "for the party a week from now",
  )
  expect outcome("3 limes{each(" ", ", ")}{purpose}") == "3 Limes"
}
