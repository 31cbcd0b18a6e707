// Words that take something off, but perhaps not one whole item.
import ../rules/helpers { Few, Manner, answering, asked, offered, one_of, outcome, outcome_for }

test "words about only some of an item leave it on the list, with a question" {
  expect outcome("4 avocados, no soft avocados") == "4 Avocados, ?"
  expect outcome("6 apples | swap 2 of the apples for limes") == "6 Honeycrisp apples, ?"
  expect outcome("6 apples | take an apple off") == "6 Honeycrisp apples, ?"
  expect outcome("6 apples | 2 more apples | scratch that") == "8 Honeycrisp apples, ?"
  expect outcome("4 avocados | skip the avocados when they're hard") == "4 Avocados, ?"
}

test "some words only look like a cancellation" {
  expect outcome("a dozen eggs | drop the eggs off at the back door") == "1 Large eggs, ?"
  expect outcome("3 limes | Oh good, you found the limes") == "3 Limes, ?"
  expect outcome("3 limes | I do not have any limes") == "3 Limes"
}

const removals = "skip _|cancel _|don't get _|I don't need _|take _ off|leave out _|never mind _"
const swaps = "swap _ for lemons|replace _ with 2 lemons|lemons instead of _|change _ to lemons"

test "an item comes off unasked if all of it is meant, and never if only some is" (
  manner: Manner,
  count: Few,
  is_swap: Bool,
  choices: [u8; 3],
) {
  total = count + 1
  request = manner.around(one_of(if is_swap { swaps } else { removals }, choices[0]))
  whole = one_of("the limes|limes|my limes|the {total} limes|the ripe limes", choices[1])
  part = one_of(
    "a lime|the {count} limes|{count} of the limes|some of the limes|half the limes"
      + "|the extra limes|soft limes|the small limes",
    choices[2],
  )

  after_whole = outcome("{total} ripe limes | {request.replace("_", whole)}")
  expect not after_whole.contains("Limes") and not after_whole.contains("?")

  // "Skip 2 of the limes" is held back until the customer has said how many are left.
  after_part = outcome("{total} ripe limes | {request.replace("_", part)}")
  expect after_part == "{total} Limes, ?" or (after_part == "?" and not is_swap)
}

test "an item stays if it's only to be skipped in some cases" (manner: Manner, choices: [u8; 2]) {
  request = one_of(removals, choices[0]).replace("_", "the limes")
  limit = one_of("when they're hard|in the net bag|at that price|without stickers", choices[1])
  expect outcome("3 limes | {manner.around("{request} {limit}")}") == "3 Limes, ?"
}

test "taking back a correction changes nothing until it's been asked about" {
  change = each("make it 8", "2 more limes", "lemons instead of limes", "skip the limes")
  retraction = each(
    "scratch that",
    "never mind",
    "oh, forget it",
    "cancel that please",
    "no wait scratch that",
  )
  before = outcome("1 lb beef, 6 limes | {change}")
  texts = "1 lb beef, 6 limes | {change} | {retraction}"
  expect outcome(texts) == "{before}, ?"
  expect outcome_for(answering(texts, "Undo “{change}”")) == "1 Ground beef, 6 Limes"
}

test "'them' may be only what was just added" {
  retraction = each("cancel those", "don't get them", "skip these", "take them off")
  texts = "6 limes | {each("2 more limes", "another 2")} | {retraction}"
  expect outcome(texts) == "8 Limes, ?"
  expect offered(texts).any(it => it.starts_with("Undo"))
}

test "the question about part of an item asks what's left" {
  texts = "6 apples | swap 2 of the apples for limes"
  expect asked(texts)
    == "You said “swap 2 of the apples for limes”. What should I still get of the apples?"
  expect offered(texts) == ["Swap all the apples", "Add limes", "It's just a note"]
}

test "small words don't make a cancellation a partial one" {
  said = each(
    "no more eggs",
    "I don't need eggs any more",
    "skip the large eggs",
    "no eggs at all",
    "remove the eggs from my cart",
    "cancel the dozen eggs",
    "make it 18 | skip them",
    "make it 18 | make that 0",
  )
  expect outcome("a dozen eggs | {said}") == ""
}

test "a cancellation that fits no item is asked about" {
  said = each("skip both", "cancel the last one", "skip the citrus")
  expect outcome("3 limes, 4 lemons | {said}") == "3 Limes, 4 Lemons, ?"
}

test "a request to take something off is never just ignored" (manner: Manner, choices: [u8; 2]) {
  item = one_of(
    "the limes|the last one|the first item|the second|the citrus|the green things|the lms|both"
      + "|both of them|that last bit|the rest|the fruit and veg",
    choices[1],
  )
  said = manner.around(one_of(removals, choices[0]).replace("_", item))
  expect outcome("3 limes, 4 lemons | {said}") != "3 Limes, 4 Lemons"
}

test "a refusal of something that was never an item isn't asked about" {
  said = each(
    "skip the milk",
    "no bags please",
    "no plastic or paper",
    "don't rush",
    "don't knock on the door",
    "I don't need a receipt",
    "no need to hurry",
    "off to work",
  )
  expect outcome("3 limes | {said}") == "3 Limes"
}

test "'make that 0' takes the item off, however politely it's said" (manner: Manner, choice: u8) {
  said = manner.around(one_of("make that 0|make it zero|make it none", choice))
  expect outcome("4 lemons, 3 limes | {said}") == "4 Lemons"
}
