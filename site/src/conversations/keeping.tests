// "Don't skip the apples" and "keep the apples", and the words that only look like them.
import ../rules/helpers { Few, Manner, asked, one_of, outcome, shop }

test "asking not to skip an item keeps it, or brings it back" {
  for verb in ["skip", "cancel", "drop", "change"] {
    expect outcome("a dozen eggs | please don't {verb} the eggs") == "1 Large eggs"
  }

  expect outcome("a dozen eggs | actually don't skip the eggs") == "1 Large eggs"
  expect outcome("a dozen eggs | skip the eggs | actually don't skip the eggs") == "1 Large eggs"
}

test "an item that's to be kept ends up at the amount that it had" (
  manner: Manner,
  count: Few,
  was_off: Bool,
  choices: [u8; 2],
) {
  negation = one_of(
    "don't|do not|never|don't ever|no need to|I don't want you to|I didn't mean to|make sure not to",
    choices[0],
  )
  removal = one_of(
    "skip _|cancel _|drop _|remove _|scratch _|leave out _|take _ off|take off _|change or cancel _",
    choices[1],
  )
  said = manner.around("{negation} {removal.replace("_", "the limes")}")
  between = if was_off { "skip the limes" } else { "thanks" }
  expect outcome("{count} limes, 2 more limes, 4 lemons | {between} | {said}")
    == "{count + 2} Limes, 4 Lemons"
}

test "a change that's not to be made isn't made" {
  change = each(
    "change the limes",
    "change them",
    "change the limes to 9",
    "reduce the limes by 2",
    "replace the limes",
    "swap the limes for peaches",
  )
  expect outcome("4 lemons, 3 limes | don't {change}") == "4 Lemons, 3 Limes"
}

test "an item that's named only to be left alone is left alone" {
  said = each(
    "skip the lemons, but please not the limes",
    "skip the lemons, just the limes please",
    "not the limes, skip the lemons",
    "no lemons, not the limes",
    "don't take the lemons and limes off",
    "don't you dare skip the limes",
    "change the lemons from 6 to 10, not the limes",
    "make the lemons 10, not the limes",
  )
  expect outcome("3 limes, 6 lemons | {said}").starts_with("3 Limes")
}

test "where it isn't clear what's to come back, that's asked" {
  said = each("don't change the limes", "4 lemons, don't cancel that", "don't skip the milk")
  expect outcome("3 limes | skip the limes | {said}").trim_prefix("4 Lemons, ") == "?"
}

test "some words only look like a request to keep" {
  said = each(
    "don't get the limes",
    "no, skip the limes",
    "don't forget to skip the limes",
    "skip the limes, not needed",
  )
  expect outcome("3 limes | {said}") == ""
}

test "'keep the apples' keeps them, or brings them back" {
  expect outcome("6 apples, 3 limes | skip the apples | actually keep the apples")
    == "6 Honeycrisp apples, 3 Limes"
  expect outcome("6 apples, 3 limes | skip the limes but keep the apples") == "6 Honeycrisp apples"
}

const order = "6 apples, 2 lb red onions, a dozen eggs, 1 apple cider, 1 bag of peas, 3 limes"

test "with nothing more said of an item, 'keep' does just what 'don't skip' does" (
  manner: Manner,
  choices: [u8; 3],
) {
  earlier = one_of(
    "thanks|skip the apples|no apples or eggs|scratch that|skip the onions and peas|no apple cider"
      + "|skip the apples if they're soft",
    choices[0],
  )
  item = one_of(
    "the apples|apples|my red onions|the onions|the dozen eggs|those 6 apples|the ripe apples"
      + "|the apple cider|the frozen peas|the apples and the eggs|the milk|the mangoes|them|it",
    choices[1],
  )
  said = one_of(
    "_|let's _|can you _?|_ after all|_ too|_ on the list|skip the limes but _|_ and get 2 lemons"
      + "|_, the limes were great|no wait, _|_. Cold ones|_ for the pie|_, I made a mistake",
    choices[2],
  )

  texts = "{order} | {earlier} | {manner.around(said)}"
  (kept, spared) = (texts.replace("_", "keep {item}"), texts.replace("_", "don't skip {item}"))
  expect outcome(kept) == outcome(spared)
  expect asked(kept) == asked(spared).replace("don't skip", "keep")
}

test "words about how to keep an item don't bring it back" (manner: Manner, choices: [u8; 2]) {
  item = one_of(
    "the apples|the eggs|the peas|the apples and eggs|the apples, the peas and the eggs|them|those",
    choices[0],
  )
  how = one_of(
    "cold|fresh|frozen|crisp|separate|off|off the list|out|out of the sun|on top|in the fridge|up"
      + "|away from the onions|with the limes|from getting warm|nice and cool",
    choices[1],
  )
  texts = "{order} | no apples, no peas, no eggs | {manner.around("keep {item} {how}")}"
  expect ["apples", "peas", "eggs"].all(it => not outcome(texts).contains(it))
}

test "some words only look like a request to keep an item" {
  said = each("don't keep", "no need to keep", "I don't want to keep", "we can't keep")
  expect not outcome("6 apples | skip the apples | {said} the apples").contains("apples")
  expect outcome("6 apples | skip the apples | keep 2 of the apples") == "2 Honeycrisp apples, ?"
}

test "every product can be kept, by any of its names" {
  for product in shop.products {
    for name in [product.name] + product.nicknames {
      expect outcome("2 {name} | skip the {name} | keep the {name}") == outcome("2 {name}")
    }
  }
}
