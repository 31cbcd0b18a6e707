// Whether a later amount is instead of the earlier one, or on top of it.
import ../rules/helpers {
  Few, Manner, among, answering, asked, choosing, one_of, open_for, outcome, outcome_for, saying,
}

test "an amount that's to be added doesn't quietly replace the earlier one" {
  expect outcome("6 apples | sorry, can you add 2 apples") == "2 Honeycrisp apples, ?"
  expect outcome_for(answering("6 apples | add 2", "The apples")) == "8 Honeycrisp apples"
  expect outcome_for(answering("2 lb yellow onions, 1 red onion | 3 lb onions", "On top"))
    == "3 Yellow onions, 1 Red onions"
}

test "a new amount isn't quietly added, or ignored" {
  expect outcome("6 apples | actually more like 8") == "8 Honeycrisp apples"
  expect outcome("6 apples | actually at least 8") == "8 Honeycrisp apples"
  expect outcome("6 bananas | actually 4 extra ripe bananas") == "6 Bananas, ?"
}

// Presses the first of these buttons that's offered, for as long as there are questions.
fn settled(texts: Str, labels: [Text]) -> Text {
  var customer = saying(texts)
  for _ in 0..3 {
    choices = open_for(customer).flat_map(it => it.choices)
    label = labels.first_where(wanted => choices.any(it => it.label == wanted)) else break
    customer = choosing(customer, label)
  }

  outcome_for(customer)
}

// The rival's name makes "the onions" a little less sure.
fn order_of_onions(count: Int, has_rival: Bool) -> Text {
  "{if has_rival { "1 red onion, " } else { "" }}{count * 2} lb yellow onions"
}

test "an addition comes to the sum, once any questions are answered" (
  manner: Manner,
  first: Few,
  second: Few,
  has_rival: Bool,
  choice: u8,
) {
  addition = one_of(
    "add N onions|add N|can you add N of onions|throw in N|plus N|plus N onions|also N onions"
      + "|N more|another N of onions|add N more",
    choice,
  ).replace("N", "{second * 2} lb")
  texts = "{order_of_onions(first, has_rival)} | {manner.around(addition)}"
  expect settled(texts, ["On top", "The yellow onions"])
    == outcome(order_of_onions(first + second, has_rival))
}

test "a new amount comes to just that, once any questions are answered" (
  manner: Manner,
  first: Few,
  second: Few,
  has_rival: Bool,
  choices: [u8; 2],
) {
  amount = one_of(
    "N|about N|more like N|at least N|at most N|N or so|N more or less|N at least",
    choices[0],
  ).replace("N", "{second * 2} lb")
  said = one_of("make that _|actually _|no wait, _|make the onions _", choices[1])
  texts = "{order_of_onions(first, has_rival)} | {manner.around(said.replace("_", amount))}"
  expect settled(texts, ["The yellow onions"]) == outcome(order_of_onions(second, has_rival))
}

test "an 'extra' that describes the item adds nothing" {
  kind = each("ripe", "big", "small", "fresh", "large", "firm")
  expect outcome("6 limes | actually 4 extra {kind} limes") == "6 Limes, ?"
}

test "an increase by some amount adds, and a reduction is asked about" {
  expect outcome("6 apples | increase the apples by 2") == "8 Honeycrisp apples"
  expect asked("6 apples | reduce the apples by 2") == "How many honeycrisp apples would you like?"
}

test "a step up is like asking for more, and a step down is like taking some off" (
  manner: Manner,
  step: Few,
  is_weighed: Bool,
  verb: u8,
) {
  unit = if is_weighed { " lb" } else { "" }
  order = "20{unit} apples, 3 limes"
  up = manner.around("{one_of("increase|bump|up|raise", verb)} the apples by {step}{unit}")
  down =
    manner.around("{one_of("reduce|decrease|cut|lower|drop", verb)} the apples by {step}{unit}")
  expect outcome("{order} | {up}") == outcome("{order} | {step}{unit} more apples")
  expect asked("{order} | {down}") == asked("{order} | take {step}{unit} apples off")
}

test "a step that doesn't say how much to add is asked about" {
  step = each("by half", "by 50%", "by 10 percent", "by 2x", "by 2 to 8", "down by 2")
  expect asked("6 limes | bump the limes {step}") == "How many limes would you like?"
}

test "a corrected addition replaces the first one" {
  (texts, expected) = each(
    ("6 limes | 2 more limes, no wait, 3 more", "9 Limes"),
    ("6 limes | 2 more limes | change that to 3 more", "9 Limes"),
    ("6 limes | change that to 3 more", "9 Limes"),
    ("6 limes | 3 more | I meant 2 more, not 3", "8 Limes"),
    ("6 limes | 2 more limes | and 3 more", "11 Limes"),
    ("6 limes | 2 more limes | actually 10", "10 Limes"),
    ("2 lb ground beef | 1 more lb | sorry, I meant 2 more lb", "4 Ground beef"),
  )
  expect outcome(texts) == expected
}

const earlier_words =
  "6 limes|4 lemons|6 limes, 4 lemons|6 limes, 1 more lime|6 limes, skip the limes"
    + "|3 lemons, limes instead of lemons"

const corrections =
  "no wait, _|actually _|sorry, _|oops, I meant _|make that _|change that to _|_ instead"
    + "|I meant _, not OLD|_ instead of OLD more|wait, not OLD more, _|_, I mean.|Wait. _"

test "a corrected addition gives the same bag as if it had first been sent right" (
  counts: [Few; 3],
  is_corrected_twice: Bool,
  choices: [u8; 7],
) {
  earlier = one_of(earlier_words, choices[0])
  addition = one_of("N more limes|another N limes|add N more limes|N extra limes", choices[1])
  link = among([", ", ". ", " | ", " | thanks | "], choices[2])
  var texts = "{earlier} | {addition.replace("N", "{counts[0]}")}"
  last = if is_corrected_twice { 2 } else { 1 }
  for at in 1..=last {
    amount = one_of("N more|another N|N more limes|another N limes", choices[2 + at])
    texts += link
      + one_of(corrections, choices[4 + at])
        .replace("_", amount.replace("N", "{counts[at]}"))
        .replace("OLD", "{counts[at - 1]}")
  }

  expect outcome(texts) == outcome("{earlier} | {addition.replace("N", "{counts[last]}")}")
}

test "a corrected addition keeps its unit, or is as unclear as it would have been" {
  order =
    each("2 lb beef", "2 lb apples", "2 cans of beans", "a 5 lb bag of carrots", "a dozen eggs")
  (first, second) = (each("a few", "1", "2"), each("3", "6"))
  expect outcome("{order} | {first} more | no wait, {second} more")
    == outcome("{order} | {second} more")
}

test "correcting words with no comma before them still go with what follows" {
  link = each(" no wait, ", " sorry, ", " I mean, ", " no wait ")
  expect outcome("6 limes | 1 more lime | 2 more limes{link}3 more") == "10 Limes"
  expect outcome("6 limes | 1 more lime, 2 more instead, make that 3 more") == "9 Limes"
}

test "an addition may be corrected by taking it back, or by quoting it" {
  said = each(
    "scratch that, 3 more",
    "never mind, make it another 3 limes",
    "3 more limes instead of 2 more limes",
    "I meant 3 not 2",
    "change the 2 to 3",
    "I meant 3 limes, not 2",
    "change the limes from 2 to 3",
  )
  expect outcome("4 lemons, 6 limes | 2 more limes | {said}") == "4 Lemons, 9 Limes"
}

test "a quoted addition is corrected once its item has been chosen" {
  customer = answering("6 limes | 2 more limes | 4 lemons | I meant 3 not 2", "The limes")
  expect outcome_for(customer) == "9 Limes, 4 Lemons"
}

test "words that take back or quote something else don't correct an addition" {
  (said, expected) = each(
    ("I meant 10 not 8", "4 Lemons, 10 Limes"),
    ("actually just the 2 limes", "4 Lemons, 8 Limes, ?"),
    ("I meant 10 not 6", "4 Lemons, 10 Limes"),
    ("1 bacon, scratch that, 3 more limes", "4 Lemons, 11 Limes, 1 Bacon, ?"),
    ("scratch that, 3 more lemons", "7 Lemons, 8 Limes, ?"),
  )
  expect outcome("4 lemons, 6 limes | 2 more limes | {said}") == expected
}

test "a correction adds if the item has changed since its addition" {
  (between, expected) = each(
    ("make it 10", "13 Limes"),
    ("lemons instead of limes", "11 Lemons"),
    ("skip the limes | keep the limes", "11 Limes"),
    ("1 more if they're cheap", "11 Limes, ?"),
  )
  expect outcome("6 limes | 2 more limes | {between} | actually 3 more") == expected
}

test "a correction replaces its own item's addition, and no other's" {
  texts = "6 limes, 4 lemons | 2 more limes and 1 more lemon"
  expect outcome("{texts} | change the limes to 3 more limes") == "9 Limes, 5 Lemons"
  expect outcome("{texts} | actually 3 more limes and 2 more lemons") == "9 Limes, 6 Lemons"
  expect outcome("6 limes, 4 lemons | 2 more limes | actually 3 more lemons") == "8 Limes, 7 Lemons"
}

test "with no correcting words, both additions count" {
  said = each(
    "3 more",
    "oh and another 3",
    "sorry, and 3 more",
    "oh wait, also 3 more limes",
    "increase the limes by 3",
  )
  expect outcome("6 limes | 2 more limes | {said}") == "11 Limes"
  expect outcome("6 limes | 2 more limes | not enough, 3 more limes") == "11 Limes, ?"
}

test "a corrected addition on a condition waits, and then replaces the first" {
  texts = "6 limes | 2 more limes | make that 3 more if they're cheap"
  expect outcome(texts) == "8 Limes, ?"
  expect outcome_for(answering(texts, "Apply it")) == "9 Limes"
}
