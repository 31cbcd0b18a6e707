// Whole conversations, from a customer's words to what's bought and what's asked.
import ./bag { bag_of }
import ./helpers {
  Few, Manner, answering, asked, catalog, choosing, id_of, offered, one_of, open_for, outcome,
  outcome_for, pressing, saying, sending,
}

test "the amount after 'to' replaces the earlier one" {
  expect outcome("6 apples, 3 limes | change the apples from 6 to 10")
    == "10 Honeycrisp apples, 3 Limes"
  expect outcome("6 apples | Reduce the apples from 6 to 4") == "4 Honeycrisp apples"
  expect outcome("2 lb onions | can you increase the onions from 2 to 5 pounds")
    == "3 Yellow onions"
}

test "an increase by some amount adds, and a reduction is asked about" {
  expect outcome("6 apples | increase the apples by 2") == "8 Honeycrisp apples"
  expect asked("6 apples | reduce the apples by 2") == "How many honeycrisp apples would you like?"
}

test "a new amount takes effect, whatever is said of the old one" (
  manner: Manner,
  before: Few,
  after: Few,
  choices: [u8; 4],
) {
  verb = one_of("change|reduce|increase|decrease|bump|cut|up|lower|raise|drop|switch", choices[0])
  from = one_of(
    "| from {before}| from 7| from {before} limes| from a few| from 5-6| from what I said| {before}",
    choices[1],
  )
  to = one_of("to|up to|down to|to just|to about", choices[2])
  why = one_of("| for the party| if they're good", choices[3])
  said = manner.around("{verb} the limes{from} {to} {after}{why}")
  var customer = saying("{before} limes, 1 lb beef | {said}")
  if why.starts_with(" if") { customer = choosing(customer, "Apply it") }
  expect outcome_for(customer) == "{after} Limes, 1 Ground beef"
}

test "a step up is like asking for more, and a step down is like taking some off" (
  manner: Manner,
  step: Few,
  is_weighed: Bool,
  verb: u8,
) {
  unit = if is_weighed { " lb" } else { "" }
  order = "20{unit} apples, 3 limes"
  up = manner.around("{one_of("increase|bump|up|raise", verb)} the apples by {step}{unit}")
  down =
    manner.around("{one_of("reduce|decrease|cut|lower|drop", verb)} the apples by {step}{unit}")
  expect outcome("{order} | {up}") == outcome("{order} | {step}{unit} more apples")
  expect asked("{order} | {down}") == asked("{order} | take {step}{unit} apples off")
}

test "however a correction is worded, the old amount never quietly stands" {
  verb = each("change", "increase", "reduce", "drop", "make", "actually", "2 more limes and")
  tail = each(
    " from 6 to 10",
    ", from 6 to 10",
    " from 6-10",
    " from 6 → 10",
    " to 0",
    " from 6 to none",
    " by 2",
    ", by 2",
    " by half",
    " by 50%",
    " by 2x",
    " by 2 to 8",
    " for the pie to 10",
  )
  customer = saying("6 apples, 3 limes | {verb} the apples{tail}")
  expect not outcome_for(customer).starts_with("6 ") or not open_for(customer).is_empty()
}

test "a correction's item may come after 'from', and its amount may be none" {
  expect outcome("6 lemons, 3 limes | change from 6 lemons to 10") == "10 Lemons, 3 Limes"
  expect outcome("6 lemons, 3 limes | change from 6 to 4 lemons") == "4 Lemons, 3 Limes"
  expect outcome("6 lemons | drop the lemons from 6 lemons to 1") == "1 Lemons"
  expect outcome("6 lemons, 3 limes | change the lemons from 6 to 0") == "3 Limes"
  expect outcome("6 lemons, 3 limes | make the lemons 0") == "3 Limes"
}

test "a step that doesn't say how much to add is asked about" {
  step = each("by half", "by 50%", "by 10 percent", "by 2x", "by 2 to 8", "down by 2")
  expect asked("6 limes | bump the limes {step}") == "How many limes would you like?"
}

test "a time or a range isn't a correction" {
  expect outcome("3 limes | sorry, I'm out from 5 to 6") == "3 Limes"
  expect outcome("3 limes | actually I need the limes by 5") == "3 Limes"
  expect outcome("3 limes | the limes by 5 please") == "3 Limes"
  expect outcome("the butter for my party of 8") == "1 Butter, ?"
  expect outcome("3 limes | get from 4 to 6 lemons") == "3 Limes, 6 Lemons"
}

test "asking not to skip an item keeps it, or brings it back" {
  for verb in ["skip", "cancel", "drop", "change"] {
    expect outcome("a dozen eggs | please don't {verb} the eggs") == "1 Large eggs"
  }

  expect outcome("a dozen eggs | actually don't skip the eggs") == "1 Large eggs"
  expect outcome("a dozen eggs | skip the eggs | actually don't skip the eggs") == "1 Large eggs"
}

test "skipping one item and not another takes off just the first" {
  expect outcome("6 apples, 3 limes | skip the apples, not the limes") == "3 Limes"
}

test "an item that's to be kept ends up at the amount that it had" (
  manner: Manner,
  count: Few,
  was_off: Bool,
  choices: [u8; 2],
) {
  negation = one_of(
    "don't|do not|never|don't ever|no need to|I don't want you to|I didn't mean to|make sure not to",
    choices[0],
  )
  removal = one_of(
    "skip _|cancel _|drop _|remove _|scratch _|leave out _|take _ off|take off _|change or cancel _",
    choices[1],
  )
  said = manner.around("{negation} {removal.replace("_", "the limes")}")
  between = if was_off { "skip the limes" } else { "thanks" }
  expect outcome("{count} limes, 2 more limes, 4 lemons | {between} | {said}")
    == "{count + 2} Limes, 4 Lemons"
}

test "a change that's not to be made isn't made" {
  change = each(
    "change the limes",
    "change them",
    "change the limes to 9",
    "reduce the limes by 2",
    "replace the limes",
    "swap the limes for peaches",
  )
  expect outcome("4 lemons, 3 limes | don't {change}") == "4 Lemons, 3 Limes"
}

test "what a cancellation spares stays as it was, and the rest comes off" {
  verb = each("skip", "cancel", "drop", "take off", "don't get", "never mind")
  (items, left) = each(("the peaches", "4 Lemons, 3 Limes"), ("the peaches and lemons", "3 Limes"))
  link = each(
    ", not",
    " not",
    " but not",
    ", but not",
    ", just not",
    " but please not",
    " and not",
    ". Not",
    " instead of",
  )
  expect outcome("6 peaches, 4 lemons, 3 limes | {verb} {items}{link} the limes") == left
}

test "where it isn't clear what's to come back, that's asked" {
  said = each("don't change the limes", "4 lemons, don't cancel that", "don't skip the milk")
  expect outcome("3 limes | skip the limes | {said}").trim_prefix("4 Lemons, ") == "?"
}

test "some words only look like a request to keep" {
  said = each(
    "don't get the limes",
    "no, skip the limes",
    "don't forget to skip the limes",
    "skip the limes, not needed",
  )
  expect outcome("3 limes | {said}") == ""
}

test "an item that's to be skipped on a condition stays, with a question" {
  said = each(
    "4 avocados | skip the avocados if they aren't ripe",
    "4 avocados | don't get avocados unless they're ripe",
    "4 avocados | if they're hard skip the avocados",
    "4 avocados, skip if not ripe",
    "4 avocados | skip the avocados if it's not too late",
  )
  expect outcome(said) == "4 Avocados, ?"
}

test "another item's condition doesn't hold a cancellation back" {
  said = each(
    "get 3 peaches if they look good, and skip the eggs",
    "get 3 peaches if they look good and skip the eggs",
    "get 3 peaches if they have ripe ones, skip the eggs",
    "if they look good get 3 peaches, and skip the eggs",
    "skip the eggs, if they have peaches get 3",
    "skip the eggs, but if they look good, get 3 peaches",
    "3 peaches, skip the eggs, call me if there's a problem",
    "3 peaches, skip the eggs and let me know if there's a problem",
    "3 peaches, skip the eggs. If I'm out leave it by the door",
  )
  expect outcome("a dozen eggs | {said}") == "3 Peaches"
}

test "nothing comes off on a condition, and the outright cancellation beside it still counts" (
  manner: Manner,
  count: Few,
  choices: [u8; 4],
) {
  removal = one_of(
    "skip the limes|cancel the limes|don't get limes|no limes|take the limes off|drop the limes",
    choices[0],
  )
  condition = one_of(
    "if they're hard|unless they're ripe|if not ripe|if they don't look good|if they have bruises"
      + "|if they're more than $2 each|if they're hard or brown|if it's no trouble|if you can"
      + "|only if they're small|if the limes don't look good|if you can't find ripe ones"
      + "|if the total goes over 50 dollars|if they only have 2 limes|if the store is out of lemons",
    choices[1],
  )
  request = one_of("R C|R, C|R (C)|C R|C, R|C then R", choices[2])
    .replace("R", removal)
    .replace("C", condition)
  said = one_of("_, and skip the rice|skip the rice, and _|_. No rice|No rice. _", choices[3])

  customer = saying("{count} limes, 2 lb rice | {manner.around(said.replace("_", request))}")
  expect outcome_for(customer) == "{count} Limes, ?"
  shown = bag_of(customer, catalog, []).picks()[0].history[1].quote.words
  expect shown.contains(removal) and shown.contains(condition)
}

test "an item isn't swapped for another on a condition either" {
  said = each(
    "swap the limes for lemons if they're hard",
    "if they're hard, get lemons instead of limes",
    "lemons instead if possible",
  )
  expect outcome("3 limes, {said}") == "3 Limes, ?"
}

test "a swap on a condition waits even if what it replaces isn't on the list" {
  said = each(
    "swap the peaches for 2 lemons if they're hard",
    "swap the peaches for 2 lb beef if they're hard",
    "2 lemons instead of peaches if possible",
  )
  expect outcome("3 limes, 4 lemons | {said}") == "3 Limes, 4 Lemons, ?"
}

test "a new amount isn't a swap, though it names its item twice" {
  expect outcome_for(answering("3 limes | 5 limes instead of 3 limes if they're good", "Apply it"))
    == "5 Limes"
}

test "items that share a condition are each asked about, and settled apart" {
  said = each(
    "skip the lemons and limes if they're hard",
    "if they're hard, no lemons or limes",
    "skip the lemons if they're hard and the limes if they're soft",
  )
  texts = "4 lemons, 3 limes | {said}"
  expect outcome(texts) == "4 Lemons, 3 Limes, ?, ?"
  expect outcome_for(answering(texts, "Take off the lemons")) == "3 Limes, ?"
  expect outcome_for(answering(texts, "Keep the limes")) == "4 Lemons, 3 Limes, ?"
}

test "a condition may name the item" {
  expect asked("4 lemons, 3 limes | if the lemons are hard, skip them")
    == "You said “if the lemons are hard, skip them”. Should I still get the lemons?"
  expect asked("4 lemons, 3 limes | if they only have small lemons, skip them").ends_with("lemons?")
  expect asked("1 bag of peas, 1 lb beef, if it's frozen skip it").ends_with("beef?")
}

test "a condition outlasts a new amount, but not an outright answer" {
  texts = "3 limes | skip the limes if they're hard"
  expect outcome("{texts} | make it 6") == "6 Limes, ?"
  expect outcome_for(answering("{texts} | make it 6", "Take off the limes")) == ""
  expect outcome("{texts} | skip the limes") == ""
  expect outcome("{texts} | skip the limes | 2 limes") == "2 Limes"
  expect outcome("{texts} | don't skip the limes") == "3 Limes"
}

test "a correction 'for' another item on the list changes neither, and offers both" {
  ending = each("", ", not the carrots")
  texts = "2 lb onions, 1 lb carrots | make it 5 lb for the onions{ending}"
  expect outcome(texts) == "1 Yellow onions, 1 Carrots, ?"
  expect offered(texts) == ["The onions", "The carrots", "It's just a note"]
  expect outcome_for(answering(texts, "The onions")) == "3 Yellow onions, 1 Carrots"
  expect outcome_for(answering(texts, "The carrots")) == "1 Yellow onions, 5 Carrots"
}

test "a correction 'for' anything else goes ahead" {
  said = each(
    "make it 5 for the party",
    "make it 5 lb for the carrots",
    "make it 5 lb for the spaghetti",
    "make it 5 lb for the onion soup",
    "make the carrots 5 lb for the onions",
  )
  expect outcome("2 lb onions, 1 lb carrots | {said}") == "1 Yellow onions, 5 Carrots"
}

test "a correction never quietly changes another item than the one it names" (
  manner: Manner,
  count: Few,
  choices: [u8; 3],
) {
  correction = one_of(
    "make it N lb|make that N|actually N pounds|no wait, N lb|change it to N lb|N lb instead of 2"
      + "|change it from 2 to N lb|increase it by N lb|another N lb",
    choices[0],
  ).replace("N", "{count}")
  item = one_of("the onions|onions|my red onions|the pasta|the 2 lb of onions", choices[1])
  said = one_of("C for I|C, for I|for I C|for I, C|C for I tonight|C for I if you can", choices[2])
    .replace("C", correction)
    .replace("I", item)

  texts = "2 lb red onions, 1 lb spaghetti, 1 lb carrots | {manner.around(said)}"
  expect outcome(texts) == "4 Red onions, 1 Spaghetti, 1 Carrots, ?"
  named = if item == "the pasta" { "The spaghetti" } else { "The red onions" }
  expect offered(texts).has(named) and offered(texts).has("The carrots")
}

test "an item that's named only to be left alone is left alone" {
  said = each(
    "skip the lemons, but please not the limes",
    "skip the lemons, just the limes please",
    "not the limes, skip the lemons",
    "no lemons, not the limes",
    "don't take the lemons and limes off",
    "don't you dare skip the limes",
    "change the lemons from 6 to 10, not the limes",
    "make the lemons 10, not the limes",
  )
  expect outcome("3 limes, 6 lemons | {said}").starts_with("3 Limes")
}

test "small words and word order don't change which item gets which amount" {
  order = "6 lemons, 3 limes"
  expect outcome("{order} | drop the lemons from 6 to just 4") == "4 Lemons, 3 Limes"
  expect outcome("{order} | increase the lemons by about 2") == "8 Lemons, 3 Limes"
  expect outcome("{order} | increase by 2 lemons") == "8 Lemons, 3 Limes"
  expect outcome("{order} | change it to 0 for the lemons") == "6 Lemons, 3 Limes, ?"
  expect offered("{order} | make it 0 for the lemons")
    == ["Take off the lemons", "Take off the limes", "It's just a note"]
}

test "a condition that itself reads as a cancellation takes nothing off" {
  expect outcome("3 limes | 2 lemons, if you see no limes") == "3 Limes, 2 Lemons, ?"
}

test "an answer about an item that has gone isn't used for another" {
  (said, label) = each(
    ("skip the citrus", "Take them all off"),
    ("don't cancel my order", "Take off the limes"),
    ("cancel my order", "Take them all off"),
    ("double that", "The limes"),
    ("peaches instead if possible", "The limes"),
  )
  var customer = answering("3 limes | 4 lemons | {said}", label)
  if each(true, false) { customer.remove_message(0) } else { customer.reword(0, "Hello") }
  expect outcome_for(customer) == "4 Lemons, ?"
}

test "leaving an item off doesn't take off another that its words come to be about" {
  var customer = answering("3 limes | 4 mangoes | make that 5", "Leave it off")
  customer.reword(1, "6 mangoes")
  expect outcome_for(customer) == "3 Limes"
  customer.remove_message(1)
  expect outcome_for(customer) == "5 Limes"
}

test "leaving off a product takes off each item that came to it" {
  var customer = saying("2 lb peaches, 3 lemons | make that 4")
  lemons = bag_of(customer, catalog, []).order.lines[1].first_quote()
  customer.decide(lemons, :product(id_of("Peaches")))
  choice = open_for(customer)[0].choices[0]
  expect choice.quotes.size == 2 and outcome_for(pressing(customer, choice)) == ""
}

test "an item that another was swapped for is corrected as a whole" {
  texts = "3 lemons, 2 limes | limes instead of lemons"
  expect outcome(texts) == "5 Limes"
  expect outcome("{texts} | make the limes 4") == "4 Limes"
  expect outcome("{texts} | skip the limes") == ""
  expect outcome("{texts} | skip the limes | don't skip the limes") == "5 Limes"
  expect outcome("{texts} | peaches instead of limes") == "5 Peaches"
}

test "an item that's added from a question joins the one on the list" {
  var customer = answering("3 limes | the 2 limes are for Sam", "Add limes")
  expect outcome_for(customer) == "5 Limes"
  customer = sending(customer, "make the limes 4")
  expect outcome_for(customer) == "4 Limes"
}

test "an unknown item is asked about, though it follows what it's for" {
  expect asked("For the party 3 mangoes") == asked("3 mangoes")
  expect asked("For the party a mango") == asked("a mango")
  expect outcome("For the party mangoes x3") == "?"
}

test "an item counts the same with or without a comma after its purpose" (
  manner: Manner,
  choices: [u8; 4],
) {
  before = one_of("|2 lemons |2 lemons, ", choices[0])
  purpose = one_of(
    "for the party|for Sam|for tonight|for me|for the 2 kids|to make salsa|from the deli",
    choices[1],
  )
  amount = one_of("3 _|three ripe _|a couple of _|some _|2x _|2 lb _|a few _", choices[2])
  item = amount.replace("_", one_of("mangoes|limes|dragon fruit", choices[3]))

  (run_on, set_off) = ("{before}{purpose} {item}", "{before}{purpose}, {item}")
  expect outcome(manner.around(run_on)) == outcome(manner.around(set_off))
  expect asked(manner.around(run_on)) == asked(manner.around(set_off))
}

test "a number in a purpose isn't an item" {
  purpose = each(
    "for my 3 boys",
    "for 4 people",
    "for the next 2 weeks",
    "for Friday 5 pm",
    "for baking 2 pies",
    "for the party at 5 sharp",
    "for the party a week from now",
  )
  expect outcome("3 limes{each(" ", ", ")}{purpose}") == "3 Limes"
}
