// An addition that says what isn't wanted, as "one more bag of coffee, not decaf" does.
import ../rules/bag { bag_of }
import ../rules/customer { Customer }
import ../rules/helpers {
  Few, among, answering, asked, catalog, choosing, one_of, open_for, outcome, outcome_for, saying,
  substituting,
}
import ../rules/notes { notes_of }

test "ruling out a kind doesn't lose what was ordered before" {
  (texts, expected) = each(
    ("2 bags of coffee | one more bag of coffee, not decaf", "3 Ground coffee"),
    ("6 bananas | 2 more bananas (not green)", "8 Bananas"),
    ("4 avocados | and another 2 avocados, not the mushy ones", "6 Avocados"),
    ("2 lb beef | 1 more lb of beef, not frozen", "3 Ground beef"),
    ("a gallon of milk | another gallon of milk, not skim", "4 Whole milk"),
    ("6 limes | 2 more, not organic", "8 Limes"),
    ("6 limes | 2 more limes rather than organic", "8 Limes"),
    ("6 limes | 2 more limes instead of lemons", "8 Limes"),
  )
  expect outcome(texts) == expected
}

test "an 'add' that rules out a kind is asked about, as any other is" {
  texts = "2 bags of coffee | add a bag of coffee, not decaf"
  expect asked(texts)
    == "You mentioned coffee twice. Is that 1 bag in all, or on top of the 2 bags?"
  expect outcome_for(answering(texts, "On top")) == "3 Ground coffee"
}

test "an addition that rules out a kind can be corrected, and can correct another" {
  later = each(
    "one more bag of coffee, not decaf | actually 2 more",
    "one more bag of coffee | sorry, 2 more bags of coffee, not decaf",
  )
  expect outcome("2 bags of coffee | {later}") == "4 Ground coffee"
}

test "a 'not' still makes a swap, quotes an old amount, or goes with a correction" {
  (texts, expected) = each(
    ("6 limes, 3 lemons | 2 more limes instead of the lemons", "8 Limes"),
    ("6 limes | 3 more | I meant 2 more, not 3", "8 Limes"),
    ("2 bags of coffee | actually 3 bags of coffee, not decaf", "3 Ground coffee"),
    ("2 bags of coffee, not decaf", "2 Ground coffee"),
  )
  expect outcome(texts) == expected
}

// In each of these, N is a number, ITEM is the item, and _ is where something may be ruled out.
const additions =
  "N more ITEM_|another N ITEM_|N more_|and N extra ITEM please_|add N ITEM_|add N_|also N ITEM_"
    + "|N ITEM too_|Also, N ITEM_|add a bacon and N ITEM_|more ITEM_|increase the ITEM by N_"
    + "|sorry, N more ITEM_|N more ITEM_, thanks!|N more ITEM_ for the party|N more ITEM, fresh_"
    + "|N more ITEM_, if they're cheap|add N ITEM if they're cheap_|N more ITEM_, and bacon"
    + "|N more ITEM_ 2 bacon|scratch that, N more ITEM_|N more ITEM_ no wait, 3 more"

const ways_to_rule_out =
  ", not KIND| not KIND| (not KIND)| - not KIND| but not KIND| and not KIND|, just not KIND"
    + "| instead of KIND|, rather than KIND|, not KIND and not stale|. Not KIND"
    + "|, not KIND nor stale| that are not KIND"

// The customers below order none of these, though some have a word of what they do order.
const kinds =
  "organic|the mushy ones|lemons|the lemons|3 lemons|decaf ITEM|the big ITEM|ripe|green or brown"
    + "|frozen|the red ones|oat milk|the ones that are on sale|a cheap one|the 18 oz kind"
    + "|extra strong|2 percent|the one on sale|ones that are too green"

// The bag, and each question with its answers. A question may quote the words that are `left_out`.
fn heard(customer: Customer, left_out: Str) -> List<Text> {
  [outcome_for(customer)]
    + open_for(customer)
      .map(it => "{it.text} {it.choices.map(choice => choice.label).join(", ")}")
      .map(it => it.replace(left_out.trim_suffix(")"), "").replace(")", ""))
}

test "ruling out what was never ordered changes neither the bag nor the questions" (
  counts: [Few; 2],
  choices: [u8; 7],
) {
  item = one_of("limes|bananas|avocados|bagels|mangoes", choices[0])
  earlier = one_of(
    "N ITEM|N ITEM, 1 more|2 red onions, a bag of frozen peas, a gallon of milk, N ITEM"
      + "|N ITEM, 1 bacon|N ITEM, skip the ITEM|hello",
    choices[1],
  ).replace("N", "{counts[0]}")
  addition = one_of(additions, choices[2]).replace("N", "{counts[1]}")
  later = among(["", " | actually 3 more", " | make it 5", " | scratch that, 2 more"], choices[3])
  texts = "{earlier} | {addition}{later}".replace("ITEM", item)
  kind = one_of(kinds, choices[5])
  words = one_of(ways_to_rule_out, choices[4]).replace("KIND", kind).replace("ITEM", item)

  // These are the ones that were ordered, and show that the addition isn't of bacon.
  if kind == "the big ITEM" and earlier.ends_with("bacon") and not addition.contains("ITEM") {
    return
  }

  var plain = saying(texts.replace("_", "")), fuller = saying(texts.replace("_", words))
  for _ in 0..2 {
    expect heard(fuller, words) == heard(plain, words)

    labels = open_for(plain).flat_map(it => it.choices).map(it => it.label)
    if labels.is_empty() { break }

    at = Int(choices[6]) % labels.size
    fuller = choosing(fuller, open_for(fuller).flat_map(it => it.choices)[at].label)
    plain = choosing(plain, labels[at])
  }
}

test "what an addition rules out is beside its item" (choices: [u8; 3]) {
  addition = one_of("2 more limes|2 more|add 2 limes|2 more limes, fresh", choices[0])
  kind = one_of(kinds, choices[1]).replace("ITEM", "limes")
  words = one_of(ways_to_rule_out, choices[2]).replace("KIND", kind)
  bag = bag_of(saying("6 limes | {addition}{words}"), catalog, [])
  [pick] = bag.picks() else panic("only limes were ordered")
  notes = notes_of([bag]).filter(it => it.product is not none)
  expect (pick.history.map(it => it.words()) + notes.map(it => it.quote.words)).any(
    it => it.contains(kind)
  )
}

test "what's ruled out may come first, or before the item's name" {
  addition =
    each("instead of lemons, 2 more", "not organic: 2 more limes", "2 more (not big) limes")
  expect outcome("6 limes | {addition}") == "8 Limes"
  expect outcome("6 bananas, 3 limes | 2 more (not green) bananas") == "8 Bananas, 3 Limes"
}

test "another kind of the same thing hasn't been ordered" {
  (texts, expected) = each(
    ("a gallon of milk | another gallon, not 2% milk", "4 Whole milk"),
    ("1 milk, 1 oat milk | another oat milk, not the almond milk", "1 Whole milk, 2 Oat milk"),
    ("2 lb onions | 2 more lb, not the red onions", "2 Yellow onions"),
    ("2 jars of peanut butter | one more jar, not butter", "3 Peanut butter"),
    ("2 cans of tomatoes | 1 more can, not fresh tomatoes", "3 Diced tomatoes"),
    ("2 loaves of bread | 1 more loaf of bread, not sourdough", "?"),
  )
  expect outcome(texts) == expected
}

test "an item that's on the list is still swapped or asked about, by any of its names" {
  (texts, expected) = each(
    ("6 limes, 3 lemons, 2 more limes, not lemons", "8 Limes"),
    ("6 limes, 3 lemons | add 2 limes instead of the lemons, not organic", "8 Limes"),
    ("6 limes, 3 lemons | 2 more limes. Not the lemons", "8 Limes"),
    ("6 limes, 2 lb beef | 2 more limes instead of hamburger meat", "8 Limes"),
    ("6 limes, 1 bacon | 2 more, not the big limes", "8 Limes, 1 Bacon"),
    ("6 limes, 2 mangoes | 2 more limes instead of the mangoes", "8 Limes"),
    ("2 lb beef, 2 lb chicken thighs | 1 more lb of beef instead of the chicken", "3 Ground beef"),
    ("2 red onions, 2 lb onions | 2 more lb of onions instead of the red ones", "2 Yellow onions"),
    ("6 limes, 3 lemons | 2 more limes instead of the lemmons", "6 Limes, 3 Lemons, ?"),
    ("6 limes, 3 lemons | 2 more limes instead of oranges or lemons", "6 Limes, 3 Lemons, ?"),
    ("6 limes, 2 red onions | 2 more limes instead of the onions", "6 Limes, 2 Red onions, ?"),
  )
  expect outcome(texts) == expected
}

test "a substitute is on the list too" {
  customer = saying("6 limes, 2 lb beef | hello")
  var later = substituting(customer, "Ground beef", "Bacon")
  later.reword(1, "2 more limes instead of the bacon")
  expect outcome_for(later) == "8 Limes"

  var twice = substituting(saying("6 limes, 3 lemons | hello"), "Lemons", "Limes")
  twice.reword(1, "2 more limes instead of the lemons")
  expect outcome_for(twice) == "8 Limes"
}

test "asking for more doesn't lower the amount when there's nothing left to swap" {
  (texts, expected) = each(
    ("3 lemons | limes instead of lemons | 2 more limes, not lemons", "5 Limes"),
    ("3 lemons | limes instead of lemons | 2 more, not lemons", "5 Limes"),
    ("3 lemons | limes instead of lemons | 1 more | sorry, 2 more limes, not lemons", "5 Limes"),
    ("3 lemons | limes instead of lemons | add 2 limes, not lemons", "2 Limes, ?"),
    ("3 lemons, skip the lemons, 6 limes | 2 more, not lemons", "8 Limes"),
    ("the last lemons were bad. 6 limes | 2 more limes, not lemons", "8 Limes, ?"),
    ("6 limes | swap the lemons for 2 more limes", "8 Limes"),
    ("6 limes | 2 more | 3 more limes, not 2 like I said", "9 Limes"),
    ("a gallon of milk | another gallon of whole milk, not milk", "4 Whole milk"),
    ("2 lb beef | add 1 lb of beef, not 80/20", "1 Ground beef, ?"),
  )
  expect outcome(texts) == expected
}

fn limes_for(customer: Customer) -> i128 {
  picks = bag_of(customer, catalog, []).picks()
  picks.filter(it => it.purchase.product.name == "Limes").sum(it => it.purchase.count)
}

test "asking for more limes adds them or is asked about, whatever has become of the lemons" (
  counts: [Few; 2],
  has_substitute: Bool,
  choices: [u8; 4],
) {
  earlier = one_of(
    "N limes|N limes, 3 lemons|N lemons, limes instead of lemons|3 lemons, skip the lemons, N limes"
      + "|N limes, 3 lemons, swap the lemons for limes|the lemons were bad. N limes|N lemons"
      + "|N limes, 3 meyer lemons, 2 key limes|3 lemons, swap them for bacon. N limes",
    choices[0],
  )
  var customer = saying("{earlier.replace("N", "{counts[0]}")} | hello")

  // Once limes stand in for the only lemons, there's nothing else that "more limes" could add to.
  if has_substitute and earlier == "N lemons" {
    customer = substituting(customer, "Lemons", "Limes")
  }

  before = limes_for(customer)
  said = one_of(
    "N more limes, not X|another N limes instead of X|N extra limes rather than X"
      + "|swap X for N more limes|change X to another N limes|actually N more limes (not X)",
    choices[1],
  )
  other = one_of("lemons|the lemons|meyer lemons|the big lemons|key limes|mangoes", choices[2])
  customer.reword(1, said.replace("N", "{counts[1]}").replace("X", other))
  expect limes_for(customer) >= before

  if open_for(customer).last_where(it => it.quote.message == 1) is some(question) {
    choice = question.choices[Int(choices[3]) % question.choices.size]
    customer.decide(question.quote, choice.decision)
    expect limes_for(customer) >= before
  } else {
    expect limes_for(customer) == before + counts[1]
  }
}
