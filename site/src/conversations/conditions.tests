// Skips, swaps and amounts on a condition, and then conditions that come late or have no "if".
import ../reading/requests { read_messages }
import ../rules/bag { bag_of }
import ../rules/helpers {
  Few, Manner, among, answering, asked, catalog, choosing, offered, one_of, open_for, outcome,
  outcome_for, pressing, saying, sending,
}
import ../rules/trace { pieces_of }

test "an item that's to be skipped on a condition stays, with a question" {
  said = each(
    "4 avocados | skip the avocados if they aren't ripe",
    "4 avocados | don't get avocados unless they're ripe",
    "4 avocados | if they're hard skip the avocados",
    "4 avocados, skip if not ripe",
    "4 avocados | skip the avocados if it's not too late",
  )
  expect outcome(said) == "4 Avocados, ?"
}

test "another item's condition doesn't hold a cancellation back" {
  said = each(
    "get 3 peaches if they look good, and skip the eggs",
    "get 3 peaches if they look good and skip the eggs",
    "get 3 peaches if they have ripe ones, skip the eggs",
    "if they look good get 3 peaches, and skip the eggs",
    "skip the eggs, if they have peaches get 3",
    "skip the eggs, but if they look good, get 3 peaches",
    "3 peaches, skip the eggs, call me if there's a problem",
    "3 peaches, skip the eggs and let me know if there's a problem",
    "3 peaches, skip the eggs. If I'm out leave it by the door",
  )
  expect outcome("a dozen eggs | {said}") == "3 Peaches"
}

test "nothing comes off on a condition, and the outright cancellation beside it still counts" (
  manner: Manner,
  count: Few,
  choices: [u8; 4],
) {
  removal = one_of(
    "skip the limes|cancel the limes|don't get limes|no limes|take the limes off|drop the limes",
    choices[0],
  )
  condition = one_of(
    "if they're hard|unless they're ripe|if not ripe|if they don't look good|if they have bruises"
      + "|if they're more than $2 each|if they're hard or brown|if it's no trouble|if you can"
      + "|only if they're small|if the limes don't look good|if you can't find ripe ones"
      + "|if the total goes over 50 dollars|if they only have 2 limes|if the store is out of lemons",
    choices[1],
  )
  request = one_of("R C|R, C|R (C)|C R|C, R|C then R", choices[2])
    .replace("R", removal)
    .replace("C", condition)
  said = one_of("_, and skip the rice|skip the rice, and _|_. No rice|No rice. _", choices[3])

  customer = saying("{count} limes, 2 lb rice | {manner.around(said.replace("_", request))}")
  expect outcome_for(customer) == "{count} Limes, ?"
  shown = bag_of(customer, catalog, []).picks()[0].history[1].quote.words
  expect shown.contains(removal) and shown.contains(condition)
}

test "items that share a condition are each asked about, and settled apart" {
  said = each(
    "skip the lemons and limes if they're hard",
    "if they're hard, no lemons or limes",
    "skip the lemons if they're hard and the limes if they're soft",
  )
  texts = "4 lemons, 3 limes | {said}"
  expect outcome(texts) == "4 Lemons, 3 Limes, ?, ?"
  expect outcome_for(answering(texts, "Take off the lemons")) == "3 Limes, ?"
  expect outcome_for(answering(texts, "Keep the limes")) == "4 Lemons, 3 Limes, ?"
}

test "a condition may name the item" {
  expect asked("4 lemons, 3 limes | if the lemons are hard, skip them")
    == "You said “if the lemons are hard, skip them”. Should I still get the lemons?"
  expect asked("4 lemons, 3 limes | if they only have small lemons, skip them").ends_with("lemons?")
  expect asked("1 bag of peas, 1 lb beef, if it's frozen skip it").ends_with("beef?")
}

test "a condition outlasts a new amount, but not an outright answer" {
  texts = "3 limes | skip the limes if they're hard"
  expect outcome("{texts} | make it 6") == "6 Limes, ?"
  expect outcome_for(answering("{texts} | make it 6", "Take off the limes")) == ""
  expect outcome("{texts} | skip the limes") == ""
  expect outcome("{texts} | skip the limes | 2 limes") == "2 Limes"
  expect outcome("{texts} | don't skip the limes") == "3 Limes"
}

test "a condition that itself reads as a cancellation takes nothing off" {
  expect outcome("3 limes | 2 lemons, if you see no limes") == "3 Limes, 2 Lemons, ?"
}

test "an item isn't swapped for another on a condition either" {
  said = each(
    "swap the limes for lemons if they're hard",
    "if they're hard, get lemons instead of limes",
    "lemons instead if possible",
  )
  expect outcome("3 limes, {said}") == "3 Limes, ?"
}

test "a swap on a condition waits even if what it replaces isn't on the list" {
  said = each(
    "swap the peaches for 2 lemons if they're hard",
    "swap the peaches for 2 lb beef if they're hard",
    "2 lemons instead of peaches if possible",
  )
  expect outcome("3 limes, 4 lemons | {said}") == "3 Limes, 4 Lemons, ?"
}

test "a new amount isn't a swap, though it names its item twice" {
  expect outcome_for(answering("3 limes | 5 limes instead of 3 limes if they're good", "Apply it"))
    == "5 Limes"
}

test "an amount on a condition waits until the shopper applies it" {
  (said, applied) = each(
    ("make it 4 lb if it's on sale", "4 Ground beef"),
    ("get another pound if it's on sale", "3 Ground beef"),
  )
  texts = "2 lb ground beef | {said}"
  expect outcome(texts) == "2 Ground beef, ?"
  expect outcome_for(answering(texts, "Apply it")) == applied
  expect outcome_for(answering(texts, "Keep things as they are")) == "2 Ground beef"
}

const conditions = "if they're on sale|unless they're small|if they have enough|if you can"
  + "|only if they look good|if they're not expensive|if not too expensive|if they're under $2"
  + "|if the limes look good|unless the store is out of peaches|if they're big or ripe"

test "no amount changes on a condition, and applying it does what the plain words would" (
  manner: Manner,
  count: Few,
  choices: [u8; 3],
) {
  change = one_of(
    "make it N|make the limes N|actually N limes|change the limes to N|N more|another N limes"
      + "|get N more limes|increase the limes by N|change it from 20 to N|N limes instead of 20"
      + "|make that N limes",
    choices[0],
  ).replace("N", "{count}")
  condition = one_of(conditions, choices[1])
  said = one_of("R C|R, C|R (C)|C, R|C then R|R, but C|R, for the party, C", choices[2])
    .replace("R", change)
    .replace("C", condition)

  order = "2 lb rice, 20 limes"
  texts = "{order} | {manner.around(said)}"
  expect outcome(texts) == "1 Jasmine rice, 20 Limes, ?"
  shown = bag_of(saying(texts), catalog, []).picks()[1].history[1].words()
  expect shown.contains(change) and shown.contains(condition)
  expect outcome_for(answering(texts, "Apply it")) == outcome("{order} | {change}")
  expect outcome_for(answering(texts, "Keep things as they are")) == outcome(order)
}

test "a new item is listed, whatever its condition" {
  said = each(
    "3 peaches if they look good",
    "if they look good, get 3 peaches",
    "actually 3 peaches, if they look good",
    "peaches, 3 if they look good",
  )
  expect outcome("2 limes | {said}") == "2 Limes, 3 Peaches"
}

test "another request's condition doesn't hold an amount back" {
  said = each(
    "make it 4 lb and get 3 peaches if they look good",
    "make it 4 lb, and 3 peaches if they look good",
    "3 peaches if they look good, and make the beef 4 lb",
    "make it 4 lb, if they have peaches get 3",
    "if they look good, get 3 peaches, make the beef 3 lb, make that 4 lb",
    "make it 4 lb. If I'm out leave it by the door. 3 peaches",
  )
  expect outcome("2 lb beef | {said}") == "4 Ground beef, 3 Peaches"
  expect outcome("2 limes, if they have them, 3 lemons, make it 5") == "2 Limes, 5 Lemons"
  expect outcome("3 limes | make it 5, if they're out get lemons") == "5 Limes"
  expect outcome("4 lemons, if they're out, get 3 extra limes") == "4 Lemons, ?"
}

test "an item that's asked for again on a condition may be instead or on top" {
  texts = "6 limes | {each("8 limes if they're on sale", "if they're on sale, also 8 limes")}"
  expect outcome(texts) == "6 Limes, ?"
  expect outcome_for(answering(texts, "Apply it instead")) == "8 Limes"
  expect outcome_for(answering(texts, "Apply it on top")) == "14 Limes"
}

test "saying which item an amount is for doesn't settle its condition" {
  (said, applied) = each(("make it 8 if the lemons look good", 8), ("add 2 if they're on sale", 6))
  customer = answering("4 lemons, 3 limes | {said}", "The lemons")
  expect outcome_for(customer) == "4 Lemons, 3 Limes, ?"
  expect outcome_for(choosing(customer, "Apply it")) == "{applied} Lemons, 3 Limes"
}

test "each condition is settled by itself" {
  both = "4 lemons, 3 limes | make the lemons 8 and the limes 5 if they're on sale"
  expect outcome(both) == "4 Lemons, 3 Limes, ?, ?"
  expect outcome_for(answering(both, "Apply it")) == "8 Lemons, 3 Limes, ?"

  texts = "3 limes | skip them if they're hard | 2 more if they're small | 4 more if they're cheap"
  expect outcome(texts) == "3 Limes, ?, ?, ?"
  expect outcome_for(answering(texts, "Keep things as they are")) == "3 Limes, ?, ?"
  expect outcome_for(answering(texts, "Keep the limes")) == "3 Limes, ?, ?"
  expect outcome_for(answering(texts, "Take off the limes")) == ""
}

test "an amount waits until the customer gives one outright" {
  texts = "3 limes | 2 more if they're small"
  expect outcome("{texts} | make it 6") == "6 Limes"
  expect outcome("{texts} | 1 more") == "4 Limes, ?"
  expect outcome("{texts} | skip the limes") == ""
  expect outcome("{texts} | skip the limes | don't skip the limes") == "3 Limes, ?"
  expect offered("{texts} | cancel those").has("Undo “2 more if they're small”")

  swapped = "4 lemons, {texts} | lemons instead of limes"
  expect outcome(swapped) == "7 Lemons, ?"
  expect outcome_for(answering(swapped, "Apply it")) == "9 Lemons"
}

test "an addition that gives no amount is asked about on a condition too" {
  expect outcome("3 limes | {each("get more", "double it", "more limes")} if they're small")
    == "3 Limes, ?"
}

test "a skip is on a condition if that comes in the next message, or if it's only a maybe" {
  said = each(
    "skip the avocados | unless they're ripe",
    "maybe skip the avocados",
    "I might skip the avocados",
    "should I skip the avocados?",
  )
  expect outcome("4 avocados | {said}") == "4 Avocados, ?"
  expect outcome("4 avocados | can you skip the avocados?") == ""
}

// What's bought, and the buttons that are offered.
fn state_after(texts: Str) -> Text { "{outcome(texts)}: {offered(texts).join(", ")}" }

test "an afterthought counts as it would in the same breath" (manner: Manner, choices: [u8; 3]) {
  request = one_of(
    "skip the limes|no limes|skip the limes and lemons|make it 8|2 more limes|8 limes"
      + "|peaches instead of limes|cancel the whole order",
    choices[0],
  )
  condition = one_of(
    "unless they're ripe|if they're on sale|only if they're small|if you can"
      + "|unless the limes look good|unless they're big or ripe|if they are on sale this week",
    choices[1],
  )
  afterthought =
    one_of("_|Oh, _|but _|(_)|_, thanks!|Sorry, _.", choices[2]).replace("_", condition)

  order = "4 lemons, 3 limes"
  texts = "{order} | {manner.around(request)} | {afterthought}"
  expect outcome(texts).starts_with("4 Lemons, 3 Limes, ?")
  expect state_after(texts) == state_after("{order} | {manner.around("{request}, {condition}")}")
}

test "a maybe is like an 'if', and holds back no other request" (manner: Manner, choices: [u8; 3]) {
  request = one_of(
    "skip the limes|cancel the limes|take the limes off|drop the limes|leave out the limes"
      + "|skip the limes and lemons|skip 2 of the limes",
    choices[0],
  )
  hedged = one_of(
    "maybe _|I might _|should I _?|should we just _?|we might have to _|maybe, _|_, maybe"
      + "|I think maybe we should _|perhaps _",
    choices[1],
  ).replace("_", request)
  said = one_of("_. No rice|No rice. _|skip the rice, and _", choices[2])

  order = "2 lb rice, 4 lemons, 3 limes"
  texts = "{order} | {manner.around(said.replace("_", hedged))}"
  expect outcome(texts).starts_with("4 Lemons, 3 Limes, ?")
  expect state_after(texts) == state_after("{order} | No rice | {request} if they're hard")
}

test "an afterthought shows beside its item, and its answer goes when it does" {
  (request, keeping, outright) = each(
    ("skip the limes", "Keep the limes", ""),
    ("make it 8", "Keep things as they are", "8 Limes"),
    ("8 limes", "Keep things as they are", "8 Limes, ?"),
  )
  var customer = answering("3 limes | {request} | only if they're small", keeping)
  expect outcome_for(customer) == "3 Limes"
  bag = bag_of(customer, catalog, [])
  expect bag.picks()[0].history[1].words() == "{request} … only if they're small"
  for message in customer.messages {
    expect pieces_of(message, bag).map(it => it.text).join("") == message.text
  }

  customer.remove_message(2)
  expect outcome_for(customer) == outright
}

test "an earlier answer doesn't settle a condition that comes after it" {
  customer = answering("3 limes | 8 limes", "8 in all")
  expect outcome_for(sending(customer, "if they're on sale")) == "3 Limes, ?"
}

test "a next message that says more than a condition stands by itself" {
  (next, expected) = each(
    ("if they look good, get 3 peaches", "3 Peaches"),
    ("if I'm out leave it by the door", ""),
    ("if it's raining leave it by the door", ""),
    ("if they're out get lemons", ""),
    ("if you see mangoes", "?"),
    ("maybe 3 peaches", "3 Peaches"),
  )
  expect outcome("3 limes | skip the limes | {next}") == expected
}

const pieces: List<Text> = [
  "make it 8",
  "2 more",
  "get 2 more lemons",
  "5 limes",
  "skip the limes",
  "maybe",
  "if",
  "unless",
  "you can",
  "they're",
  "on sale",
  "if not",
  "only",
  "not 3",
  "never mind",
  "cancel the order",
  "those",
  "limes instead of lemons",
  "x2",
  "eggs",
  "for the party",
  "and",
  ",",
  ",",
  ".",
  " | ",
  " | ",
]

test "however requests and conditions run together, each answer settles its own question" (
  choices: [u8; 7],
) {
  said = choices.map(it => among(pieces, it)).join(" ")
  customer = saying("4 lemons, 3 limes | {said}")
  requests =
    read_messages(customer.messages, customer.name, catalog).filter(it => it.intent != :chat)
  expect Set.of(requests.map(it => it.quote)).size == requests.size

  for question in open_for(customer) {
    for choice in question.choices {
      expect not open_for(pressing(customer, choice)).has(question)
    }
  }
}

test "an amount inside another's condition is answered by itself" {
  texts = "4 lemons, 3 limes | make the limes 8 if you can get 2 more lemons"
  expect outcome_for(answering(texts, "Apply it")) == "4 Lemons, 8 Limes, ?"
}
