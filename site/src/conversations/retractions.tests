// Words such as "never mind", which name no item, and what comes before and after them.
import ../rules/bag { bag_of }
import ../rules/customer { Customer }
import ../rules/hearing { order_of }
import ../rules/helpers {
  Few, Manner, among, answering, asked, catalog, choosing, offered, one_of, open_for, outcome,
  outcome_for, saying, sending,
}
import ../rules/line { Line }

test "an amount after 'scratch that' is the last item's new amount" {
  expect outcome("6 apples, 3 limes, scratch that, 5") == "6 Honeycrisp apples, 5 Limes"
  expect outcome("2 lb onions, 1 lb carrots | scratch that, 3 lb") == "1 Yellow onions, 3 Carrots"
}

const retractions =
  "never mind|nvm|forget it|scratch that|skip that|nevermind|cancel that|take it off|make that 0"

test "an amount after such words does just what it does with 'make it'" (
  manner: Manner,
  count: Few,
  choices: [u8; 5],
) {
  order = one_of(
    "6 apples, 3 limes|2 lb onions, 1 lb carrots|2 lb onions, a gallon of milk|2 lb rice, 4 apples"
      + "|3 limes, a dozen eggs|4 lemons, 2 cans of beans|3 limes|6 apples, 3 limes, make it 4",
    choices[0],
  )
  amount = one_of("N|N lb|N cans|N gallons|just N|a few|N for the apples|N if you can", choices[1])
    .replace("N", "{count}")
  link = among([", ", ". ", " — ", " ", ", um, ", " | "], choices[2])
  opening = "{one_of(retractions, choices[3])}{link}"

  // Two numbers that run together, as in "make that 0 1 lb", are one unclear amount.
  if opening.ends_with("0 ") { return }

  said = manner.around("{opening}_")
  texts = "{order}{among([", ", " | "], choices[4])}{said}"

  (bare, full) = (texts.replace("_", amount), texts.replace("_", "make it {amount}"))
  expect outcome(bare) == outcome(full) and offered(bare) == offered(full)
}

test "an amount that begins a later message may be the reply to a question" {
  expect outcome("a few lemons, 3 limes | scratch that | 5") == "5 Lemons"
  expect outcome("a few lemons, 3 limes | scratch that, 5") == "5 Limes, ?"
  expect outcome("milk, 2 lb rice | scratch that | thanks | 6 lb")
    == "1 Whole milk, 3 Jasmine rice, ?"
}

test "an amount in a condition isn't a correction" {
  said = each("skip it if it's under 2 lb", "skip it, if it's under 2 lb")
  expect outcome("3 lb beef | {said}").starts_with("3 Ground beef, ?")
  expect not offered("3 lb beef | {said}").has("Apply it")
}

const three_items = "6 apples, 3 limes, a dozen eggs"

test "the last item stays if 'never mind' leads up to skipping another" {
  said = each("never mind, I don't need the apples", "Never mind. Skip the apples")
  texts = "{three_items} | {said}"
  expect outcome(texts) == "3 Limes, 1 Large eggs, ?"
  expect asked(texts).ends_with("Should I still get the eggs?")
  expect outcome_for(answering(texts, "Take off the eggs")) == "3 Limes"
  expect outcome_for(answering(texts, "Keep the eggs")) == "3 Limes, 1 Large eggs"
}

test "the last item stays if 'scratch that' leads up to another's new amount" {
  named = "{three_items} | scratch that, make it 8 apples"
  expect outcome(named) == "8 Honeycrisp apples, 3 Limes, 1 Large eggs, ?"
  expect asked(named) == "You said “scratch that”. Should I still get the eggs?"
  expect outcome_for(answering(named, "Take off the eggs")) == "8 Honeycrisp apples, 3 Limes"

  unnamed = "2 lb onions, a gallon of milk | scratch that, make it 3 lb"
  expect outcome(unnamed) == "2 Yellow onions, 2 Whole milk, ?"
  expect asked(unnamed) == "You said “scratch that”. Should I still get the milk?"
}

test "the last item comes off if no other that's ordered comes next" {
  expect outcome("6 apples, 3 limes | never mind") == "6 Honeycrisp apples"
  expect outcome("6 apples, 3 limes | never mind, skip the limes") == "6 Honeycrisp apples"
  expect outcome("6 apples, 3 limes | scratch that, 2 lemons") == "6 Honeycrisp apples, 2 Lemons"
  expect outcome("6 apples, 3 limes | never mind | skip the apples") == ""
}

// The milk is ordered last, and the peaches have been taken off.
const other_items = "2 peaches, no peaches, 6 apples, 2 lb onions"

const about_others =
  "skip the apples|no onions|I don't need the apples|make it 8 apples|change the apples to 4"
    + "|make it 3 lb|2 more apples|another pound|lemons instead of apples|swap the onions for rice"
    + "|8 apples|get the apples|don't skip the apples|keep the peaches|don't change the onions"
    + "|skip the apples if they're soft|no soft apples|we have onions|fewer apples|skip the citrus"
    + "|make it 4 for the apples|keep the apples cold|2 more apples and 3 lemons"

test "words that lead up to a request about another item add one question, and change nothing" (
  manner: Manner,
  choices: [u8; 4],
) {
  (words, next) = (one_of(retractions, choices[0]), one_of(about_others, choices[1]))
  link = one_of(", |. |! Oh well! |, and |\n|, nvm, ", choices[2])
  before = "{other_items}, a gallon of milk{among([", ", ". ", " | "], choices[3])}"
  texts = "{before}{manner.around("{words}{link}{next}")}"
  usual = outcome("{before}{next}")

  expect outcome(texts) == "{usual}, ?"
  expect bag_of(saying(texts), catalog, [])
    .picks()
    .any(it => it.purchase.product.name == "Whole milk" and it.history[1].words().ends_with(words))
  expect outcome_for(answering(texts, "Keep the milk")) == usual
  expect outcome_for(answering(texts, "Take off the milk")) == usual.replace(", 2 Whole milk", "")
}

test "no talk in between makes such words take the last item off" (choices: [u8; 3]) {
  talk = one_of("I'm silly|I changed my mind|my bad|no bags|skip the rice|forget it", choices[0])
  said = "{one_of(retractions, choices[1])}, {talk}, {one_of(about_others, choices[2])}"
  expect outcome("{other_items}, a gallon of milk | {said}").contains("2 Whole milk")
}

test "before a new item or the last one, such words do what they do at the end of a message" (
  manner: Manner,
  choices: [u8; 3],
) {
  next = one_of(
    "2 lemons|get some rice|actually 3 mangoes|mangoes instead|3 red onions|no milk|2 gallons of milk"
      + "|make it 2 gallons|another quart|keep the milk|thanks|leave it by the door|skip the rice"
      + "|2 lemons, and skip the apples|skip the milk and the apples",
    choices[0],
  )
  before = "{other_items}, a gallon of milk | {manner.around(one_of(retractions, choices[1]))}"
  expect outcome("{before}{one_of(", |. ", choices[2])}{next}") == outcome("{before} | {next}")
}

test "if it isn't clear which item comes next, the last one stays until that's been answered" {
  texts = "2 lb onions, 4 apples | scratch that, make it 3 lb"
  expect outcome(texts) == "1 Yellow onions, 4 Honeycrisp apples, ?, ?"
  expect outcome_for(answering(texts, "The onions")) == "2 Yellow onions, 4 Honeycrisp apples, ?"
  expect outcome_for(answering(texts, "The apples")) == "1 Yellow onions, 7 Honeycrisp apples"
  expect outcome_for(answering(texts, "It's just a note"))
    == "1 Yellow onions, 4 Honeycrisp apples, ?"
  expect outcome_for(answering("{texts} if it's cheap", "The apples"))
    == "1 Yellow onions, 4 Honeycrisp apples, ?, ?"
}

test "an answer can show that the next request is about another item" {
  customer = answering("6 apples, 3 limes | scratch that, mangoes instead", "The apples")
  expect outcome_for(customer) == "3 Limes, ?, ?"
}

test "such words don't bring back an item that was taken off or left off" {
  said = "never mind, skip them, make the apples 8"
  expect outcome("6 apples | 3 limes | no limes | {said}") == "8 Honeycrisp apples"

  customer = answering("6 apples, 3 mangoes", "Leave it off")
  expect outcome_for(sending(customer, "never mind, make the apples 8")) == "8 Honeycrisp apples"
}

test "an item that the shopper kept stays, though the other's message is deleted" {
  var customer = answering("6 apples | 3 limes | never mind, actually 8 apples", "Keep the limes")
  customer.remove_message(0)
  expect outcome_for(customer) == "3 Limes, 8 Honeycrisp apples"
}

const later_words =
  "don't cancel that|keep them|make it 5|5|scratch that|skip those|another pound|2 quarts"
    + "|skip the onions|keep the apples|2 lemons|never mind, 3 more apples|make that limes"
    + "|skip the milk|keep the milk|more milk|rice instead of apples"

fn besides_milk(customer: Customer) -> List<Line> {
  bag_of(customer, catalog, []).order.lines.filter(it => it.history[0].label != "milk")
}

test "whatever is said later, an answer about the item that stayed changes no other" (
  choices: [u8; 2],
  later: [u8; 3],
  is_kept: Bool,
) {
  said = "{one_of(retractions, choices[0])}, {one_of(about_others, choices[1])}"
  var open = saying("6 apples, 2 lb onions, 2 peaches | a gallon of milk | {said}")
  var answered = choosing(open, if is_kept { "Keep the milk" } else { "Take off the milk" })
  for choice in later {
    open = sending(open, one_of(later_words, choice))
    answered.messages = open.messages
    expect besides_milk(answered) == besides_milk(open)
  }
}

test "'cancel that' after a remark about an item asks about that item" {
  texts = "6 apples, 3 limes | my husband bought apples. Cancel that"
  expect outcome(texts).starts_with("6 Honeycrisp apples, 3 Limes, ?")
  expect outcome_for(answering(texts, "Take off the apples")).starts_with("3 Limes")
}

test "whatever is said of an item, a cancellation after it offers to take that item off" (
  choices: [u8; 4],
) {
  subject = one_of("my husband|I|we|Tom|the neighbor|someone", choices[0])
  verb =
    one_of("bought|got|picked up|brought home|grabbed some|has|gave us|already bought", choices[1])
  (item, label) = among(
    [
      ("apples", "apples"), ("the apples", "apples"), ("beef", "ground beef"),
      ("mangoes", "mangoes"),
    ],
    choices[2],
  )
  retraction = among(
    [". Cancel that", ", never mind", " yesterday, so skip them", " | scratch that"],
    choices[3],
  )
  order = "6 apples, 2 lb ground beef, 2 mangoes, 3 limes"
  texts = "{order} | {subject} {verb} {item}{retraction}"

  questions = open_for(saying(texts))
  is_offered = questions.any(
    it => it.choices.any(choice => choice.label == "Take off the {label}")
      or it.removable.any(line => line.item.name.label == label)
  )
  is_off =
    order_of(saying(texts), catalog).lines.any(it => it.item.name.label == label and it.is_canceled)
  expect (is_offered or is_off) and outcome(texts).contains("3 Limes")
}

test "an unknown item that's no remark on another still comes off" {
  said = each("mangoes", "2 candy apples", "kiwi fruit")
  expect outcome("6 apples | {said}, scratch that") == "6 Honeycrisp apples"
}
