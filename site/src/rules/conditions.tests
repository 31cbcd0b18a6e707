// Amounts that are given on a condition, and conditions that come late or have no "if".
import ./bag { bag_of }
import ./helpers { Few, Manner, answering, catalog, one_of, outcome, outcome_for, saying }

test "an amount on a condition waits until the shopper applies it" {
  (said, applied) = each(
    ("make it 4 lb if it's on sale", "4 Ground beef"),
    ("get another pound if it's on sale", "3 Ground beef"),
  )
  texts = "2 lb ground beef | {said}"
  expect outcome(texts) == "2 Ground beef, ?"
  expect outcome_for(answering(texts, "Apply it")) == applied
  expect outcome_for(answering(texts, "Keep things as they are")) == "2 Ground beef"
}

const conditions = "if they're on sale|unless they're small|if they have enough|if you can"
  + "|only if they look good|if they're not expensive|if not too expensive|if they're under $2"
  + "|if the limes look good|unless the store is out of peaches|if they're big or ripe"

test "no amount changes on a condition, and applying it does what the plain words would" (
  manner: Manner,
  count: Few,
  choices: [u8; 3],
) {
  change = one_of(
    "make it N|make the limes N|actually N limes|change the limes to N|N more|another N limes"
      + "|get N more limes|increase the limes by N|change it from 20 to N|N limes instead of 20"
      + "|make that N limes",
    choices[0],
  ).replace("N", "{count}")
  condition = one_of(conditions, choices[1])
  said = one_of("R C|R, C|R (C)|C, R|C then R|R, but C|R, for the party, C", choices[2])
    .replace("R", change)
    .replace("C", condition)

  order = "2 lb rice, 20 limes"
  texts = "{order} | {manner.around(said)}"
  expect outcome(texts) == "1 Jasmine rice, 20 Limes, ?"
  shown = bag_of(saying(texts), catalog, []).picks()[1].history[1].words()
  expect shown.contains(change) and shown.contains(condition)
  expect outcome_for(answering(texts, "Apply it")) == outcome("{order} | {change}")
  expect outcome_for(answering(texts, "Keep things as they are")) == outcome(order)
}
