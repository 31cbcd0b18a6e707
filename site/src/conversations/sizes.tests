// Corrections that give only a unit, a package's size or a share, and so don't say how many.
import ../rules/helpers {
  Few, Manner, among, answering, asked, entering, one_of, outcome, outcome_for, saying,
}

test "a correction with no count leaves the amount, and asks" {
  (texts, kept) = each(
    ("3 kg beef | sorry, I meant lb not kg", "7 Ground beef"),
    ("3 eggs | I meant dozen", "1 Large eggs"),
    ("3 cartons of eggs | I mean the 12 packs", "3 Large eggs"),
    ("3 bags of carrots | make them 1 lb bags", "3 Carrots"),
    ("3 cans of beans, only the 15 oz ones", "3 Black beans"),
    ("6 limes | actually just half of that", "6 Limes"),
  )
  expect outcome(texts) == "{kept}, ?"
}

test "a correction that has a count goes ahead" {
  (texts, expected) = each(
    ("8 limes | make it half a dozen", "6 Limes"),
    ("3 bags of carrots | make it a 5 lb bag", "5 Carrots"),
    ("3 cans of beans | make it two 15 oz cans", "2 Black beans"),
    ("3 cartons of eggs | make it 12 cartons", "12 Large eggs"),
    ("2 packs of bacon | make them 4 packs", "4 Bacon"),
    ("3 lb beef | make that 1/2", "1 Ground beef"),
    ("3 lb beef | make that half of a pound", "1 Ground beef"),
    ("3 lb beef | oh wait, dozen eggs", "3 Ground beef, 1 Large eggs"),
  )
  expect outcome(texts) == expected
}

const sizes =
  "lb|pounds|kg|oz|lb not kg|in pounds|dozen|dozens|packs|bags not packs|the 12 packs|12-packs"
    + "|12 pack|1 lb packs|2 lb bags|the 15 oz ones|the 15 oz one|the 2 lb size|the 2 lb|8 oz ones"
    + "|half|half of that|a third of those|3/4 of it|just half of that|half that"

test "a unit, a size or a share never changes the amount, until a count is entered" (
  manner: Manner,
  counts: [Few; 2],
  choices: [u8; 4],
) {
  order = one_of("N kg beef|N packs of beef|N beef|N lb beef, 1 more pound", choices[0])
    .replace("N", "{counts[0]}")
  said = one_of("I meant _|make them _|actually _|no wait, _|change it to _|only _", choices[1])
    .replace("_", one_of(sizes, choices[2]))
  texts = "{order}{among([", ", ". ", " | "], choices[3])}{manner.around(said)}"

  expect outcome(texts) == "{outcome(order)}, ?"
  expect asked(texts).ends_with("How many 1 lb packs of ground beef should I get?")
  expect outcome_for(entering(saying(texts), counts[1])) == "{counts[1]} Ground beef"
  expect outcome_for(answering(texts, "Keep things as they are")) == outcome(order)
  expect outcome("{texts} | make it {counts[1]} lb") == "{counts[1]} Ground beef"
}

test "such a correction may name its item" {
  said = each(
    "I meant lb of carrots",
    "make the carrots 1 lb bags",
    "change the carrots from kg to lb",
    "actually the 2 lb bags of carrots",
    "just half of the carrots",
    "halve the carrots",
  )
  texts = "3 kg carrots, 2 lb beef | {said}"
  expect outcome(texts) == "7 Carrots, 2 Ground beef, ?"
  expect outcome_for(entering(saying(texts), 3)) == "3 Carrots, 2 Ground beef"
}

test "if it isn't clear which item such a correction is about, choosing one gives it no count" {
  customer = answering("2 lb beef, 3 limes | I meant kg", "The beef")
  expect outcome_for(customer) == "2 Ground beef, 3 Limes, ?"
  expect outcome_for(entering(customer, 5)) == "5 Ground beef, 3 Limes"
}

test "an item that such a correction brings back waits for its count" {
  texts = "3 limes, 2 lb beef, scratch that, I meant kg"
  expect outcome(texts) == "3 Limes, ?"
  expect outcome_for(entering(saying(texts), 5)) == "3 Limes, 5 Ground beef"
}

test "a count goes to the item that was asked about, among several" {
  texts =
    "6 limes, 3 kg beef, a gallon of milk | {each("I meant lb not kg", "make them 1 lb packs")}"
  expect outcome_for(entering(saying(texts), 3)) == "6 Limes, 3 Ground beef, 2 Whole milk"
}

test "a size is asked about after packages, even with few words to show that it's one" {
  expect outcome("3 cans of beans | make them 15 oz") == "3 Black beans, ?"
  expect outcome("3 cartons of eggs | I meant 18 count") == "3 Large eggs, ?"
  expect outcome("2 lb carrots | make them 3 lb") == "3 Carrots"
  expect outcome("3 limes, make that dozen eggs") == "1 Large eggs"

  texts = each("3 lb beef, the 1 lb packs", "3 lb beef | just half", "3 lb beef no wait, kg")
  customer = answering(texts, "The beef")
  expect outcome_for(customer) == "3 Ground beef, ?"
  expect outcome_for(entering(customer, 2)) == "2 Ground beef"
}

test "a later number doesn't take the unit that was corrected, or go to another item" {
  expect outcome("3 kg beef | I meant lb | make it 4") == "?"
  expect outcome("3 eggs | I meant dozen | make it 2") == "?"
  expect outcome("6 limes | actually half of that | make it 3") == "3 Limes"
  expect outcome("milk, 3 kg beef | I meant lb | 3") == "1 Whole milk, 7 Ground beef, ?, ?, ?"
}
