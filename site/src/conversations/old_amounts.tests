// Corrections that name no item, but quote the amount that they replace.
import ../rules/helpers { Manner, answering, offered, one_of, outcome, outcome_for }

test "a correction that quotes another item's amount changes nothing, and offers both" {
  said = each("I meant 10 not 6", "change it from 6 to 10", "make that 10 instead of 6")
  texts = "6 apples, 3 limes | {said}"
  expect outcome(texts) == "6 Honeycrisp apples, 3 Limes, ?"
  expect offered(texts) == ["The apples", "The limes", "It's just a note"]
  expect outcome_for(answering(texts, "The apples")) == "10 Honeycrisp apples, 3 Limes"
  expect outcome("6 apples, 3 limes | I meant 5 not 3") == "6 Honeycrisp apples, 5 Limes"
}

type Small = Int where 2 <= it <= 5

test "a correction is asked about just if its old amount is another item's and not its own" (
  manner: Manner,
  counts: [Small; 3],
  quoted: Small,
  choices: [u8; 2],
) {
  unit = one_of("| lb", choices[0])
  said = one_of(
    "I meant # not O|#, not O|change it from O to #|make that # instead of O|change the O to #"
      + "|# rather than O|make it # (not O)|swap the O for #|change it to # from O"
      + "|I meant #. Not O|not O, make it #|actually, from O to #|replace O with #|the O should be #",
    choices[1],
  )
    .replace("#", "9{unit}")
    .replace("O", "{quoted}{unit}")

  [beef, pasta, berries] = counts
  order = "{beef}{unit} beef, {pasta}{unit} spaghetti, {berries}{unit} strawberries"
  texts = "{order} | {manner.around(said)}"
  if quoted == berries or (quoted != beef and quoted != pasta) {
    expect outcome(texts) == "{beef} Ground beef, {pasta} Spaghetti, 9 Strawberries"
    return
  }

  expect outcome(texts) == "{outcome(order)}, ?"
  expect offered(texts).has("The strawberries")
  expect offered(texts).has("The beef") == (quoted == beef)
  expect offered(texts).has("The spaghetti") == (quoted == pasta)
}

test "an old amount may be given another way, or be the sum of several" {
  (order, said) = each(
    ("a dozen eggs", "18 not 12"),
    ("12 eggs", "I meant 18, not a dozen"),
    ("2 lb onions", "make it 5 not 2"),
    ("1 lb onions", "change it from 16 oz to 2 lb"),
    ("4 lemons, 2 more", "10 not 6"),
    ("6 lemons", "change it from 6 to 0"),
  )
  expect outcome("{order}, 3 apples | {said}") == "{outcome("{order}, 3 apples")}, ?"
}

test "a correction goes ahead if it names its item, or if its other number isn't an old amount" {
  expect outcome("6 lemons, 3 limes | change the limes from 6 to 10") == "6 Lemons, 10 Limes"
  expect outcome("6 lemons, 3 limes | make it 10 for the 6 kids") == "6 Lemons, 10 Limes"
  expect outcome("6 lemons, 3 limes | bump it to 6 for 4 people") == "6 Lemons, 6 Limes"
}

test "a skip still goes by its old amount, if only its condition names an item" {
  expect offered("6 apples, 3 lemons | if the lemons are hard, skip the 6")
    == ["Take off the apples", "Take off the lemons", "It's just a note"]
}

test "an amount that's said of what's ruled out doesn't point to another item" {
  expect outcome("2 apples, 3 lemons, skip the lemons, 6 limes | the 2 more, not the lemons")
    == "2 Honeycrisp apples, 8 Limes"
}
