// A correction that gives an item a new amount, as "change the apples from 6 to 10" does.
import ../rules/helpers {
  Few, Manner, choosing, offered, one_of, open_for, outcome, outcome_for, saying,
}

test "the amount after 'to' replaces the earlier one" {
  expect outcome("6 apples, 3 limes | change the apples from 6 to 10")
    == "10 Honeycrisp apples, 3 Limes"
  expect outcome("6 apples | Reduce the apples from 6 to 4") == "4 Honeycrisp apples"
  expect outcome("2 lb onions | can you increase the onions from 2 to 5 pounds")
    == "3 Yellow onions"
}

test "a new amount takes effect, whatever is said of the old one" (
  manner: Manner,
  before: Few,
  after: Few,
  choices: [u8; 4],
) {
  verb = one_of("change|reduce|increase|decrease|bump|cut|up|lower|raise|drop|switch", choices[0])
  from = one_of(
    "| from {before}| from 7| from {before} limes| from a few| from 5-6| from what I said| {before}",
    choices[1],
  )
  to = one_of("to|up to|down to|to just|to about", choices[2])
  why = one_of("| for the party| if they're good", choices[3])
  said = manner.around("{verb} the limes{from} {to} {after}{why}")
  var customer = saying("{before} limes, 1 lb beef | {said}")
  if why.starts_with(" if") { customer = choosing(customer, "Apply it") }
  expect outcome_for(customer) == "{after} Limes, 1 Ground beef"
}

test "however a correction is worded, the old amount never quietly stands" {
  verb = each("change", "increase", "reduce", "drop", "make", "actually", "2 more limes and")
  tail = each(
    " from 6 to 10",
    ", from 6 to 10",
    " from 6-10",
    " from 6 → 10",
    " to 0",
    " from 6 to none",
    " by 2",
    ", by 2",
    " by half",
    " by 50%",
    " by 2x",
    " by 2 to 8",
    " for the pie to 10",
  )
  customer = saying("6 apples, 3 limes | {verb} the apples{tail}")
  expect not outcome_for(customer).starts_with("6 ") or not open_for(customer).is_empty()
}

test "a correction's item may come after 'from', and its amount may be none" {
  expect outcome("6 lemons, 3 limes | change from 6 lemons to 10") == "10 Lemons, 3 Limes"
  expect outcome("6 lemons, 3 limes | change from 6 to 4 lemons") == "4 Lemons, 3 Limes"
  expect outcome("6 lemons | drop the lemons from 6 lemons to 1") == "1 Lemons"
  expect outcome("6 lemons, 3 limes | change the lemons from 6 to 0") == "3 Limes"
  expect outcome("6 lemons, 3 limes | make the lemons 0") == "3 Limes"
}

test "small words and word order don't change which item gets which amount" {
  order = "6 lemons, 3 limes"
  expect outcome("{order} | drop the lemons from 6 to just 4") == "4 Lemons, 3 Limes"
  expect outcome("{order} | increase the lemons by about 2") == "8 Lemons, 3 Limes"
  expect outcome("{order} | increase by 2 lemons") == "8 Lemons, 3 Limes"
  expect outcome("{order} | change it to 0 for the lemons") == "6 Lemons, 3 Limes, ?"
  expect offered("{order} | make it 0 for the lemons")
    == ["Take off the lemons", "Take off the limes", "It's just a note"]
}

test "a time or a range isn't a correction" {
  expect outcome("3 limes | sorry, I'm out from 5 to 6") == "3 Limes"
  expect outcome("3 limes | actually I need the limes by 5") == "3 Limes"
  expect outcome("3 limes | the limes by 5 please") == "3 Limes"
  expect outcome("the butter for my party of 8") == "1 Butter, ?"
  expect outcome("3 limes | get from 4 to 6 lemons") == "3 Limes, 6 Lemons"
}

test "a hedged number is still a correction" {
  amount = each("about 8", "more like 8", "at least 8", "at most 8", "8 more or less")
  expect outcome("6 limes | {each("make that", "actually")} {amount}") == "8 Limes"
}
