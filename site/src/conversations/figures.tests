// Numbers that aren't amounts: ratios, prices and a list's numbering.
import ../rules/helpers { Few, among, asked, noted, one_of, outcome }

test "a ratio or a price isn't the count" {
  (said, plain, note) = each(
    ("ground beef 80/20", "ground beef", "80/20: Ground beef"),
    ("90/10 ground beef", "ground beef", "90/10: Ground beef"),
    ("coffee (8.99)", "coffee", "8.99: Ground coffee"),
    ("2 lb 80/20 ground beef", "2 lb ground beef", "80/20: Ground beef"),
  )
  expect outcome(said) == outcome(plain) and asked(said) == asked(plain)
  expect noted(said) == note
}

test "'2 %' is '2%'" {
  expect outcome("1 gallon of 2 % milk") == "1 2% milk"
  expect outcome("2 % milk") == "1 2% milk, ?"
}

test "a fraction, a range and a weight with two decimals are still amounts" {
  expect outcome("1/2 lb beef, 2 - 3 limes") == "1 Ground beef, 3 Limes"
  expect outcome("1.25 lb beef") == "2 Ground beef"
}

type Percent = Int where 1 <= it <= 50

test "a ratio or a price changes nothing, wherever it stands, and is a note beside its item" (
  count: Few,
  part: Percent,
  choices: [u8; 5],
) {
  figure = one_of(
    "L/F|L-F|L / F|L:F|N.CC|N,CC|$N.CC|N.CC each|N.CC/lb|N.CC a pound|$N.CC per lb|N.CC dollars",
    choices[0],
  )
    .replace("L", "{100 - part}")
    .replace("F", "{part}")
    .replace("N", "{count}")
    .replace("CC", (part * 2 - 1).zero_pad(2))
  amount = one_of("|3 |3 lb |a pack of |1/2 lb |1.25 lb ", choices[1])
  said = one_of("A_ beef|Abeef _|Abeef (_)|Abeef, _|Abeef - _|A(_) beef", choices[2])
  before = one_of("|6 limes, |6 limes\n", choices[3])
  after = among(["", ", 4 lemons", " | make that 5", " | scratch that"], choices[4])

  // By itself in brackets, a figure is about what comes before it.
  if amount.is_empty() and said == "A(_) beef" { return }

  texts = "{before}{said.replace("A", amount).replace("_", figure)}{after}"
  plain = "{before}{amount}beef{after}"
  expect outcome(texts) == outcome(plain) and asked(texts) == asked(plain)
  expect noted(texts) == "{figure}: {if after.ends_with("that") { "above" } else { "Ground beef" }}"
}

test "a number with two decimals is an amount if it has a unit" (count: Few, choice: u8) {
  said = one_of("N lb beef|beef Nlb|beef (N pounds)|1.00-N lb beef|N packs of beef", choice)
  expect outcome(said.replace("N", "{count}.25")) == "{count + 1} Ground beef"
}

test "a correction to what looks like a price is asked about" {
  said = each("make that 2.75", "change it to 2.75", "make the beef 2.75", "no wait, 2.75")
  expect outcome("2 lb beef | {said}") == "2 Ground beef, ?"
}

test "the 'one' after a figure isn't a count" {
  said = each("make it the 80/20 one", "actually the 5.49 one")
  expect outcome("3 lb beef | {said}").starts_with("3 Ground beef")
}

test "a sum to spend is still an unclear amount" {
  expect outcome(each("$10.00 of beef", "$10 worth of beef")) == "?"
}

test "a space before '%' makes no difference" {
  said = each("2_ milk", "3 gallons 2_ milk", "milk (2_)", "6 limes | bump the limes by 50_")
  expect outcome(said.replace("_", each(" %", "\u{a0}%"))) == outcome(said.replace("_", "%"))
}
