// Shows the amount that a text begins with, and then the words that are left.
fn split(text: Str) -> Text {
  words = tokenize(text).map(token => token.text)
  found = read_amount(words) else return "none"
  "{found.amount.label()} | {words[found.size..].join(" ")}".trim()
}

test "numbers are read in words and in digits" {
  expect split("two pounds of onions") == "2 lb | of onions"
  expect split("twenty-four eggs") == "24 | eggs"
  expect split("1,000 g flour") == "1000 g | flour"
  expect split("1,5kg flour") == "1½ kg | flour"
  expect split("a couple of limes") == "2 | of limes"
  expect split("two hundred grams") == "200 g |"
  expect split("1 lb 4 oz of beef") == "20 oz | of beef"
  expect split("an onion") == "1 | onion"
}

test "there are many ways to say one and a half" {
  text =
    each("1.5 lb", "1 1/2 lbs", "1-1/2 lb", "1½lb", "one and a half pounds", "a pound and a half")
  expect split(text) == "1½ lb |"
}

test "fractions" {
  expect split("half a gallon") == "½ gal |"
  expect split("a half gallon") == "½ gal |"
  expect split("a 1/2 gallon") == "½ gal |"
  expect split("three quarters of a pound") == "¾ lb |"
  expect split("half a dozen eggs") == "½ dozen | eggs"
  expect split("2 lb and a half gallon") == "2 lb | and a half gallon"
}

test "a range counts as its top" {
  expect split("2-3 lb") == "3 lb |"
  expect split("four or five apples") == "5 | apples"
}

test "containers and multiples" {
  expect split("2 big bags of rice") == "2 bags | of rice"
  expect split("loaf of bread") == "1 loaf | of bread"
  expect split("two 14 oz cans") == "28 oz |"
  expect split("2 x 500g") == "1000 g |"
  expect split("two half gallons") == "1 gal |"
  expect split("a 5 lb bag") == "5 lb |"
  expect split("a 12-pack") == "12 ct |"
  expect split("12 packs") == "12 packs |"
}

test "an amount that can't be trusted is unclear" {
  text = each("a few", "a few pounds", "lots", "5551234567", "1/0 lb", "0.33333 kg", "$5", "0")
  expect split(text) == "unclear amount |"
}

test "not everything with a digit or a container is an amount" {
  expect split(each("2% milk", "10:30", "can you", "milk", "")) == "none"
}

test "a size has to be one exact measure" {
  expect read_size(" 12 ") == Measure { number: 12 * one, unit: :piece }
  expect read_size(each("", "big", "0 lb", "2-3 lb", "2 lb or so", "2 bags")) is none
}

test "a size reads back from its label" (size: Measure) { expect read_size(size.label()) == size }

const small_numbers =
  "one two three four five six seven eight nine ten eleven twelve thirteen fourteen fifteen"
    + " sixteen seventeen eighteen nineteen"

fn spelled(number: Int, has_and: Bool) -> Text {
  if number < 20 { return small_numbers.words().list()[number - 1] }
  if number < 100 {
    tens = "twenty thirty forty fifty sixty seventy eighty ninety".words().list()[number / 10 - 2]
    return if number % 10 == 0 { tens } else { "{tens}-{spelled(number % 10, has_and)}" }
  }

  hundreds = "{spelled(number / 100, has_and)} hundred"
  if number % 100 == 0 { return hundreds }
  "{hundreds} {if has_and { "and " } else { "" }}{spelled(number % 100, has_and)}"
}

test "every number below a thousand reads back from its words" {
  (number, has_and) = (each(1..1000), each(true, false))
  words = spelled(number, has_and)
  expect split("{words} grams") == "{number} g |"
  expect split("{words.replace_first("one hundred", "a hundred")} grams") == "{number} g |"
}

test "a weight in digits is the same whatever sign comes before it" {
  sign = each("", "(", "~", "-", ":", "•", "*", ",")
  (written, label) = each((".5 lb", "½ lb"), ("1.5lb", "1½ lb"), ("2#", "2 lb"), (".25#", "¼ lb"))
  words = tokenize("beef {sign}{written}").map(token => token.text).filter(it => it != ",")
  expect read_amount(words[1..])?.amount.label() == label
}

test "dozens of containers are that many containers" {
  (dozens, count) = each(("a dozen", 12), ("half a dozen", 6), ("2 dozen", 24))
  container = each(Container.all)
  expect split("{dozens} {container.plural}") == split("{count} {container.plural}")
}

test "one pack of some number is that many pieces" {
  count = each(2..30)
  expect split("a {count} pack") == "{count} ct |"
}
