// Reads a number however it's written: "2", "1 1/2", "two and a half", "a couple" or "2 or 3".
import ../rules/measure { Number, fraction, fraction_signs, one }

// `number` is none for one that can't be held exactly, or is too large to be an amount. `size` is
// how many words it takes up.
pub data Numeral { number: Number?, size: Size }

const number_words: List<Text> = [
  "one", "two", "three", "four", "five", "six", "seven", "eight", "nine", "ten", "eleven", "twelve",
  "thirteen", "fourteen", "fifteen", "sixteen", "seventeen", "eighteen", "nineteen",
]

const tens_words: List<Text> = [
  "twenty", "thirty", "forty", "fifty", "sixty", "seventy", "eighty", "ninety",
]

// Reads the number that the words begin with. A range counts as its top, which covers all of it.
pub fn read_number(words: [Text]) -> Numeral? {
  low = try read_mixed(words)
  if words[low.size..] is ["to" | "or", ..] and read_mixed(words[low.size + 1..]) is some(high) {
    return Numeral { number: top_of_range(low, high), size: low.size + 1 + high.size }
  }

  low
}

fn top_of_range(low: Numeral, high: Numeral) -> Number? {
  (from, to) = (try low.number, try high.number)

  // "1-1/2" is one and a half.
  if to < one <= from { Number.of(from + to) } else { max(from, to) }
}

fn read_mixed(words: [Text]) -> Numeral? {
  if read_fraction(words) is some(part) { return part }

  whole = try read_whole(words)
  gap = if words[whole.size..] is ["and", ..] { 1 } else { 0 }
  part = read_fraction(words[whole.size + gap..]) else return whole
  Numeral { number: add(whole.number, part.number), size: whole.size + gap + part.size }
}

pub fn add(first: Number?, second: Number?) -> Number? { Number.of(try first + try second) }

pub fn multiply(first: Number?, second: Number?) -> Number? {
  fraction(try first * try second, one * one)
}

pub fn read_fraction(words: [Text]) -> Numeral? {
  match words {
    ["half", ..] => Numeral { number: one / 2, size: 1 }
    ["quarter", ..] => Numeral { number: one / 4, size: 1 }
    ["a" | "one", "half", ..] => Numeral { number: one / 2, size: 2 }
    ["a" | "one", "third", ..] => Numeral { number: one / 3, size: 2 }
    ["a" | "one", "quarter", ..] => Numeral { number: one / 4, size: 2 }
    ["two", "thirds", ..] => Numeral { number: one * 2 / 3, size: 2 }
    ["three", "quarters", ..] => Numeral { number: one * 3 / 4, size: 2 }
    [word, ..] => read_written_fraction(word)
    [] => none
  }
}

fn read_written_fraction(word: Str) -> Numeral? {
  for (sign, number) in fraction_signs {
    if word == sign { return Numeral { number, size: 1 } }
  }

  (top, some(bottom)) = word.cut('/') else return none
  Numeral { number: fraction(try top.to_int(), try bottom.to_int()), size: 1 }
}

pub fn read_whole(words: [Text]) -> Numeral? {
  if words is ["a", "couple", ..] { return Numeral { number: 2 * one, size: 2 } }

  word = try words.first()
  if word == "couple" { return Numeral { number: 2 * one, size: 1 } }
  if read_spelled(words) is some((number, size)) {
    return Numeral { number: Number.of(number * one), size }
  }

  if not word.bytes.any(byte => byte.is_digit()) { return none }
  if not word.bytes.all(byte => byte is '0'..='9' | '.' | ',') { return none }
  Numeral { number: read_digits(word), size: 1 }
}

// Returns a number such as "two hundred and fifty", and how many words it takes up.
fn read_spelled(words: [Text]) -> (Int, Size)? {
  (first, size) = if words is ["a", "hundred", ..] { (1, 1) } else { try read_below_hundred(words) }
  if words.get(size) != "hundred" { return (first, size) }

  from = if words.get(size + 1) == "and" { size + 2 } else { size + 1 }
  (rest, rest_size) = read_below_hundred(words[from..]) else return (first * 100, size + 1)
  (first * 100 + rest, from + rest_size)
}

fn read_below_hundred(words: [Text]) -> (Int, Size)? {
  word = try words.first()
  if number_words.find(word) is some(at) { return (at + 1, 1) }

  tens = (try tens_words.find(word) + 2) * 10
  if words.get(1) is some(next) and number_words[..9].find(next) is some(ones) {
    return (tens + ones + 1, 2)
  }

  (tens, 1)
}

// A comma marks thousands in "1,000", and decimals in "1,5" and "0,750".
fn read_digits(word: Str) -> Number? {
  has_thousands =
    word.cut_last(',').1 is some(last) and last.size == 3 and not word.starts_with("0")
  plain = word.replace(",", if has_thousands { "" } else { "." })
  (whole, after_point) = plain.cut('.')
  decimals = after_point else ""
  if decimals.size > 6 { return none }
  fraction(try "{whole}{decimals}".to_int(), 10.pow(decimals.size))
}
