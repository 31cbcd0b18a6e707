// Finds the numbers that are never amounts: a ratio such as "80/20", a price such as "8.99", and
// a "#10" that isn't part of a list.
import ./amounts { container_named, noun_size }
import ./tokens { Token }

// Returns how many tokens the figure at `at` takes up. `words` are those that may be numbers.
pub fn figure_size(message: Str, tokens: [Token], words: [Text], at: Size) -> Size? {
  if words[at].starts_with("#") { return 1 }

  signs = tokens[at..min(at + 4, tokens.size)].map(it => message[it.start..it.end])
  follows_the = words[..at].last() == "the"
  size = try (ratio_size(words[at..], signs) else price_size(words[at..], signs, follows_the))

  // The "one" in "the 80/20 one" isn't an amount either.
  if follows_the and words.get(at + size) == "one" { size + 1 } else { size }
}

// A ratio's parts come to 100. Nor is "16/20" a fraction, unless it's of some unit.
fn ratio_size(words: [Text], signs: [Str]) -> Size? {
  if words is [first, _, second, ..] and signs[1] is "/" | "-" | "–" and is_ratio(first, second) {
    return 3
  }

  if words[0].cut(':') is (first, some(second)) and is_ratio(first, second) { return 1 }

  (top, some(bottom)) = words[0].cut('/') else return none
  is_large = try top.to_int() >= 10 and bottom.to_int() is not none
  if is_ratio(top, bottom) or (is_large and not has_unit(words[1..])) { 1 } else { none }
}

fn is_ratio(first: Str, second: Str) -> Bool {
  first.to_int() is some(larger) and 50 <= larger < 100 and second.to_int() == 100 - larger
}

// A price takes in its currency, and what it's the price of, as in "$5.49 a pound".
fn price_size(words: [Text], signs: [Str], follows_the: Bool) -> Size? {
  has_sign = words[0] == "$"
  var size: Size = if has_sign { 2 } else { 1 }
  if not has_two_decimals(try words.get(size - 1)) { return none }
  if words.get(size) is some("$" | "dollars" | "bucks") { size += 1 }

  // "$10.00 of beef" does say how much, though not clearly.
  rest = words[size..]
  if size > 1 and rest is ["of" | "worth", ..] { return none }
  if rest is ["each" | "ea", ..] { return size + 1 }
  if (rest is ["a" | "an" | "per", ..] or signs.get(size) == "/") and noun_size(rest[1..]) > 0 {
    return size + 1 + noun_size(rest[1..])
  }

  // "2.50 bags" is an amount, but "8.99 bag" and "the 8.99 bags" are at that price.
  is_package = rest is [word, ..]
    and container_named(word) is not none
    and (follows_the or not word.ends_with("s"))
  if size == 1 and not is_package and has_unit(rest) { none } else { size + noun_size(rest) }
}

pub fn has_two_decimals(word: Str) -> Bool { word.bytes is [.., '.' | ',', '0'..='9', '0'..='9'] }

// Whether a unit comes next, as it does after the first number of "1.25 to 1.5 lb" too.
fn has_unit(words: [Text]) -> Bool {
  rest = if words is ["to" | "or", _, ..] { words[2..] } else { words }
  at = rest.find_where(it => it is not ("of" | "a" | "an" | "more" | "extra")) else return false
  noun_size(rest[at..]) > 0
}
