// Reads an amount, such as "a pound and a half", "two 14 oz cans" or "a few".
import ../rules/amount { Amount, Container }
import ../rules/measure { Measure, Number, Unit, one }
import ./numbers { Numeral, add, multiply, read_fraction, read_number, read_whole }
import ./tokens { tokenize }

// `size` is how many words the amount takes up. "Two 14 oz cans" is an amount of 28 oz, so
// `container` keeps the "can", which helps to find the product. "2 x 500 g" counts as packs.
pub data AmountWords { amount: Amount, size: Size, container: Container? = none }

table unit_named(word: Str) -> Unit? {
  "g" or "gr" or "gram" or "grams"      => :gram
  "kg" or "kgs" or "kilo" or "kilos"    => :kilogram
  "kilogram" or "kilograms"             => :kilogram
  "oz" or "ounce" or "ounces"           => :ounce
  "lb" or "lbs" or "pound" or "pounds"  => :pound
  "ml" or "milliliter" or "milliliters" => :milliliter
  "l" or "liter" or "liters" or "litre" or "litres" => :liter
  "cup" or "cups"                       => :cup
  "pt" or "pint" or "pints"             => :pint
  "qt" or "quart" or "quarts"           => :quart
  "gal" or "gallon" or "gallons"        => :gallon
  "ct" or "count" or "pcs" or "piece" or "pieces" => :piece
  "doz" or "dozen"                      => :dozen
  else                                  => none
}

fn read_unit(words: [Text]) -> (Unit, Size)? {
  if words is ["fl" | "fluid", "oz" | "ounce" | "ounces", ..] { return (:fluid_ounce, 2) }
  (try unit_named(try words.first()), 1)
}

pub fn container_named(word: Str) -> Container? {
  match word.trim_suffix("s") {
    "package" | "packet" | "pkg" | "container" => :pack
    "tin" => :can
    "bulb" => :head
    else => Container.all.first_where(it => word == it.name or word == it.plural)
  }
}

// Reads the amount that the words begin with.
pub fn read_amount(words: [Text]) -> AmountWords? {
  if vague_size(words) is some(size) { return AmountWords { amount: :vague, size } }
  if read_multiple(words) is some(found) { return found }
  if read_number(words) is some(numeral) { return read_after_number(words, numeral) }
  if has_article(words) {
    return read_after_number(words, Numeral { number: one, size: 1 })
  }

  // A terse list leaves out the "a", as in "dozen eggs, loaf of bread".
  is_container = words is [word, "of", ..] and container_named(word) is not none
  if not is_container and read_unit(words) is none { return none }
  number: Number? = if words[0].ends_with("s") { none } else { one }
  read_after_number(words, Numeral { number, size: 0 })
}

fn has_article(words: [Text]) -> Bool { words is ["a" | "an" | "another", ..] }

fn vague_size(words: [Text]) -> Size? {
  match words {
    ["a", "few" | "lot" | "little" | "bit" | "ton", ..] => 2 + noun_size(words[2..])
    ["few" | "several" | "lots" | "plenty" | "enough", ..] => 1 + noun_size(words[1..])
    ["$", _, ..] => 2
    else => none
  }
}

// How many words the unit or container that these begin with takes up.
pub fn noun_size(words: [Text]) -> Size {
  if words is [word, ..] and container_named(word) is not none { return 1 }
  read_unit(words)?.1 else 0
}

// Reads "two 14 oz cans", "2 x 500 g", "two half gallons" or "a 6 pack".
fn read_multiple(words: [Text]) -> AmountWords? {
  times = if has_article(words) { Numeral { number: one, size: 1 } } else { try read_whole(words) }

  from = if words[times.size..] is ["x", ..] { times.size + 1 } else { times.size }
  is_mixed_number = from == times.size and read_fraction(words[from..]) is not none
  if is_mixed_number and words[from] is not ("half" | "quarter") and not has_article(words) {
    return none
  }

  var each = read_after_number(words[from..], try read_number(words[from..]))
  size = from + each.size
  if each.container is none and words[0] != "another" and words[from] != "couple" {
    each.container = :pack
  }

  if has_article(words) {
    // "A 3 pack" is three pieces, though "3 pack" may be a terse way to ask for three packs.
    if each.amount is :packed(number, :pack) and words[size - 1] == "pack" and number > one {
      each.amount = measured(number, :piece)
    }

    return AmountWords { ..each, size }
  }

  :measured(single) = each.amount else return none
  AmountWords { ..each, amount: measured(multiply(times.number, single.number), single.unit), size }
}

fn read_after_number(words: [Text], numeral: Numeral) -> AmountWords {
  var at = numeral.size
  while words[at..]
      is ["of" | "a" | "an" | "x" | "more" | "extra" | "big" | "large" | "small", ..] {
    at += 1
  }

  if read_unit(words[at..]) is some((unit, unit_size)) {
    return read_after_unit(words, numeral.number, unit, at + unit_size)
  }

  if words.get(at) is some(word) and container_named(word) is some(container) {
    amount: Amount = match numeral.number {
      none => :vague
      // "12 pack" is twelve pieces, where "12 packs" is twelve packages.
      some(number) if word == "pack" and number > 3 * one => measured(number, :piece)
      some(number) => :packed(number, container)
    }

    return AmountWords { amount, size: at + 1, container }
  }

  AmountWords { amount: numeral.number.map(it => Amount.bare(it)) else :vague, size: numeral.size }
}

// A unit may be followed by "and a half", by the ounces of "1 lb 4 oz", or by what it comes in.
fn read_after_unit(words: [Text], number: Number?, unit: Unit, size: Size) -> AmountWords {
  rest = words[size..]
  if rest is ["and", "a", "half", ..] and noun_size(rest[3..]) == 0 {
    return AmountWords { amount: measured(add(number, one / 2), unit), size: size + 3 }
  }

  if unit == :pound
      and read_whole(rest) is some(extra)
      and read_unit(rest[extra.size..]) is some((:ounce, _)) {
    ounces = add(multiply(number, 16 * one), extra.number)
    return AmountWords { amount: measured(ounces, :ounce), size: size + extra.size + 1 }
  }

  if rest.first() is some(word) and container_named(word) is some(container) {
    // "A dozen cartons" are twelve of them, where "a dozen carton" has twelve eggs.
    amount: Amount = if unit == :dozen and word.ends_with("s") {
      multiply(number, 12 * one).map(it => Amount.packed(it, container)) else :vague
    } else {
      measured(number, unit)
    }

    return AmountWords { amount, size: size + 1, container }
  }

  AmountWords { amount: measured(number, unit), size }
}

fn measured(number: Number?, unit: Unit) -> Amount {
  :measured(Measure { number: number else return :vague, unit })
}

// Reads a size that the shopper has typed, such as "2 lb" or "12".
pub fn read_size(text: Str) -> Measure? {
  words = tokenize(text).map(token => token.text)

  // The top of a range would say that a package holds more than it may.
  if words.has("to") or words.has("or") { return none }
  found = try read_amount(words)
  if found.size != words.size { return none }
  match found.amount {
    :measured(size) => size
    :bare(number) => Measure { number, unit: :piece }
    else => none
  }
}
