// Sorts a message's words into amounts, cues and the words that are left to name items.
import ../rules/amount { Amount, Container }
import ../rules/matching { Catalog, is_preference }
import ../rules/names { stem }
import ./amounts { AmountWords, read_amount }
import ./cues { Cue, read_cue, read_negated }
import ./figures { figure_size }
import ./keeping { mark_keeps }
import ./layouts { pair_amounts }
import ./tokens { Token, tokenize }

// A word `is_known` if it's part of some product's name.
pub type Kind = word(is_known: Bool) | amount(Amount, Container?) | cue(Cue)

// One or more tokens that mean one thing. The "from 6" in "from 6 to 10" `recalls` an amount. A
// ratio or a price `is_figure`, and is a filler.
pub data Term {
  kind: Kind,
  text: Text,
  start: Size,
  end: Size,
  recalls: Amount? = none,
  is_figure: Bool = false,
}

const longest_name = 6

pub fn Term.is_word(self) -> Bool { @kind is :word(_) }
pub fn Term.is_known_word(self) -> Bool { @kind is :word(true) }
pub fn Term.is_amount(self) -> Bool { @kind is :amount(_, _) }
pub fn Term.is_cue(self, cue: Cue) -> Bool { @kind == :cue(cue) }

// "A" and "some" are everywhere in small talk, so they're only amounts in front of an item.
pub fn Term.is_firm_amount(self) -> Bool { @is_amount() and @text is not ("a" | "an" | "some") }

pub fn Term.is_content(self) -> Bool { @is_word() or @is_firm_amount() }

// "Drop" takes an item off, unless it's dropped to or by some amount.
pub fn Term.can_resize(self) -> Bool { @is_cue(:swap) or @text == "drop" }

// Several idioms begin a condition, such as "if not" and "if they have".
pub fn Term.is_condition(self) -> Bool {
  @kind is :cue(_) and @text.words().any(it => it is "if" | "unless")
}

pub fn Term.is_hedge(self) -> Bool {
  @is_cue(:filler) and @text is "maybe" | "perhaps" | "might" | "should i" | "should we"
}

pub fn Term.is_break(self) -> Bool { @kind is :cue(:stop | :pause | :join) }

pub fn has_cue(terms: [Term], cue: Cue) -> Bool { terms.any(it => it.is_cue(cue)) }
pub fn has_condition(terms: [Term]) -> Bool { terms.any(it => it.is_condition()) }
pub fn has_content(terms: [Term]) -> Bool { terms.any(it => it.is_content()) }

pub fn refers_back(terms: [Term]) -> Bool { terms.any(it => it.text is "the" | "those" | "my") }

pub fn after_fillers(terms: [Term]) -> [Term] {
  terms[(terms.find_where(it => not it.is_cue(:filler)) else terms.size)..]
}

pub fn read_terms(message: Str, catalog: Catalog) -> List<Term> {
  found = tokenize(message)
  words = found.map(token => token.text)
  var masked = without_product_names(words, catalog)
  figures = mask_figures(edit masked, message, found, catalog)
  has_to = words.has("to")

  var terms = List<Term>(), at = 0
  while at < found.size {
    old_amount = if has_to { read_old_amount(terms, found[at..], masked[at..]) } else { none }
    (kind, size) = old_amount.map(it => (Kind.cue(:filler), it.size))
      else figures.get(at).map(it => (Kind.cue(:filler), it))
      else read_denial(terms, masked[at..])
      else read_hedge(terms, masked[at..])
      else read_kind(masked[at..])
      else (Kind.word(catalog.knows_word(stem(words[at]))), 1)
    text = words[at..at + size].join(" ")
    (start, end) = (found[at].start, found[at + size - 1].end)
    terms.push(Term {
      kind,
      text,
      start,
      end,
      recalls: old_amount?.amount,
      is_figure: figures.has(at),
    })

    at += size
  }

  mark_multiples(edit terms)
  pair_amounts(edit terms, message)
  mark_keeps(edit terms, catalog)
  terms
}

// The "x" of "x2" or "2x" is a filler, so the number itself has to say that it was there.
fn mark_multiples(edit terms: List<Term>) {
  for at in 0..terms.size {
    is_beside_x = terms[..at].last()?.text == "x" or terms.get(at + 1)?.text == "x"
    if is_beside_x and terms[at].kind is :amount(:bare(number), container) {
      terms[at].kind = :amount(:times(number, :unclear), container)
    }
  }
}

// Blanks out the store's own names, so that "pound cake" isn't read as a pound of cake.
fn without_product_names(words: [Text], catalog: Catalog) -> List<Text> {
  stems = words.map(word => stem(word))
  var masked: List<Text> = words
  for from in 0..words.size {
    for to in from + 1..=min(from + longest_name, words.size) {
      // A store may sell rolls, but "rolls of foil" aren't those.
      if words.get(to) != "of" and catalog.has_spelling(stems[from..to]) {
        masked[from..to].fill("")
      }
    }
  }

  masked
}

// Blanks out each ratio and price, and returns their sizes by where they begin. One that's part of
// a product's name is left to be a word.
fn mask_figures(
  edit words: List<Text>,
  message: Str,
  tokens: [Token],
  catalog: Catalog,
) -> Map<Size, Size> {
  var sizes = Map<Size, Size>()
  for at in 0..words.size {
    // The price in "$10.00 of beef" goes with its sign.
    if words[..at].last() == "$" { continue }

    size = figure_size(message, tokens, words, at) else continue
    if not catalog.knows_word(words[at]) { sizes[at] = size }
    words[at..at + size].fill("")
  }

  sizes
}

// "Change the apples from 6 to 10" has no range in it. The "from 6" only recalls the old amount,
// so it's a filler.
fn read_old_amount(so_far: [Term], tokens: [Token], words: [Text]) -> AmountWords? {
  from = if words[0] == "from" { 1 } else { 0 }
  longest = from + (try read_amount(words[from..])).size

  // The dash in "5-6" is read as "to" as well, but only the word takes up two bytes.
  size = try tokens[..min(longest + 1, tokens.size)].find_where(
    it => it.text is "to" | "up" | "down" and it.end - it.start == it.text.size
  )
  if words[size..] is not (["to", ..] | [_, "to", ..]) { return none }

  clause = since(so_far, it => it.is_break())
  is_correcting = if from == 0 {
    clause.any(it => it.can_resize())
      and not clause.any(it => it.text is "to" | "for" | "with" | "by")
  } else {
    clause.any(it => it.is_known_word())
      or since(so_far, it => it.is_cue(:stop)).any(it => it.kind is :cue(:swap | :change | :redo))
  }

  if not is_correcting or has_cue(clause, :remark) { return none }
  AmountWords { amount: read_amount(words[from..max(from, size)])?.amount else :vague, size }
}

pub fn since(terms: [Term], is_mark: fn(Term) -> Bool) -> [Term] {
  if terms.find_last_where(is_mark) is some(at) { terms[at + 1..] } else { terms }
}

// "Why not skip the milk" only looks like a denial.
fn read_denial(so_far: [Term], words: [Text]) -> (Kind, Size)? {
  (cue, size) = try read_negated(words)
  if so_far.last()?.text == "why" { none } else { (:cue(cue), size) }
}

// The "might" in "I might skip the milk" isn't an item.
fn read_hedge(so_far: [Term], words: [Text]) -> (Kind, Size)? {
  size: Size = match words {
    ["might" | "perhaps", ..] => 1
    ["should", "i" | "we", ..] => 2
    ["should", ..] if since(so_far, it => not it.is_cue(:filler)).any(it => it.is_hedge()) => 1
    else => return none
  }

  for at in size..words.size {
    match read_cue(words[at..])?.0 {
      some(:cancel) => return (:cue(:filler), size)
      some(:stop | :pause) => break
      else => {}
    }
  }

  none
}

// The longer reading wins, so "can" is a filler in "can you" but an amount in "can of beans".
fn read_kind(words: [Text]) -> (Kind, Size)? {
  match words {
    ["some", ..] => return (:amount(:unstated, none), 1)
    // Neither "more like 8" nor "extra ripe" asks for more.
    ["more", "like", ..] if read_amount(words[2..]) is not none => return (:cue(:change), 2)
    ["extra", next, ..] if is_preference(next) => return (:word(false), 2)
    else => {}
  }

  idiom = read_cue(words)
  if read_amount(words) is some(found)
      and (found.size > (idiom?.1 else 0) or found.container is not none) {
    return (:amount(found.amount, found.container), found.size)
  }

  (cue, size) = try idiom
  (if cue == :literal { :word(false) } else { :cue(cue) }, size)
}
