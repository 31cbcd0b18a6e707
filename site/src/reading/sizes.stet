// Spots a correction that doesn't say how many, since it gives only a unit, a package's size or a
// share of the earlier amount.
import ../rules/measure { one }
import ../rules/names { Name }
import ../rules/request { Hint, Intent, Request }
import ./amounts { container_named, noun_size }
import ./numbers { read_number }
import ./phrases { before_aside, before_condition }
import ./terms { Term, has_cue, refers_back }

// Returns the request with its hint, or none if it isn't such a correction.
pub fn as_hint(request: Request, all: [Term], message: Str) -> Request? {
  terms = new_words(all)
  hint = try hint_in(terms, message)
  name = without_size_words(request.name, all)
  (intent, item) = match request.intent {
    :change | :redo => (request.intent, name)
    :swap(former) if name is none => (Intent.change, without_size_words(copy former, all))
    // "Just half of that" needs no word of correction.
    :want | :mention if hint == :share and points_back(terms) => (Intent.change, name)
    :want if name is none => (Intent.want, name)
    else => return none
  }

  amount = if request.amount == :unstated { :vague } else { request.amount }
  Request { ..request, intent, name: item, amount, hint }
}

// Leaves out what's replaced, as in "lb not kg" and "change the kg to lb".
fn new_words(all: [Term]) -> [Term] {
  outright = before_condition(all)
  terms = outright[..outright.find_where(it => it.is_cue(:instead_of)) else outright.size]
  link = terms.find_last_where(it => it.text is "to" | "with")
    else terms.find_where(it => it.text == "for")
  before_aside(
    if link is some(at) and has_cue(terms[..at], :swap) { terms[at + 1..] } else { terms }
  )
}

fn points_back(terms: [Term]) -> Bool {
  not has_cue(terms, :remark)
    and (has_cue(terms, :adjust)
      or refers_back(terms)
      or terms.any(it => it.text is "that" | "it" | "them"))
}

fn hint_in(terms: [Term], message: Str) -> Hint? {
  if terms.any(it => it.is_cue(:adjust) and it.text.starts_with("hal")) { return :share }

  at = terms.find_where(it => it.is_firm_amount()) else {
    words = terms.filter(it => it.is_word())
    is_unit = words.all(is_size_word) and words.any(it => names_package(it.text))
    return if is_unit { :size } else { none }
  }

  (before, after) = (terms[..at], terms[at + 1..])
  if after.any(it => it.is_firm_amount() and it.text != "one") { return none }
  if is_share(terms[at], after) { return :share }
  if is_size(before, terms[at], after, message) { return :size }

  is_measure = terms[at].kind is :amount(:measured(_), none)
  if is_measure and is_of_each(before) { :each } else { none }
}

// "Half" and "3/4 of that" are shares. "Half a cabbage" isn't, and "1/2" keeps the earlier unit.
fn is_share(term: Term, after: [Term]) -> Bool {
  if not (term.kind is :amount(:bare(number), _) and number < one) { return false }
  if after.first()?.text == "of" { return not after.any(it => it.is_amount()) }
  term.text.bytes.any(it => it is 'a'..='z') and not after.any(it => it.is_word())
}

fn is_size(before: [Term], term: Term, after: [Term], message: Str) -> Bool {
  words = term.text.words().list().map(it => Text(it))
  if noun_size(words) > 0 { return true }
  if words[0] is "a" | "an" | "another" { return false }

  is_described =
    before.last()?.text == "the" or after.first()?.text is some("one" | "ones" | "size")
  match term.kind {
    // "The 12 packs" and "12-packs" have twelve in each, but "12 packs" are twelve of them.
    :amount(:packed(number, :pack), _) => is_described
      or message[term.start..term.end].lower_ascii().contains("-pack")
      or (number >= 6 * one and is_of_each(before))
    // "1 lb bags", "18 count" and "half gallons" have no count, as "two 1 lb bags" has.
    :amount(:measured(_), container) => {
      has_count = not (read_number(words) is some(first) and noun_size(words[first.size..]) > 0)
      is_one_package = container is not none
        or words.last() is some("ct" | "count")
        or (words[0] == "half" and term.text.ends_with("s"))
      not has_count and (is_one_package or (is_described and after.first()?.text != "of"))
    }
    else => false
  }
}

fn is_of_each(before: [Term]) -> Bool { before.last()?.text is some("make them" | "make those") }

fn names_package(word: Str) -> Bool { word == "dozens" or container_named(word) is not none }

// These would otherwise be taken for an item that the store doesn't know.
fn is_size_word(term: Term) -> Bool {
  term.kind == :word(false)
    and (names_package(term.text) or term.text is "in" | "size" | "kind" | "many" | "amount")
}

fn without_size_words(name: Name?, terms: [Term]) -> Name? {
  named = try name
  words = named.label.words()
    .list()
    .filter(word => not terms.any(it => it.text == word and is_size_word(it)))
  if words.is_empty() { return none }
  Name { ..Name(words.join(" ")), is_canned: named.is_canned }
}
