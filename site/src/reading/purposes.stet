// Finds what a correction is said to be "for", if it names no item of its own. In "make it 5 lb for
// the onions", that may be the item that's meant.
import ../rules/names { Name }
import ./parts { Part }
import ./phrases { before_aside }
import ./terms { Term, has_content }

pub fn add_purposes(edit parts: List<Part>, message: Str) {
  for at in 0..parts.size {
    request = parts[at].request
    changes_amount = request.is_correction() or request.intent is :more | :cancel
    if not changes_amount or request.name is not none { continue }

    parts[at].request.clues.purposes = purposes_in(parts[at].phrase.terms)
    if at > 0 and parts[at].phrase.link == :pause { share_purpose(edit parts, at - 1, at, message) }
    if parts.get(at + 1)?.phrase.link == :pause { share_purpose(edit parts, at + 1, at, message) }
  }
}

// The purpose has a phrase to itself in "for the onions, make it 5 lb".
fn share_purpose(edit parts: List<Part>, from: Size, to: Size, message: Str) {
  Part { phrase, request } = copy parts[from]
  purposes = purposes_in(phrase.terms)
  if purposes.is_empty() or has_content(before_aside(phrase.terms)) { return }

  parts[to].request.clues.purposes += purposes

  // It needs no question of its own, unless it may be an order, as "for breakfast bagels" may.
  if request.intent == :mention and not phrase.terms.any(it => it.kind == :word(false)) {
    parts[to].request.quote = parts[to].request.quote.through(request.quote, message)
    parts[from].request.intent = :chat
  }
}

fn purposes_in(terms: [Term]) -> List<Name> {
  var names = List<Name>()
  for at, term in terms {
    if term.text == "for" and first_name(before_aside(terms[at + 1..])) is some(name) {
      names.push(name)
    }
  }

  names
}

// A name ends at a plural or before a day, so "the onions Dana" are onions but "onion soup" isn't.
fn first_name(terms: [Term]) -> Name? {
  var words = List<Text>()
  for term in terms[try terms.find_where(it => it.is_word())..] {
    if not term.is_word() or term.text is "tonight" | "tomorrow" { break }
    words.push(term.text)
    if term.is_known_word() and term.text.ends_with("s") { break }
  }

  if words.is_empty() { none } else { Name(words.join(" ")) }
}
