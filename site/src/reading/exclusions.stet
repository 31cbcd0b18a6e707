// Spots "just the apples", which may take everything else off.
import ../rules/matching { has_preference }
import ./parts { Part }
import ./phrases { before_aside }
import ./terms { Term, has_condition }

// The first request of "just the apples and the limes" is given the names of both.
pub fn mark_exclusions(edit parts: List<Part>, message: Str) {
  var from = 0
  while from < parts.size {
    if not is_listed(parts[from]) {
      from += 1
      continue
    }

    rest = parts[from + 1..]
    size = rest.find_where(
      it => it.phrase.link == :new_sentence or not is_listed(it) or opens_with_only(it.phrase.terms)
    ) else rest.size
    list = copy parts[from..=from + size]
    (first, last) = (list[0], list[size])
    is_hedged = rest.get(size) is some(next) and next.phrase.terms[0].is_condition()
    if (opens_with_only(first.phrase.terms) or ends_with_only(last.phrase.terms))
        and not is_hedged {
      parts[from].request.clues.spared = list.filter_map(it => it.request.name)
      parts[from].request.full_words =
        first.request.quote.through(last.request.quote, message).words
    }

    from += list.size
  }
}

// "Only 4 apples", "only ripe apples" and "just the red ones" are about the item itself.
fn is_listed(part: Part) -> Bool {
  Part { phrase, request } = part
  request.intent is :want | :change
    and request.name is some(name)
    and not has_preference(name)
    and (request.amount == :unstated or request.clues.refers_back)
    and not has_condition(phrase.terms)
    and not phrase.terms.any(it => it.text is "one" | "ones")
}

fn opens_with_only(terms: [Term]) -> Bool {
  terms[..terms.find_where(it => it.is_content()) else 0].any(it => it.text is "just" | "only")
}

fn ends_with_only(terms: [Term]) -> Bool {
  before_aside(terms).last_where(it => not it.is_cue(:filler))?.text == "only"
}
