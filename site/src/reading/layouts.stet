// Keeps each amount with its own item, in lists that aren't laid out as "6 apples, 3 lemons".
import ../rules/matching { is_preference }
import ./terms { Term, after_fillers, since }

pub fn pair_amounts(edit terms: List<Term>, message: Str) {
  join_leading_amounts(edit terms, message)

  var at = 0
  while at < terms.size {
    ends = if may_open_list(terms, at) { trailing_amounts(terms, at, message) } else { [] }
    for end in ends.reversed() {
      pause = Term {
        kind: :cue(:pause),
        text: ",",
        start: terms[end - 1].end,
        end: terms[end - 1].end,
      }

      terms.insert(end, pause)
    }

    at += 1
  }
}

// A dash, a colon or a bracket may stand between an item and its amount.
fn is_link(terms: [Term], at: Size, message: Str) -> Bool {
  terms.get(at) is some(term) and message[term.start..term.end] is "-" | "–" | "—" | ":" | ")"
}

fn name_size(terms: [Term]) -> Size {
  terms.find_where(it => not it.is_word() and not it.is_cue(:filler)) else terms.size
}

// Drops the dashes in "2 - limes" and "3 - lemons". The one in "5 - sounds good" stays, unless the
// message has other signs of being a list.
fn join_leading_amounts(edit terms: List<Term>, message: Str) {
  var links = List<Size>(), chain_end = 0
  for at, term in terms {
    if not term.is_firm_amount() or not is_link(terms, at + 1, message) { continue }

    end = at + 2 + name_size(terms[at + 2..])
    name = terms[at + 2..end]
    is_named = name.first()?.kind is some(:word(_))
      and name.any(it => it.is_word() and not is_preference(it.text))
    has_own_amount = terms.get(end) is some(next)
      and (next.is_cue(:remark) or (next.is_amount() and not is_link(terms, end + 1, message)))
    is_chained = at >= chain_end and terms[chain_end..at].all(it => it.is_break())
    if is_named and not has_own_amount and (is_chained or is_free(terms[..at])) {
      links.push(at + 1)
      chain_end = end
    }
  }

  if links.size < 2 and not terms.any(it => it.is_known_word()) { return }
  for at in links.reversed() { terms.remove(at) }
}

// Whether an amount after these terms begins a phrase, and has no item that's waiting for it.
fn is_free(before: [Term]) -> Bool {
  if not since(before, it => it.is_break()).all(it => it.kind is :cue(:filler | :ask | :also)) {
    return false
  }

  sentence = since(before, it => it.is_cue(:stop))
  end = sentence.find_last_where(it => it.is_content()) else return true
  since(sentence[..=end], it => it.is_break()).any(it => it.is_firm_amount())
}

// The "Dana" in "hi Dana 6 lemons" isn't an item.
fn may_open_list(terms: [Term], at: Size) -> Bool {
  terms[at].is_word() and match terms[..at].last_where(it => not it.is_cue(:filler))?.kind {
    none | some(:cue(:stop | :pause | :join | :ask | :also | :change)) => true
    some(:cue(:greeting)) => terms[at].is_known_word()
    else => false
  }
}

// Says where each item but the last ends in "apples 6 lemons 3 limes 2", which begins with an item
// and ends with an amount.
fn trailing_amounts(terms: [Term], from: Size, message: Str) -> List<Size> {
  var ends = List<Size>(), at = from
  while after_fillers(terms[at..]).first()?.kind is some(:word(_)) {
    if at > from { ends.push(at) }
    at += name_size(terms[at..])
    if is_link(terms, at, message) { at += 1 }
    if not (terms.get(at)?.is_firm_amount() else false) or terms.get(at + 1)?.text == "of" {
      return []
    }

    at += 1
  }

  ends
}
