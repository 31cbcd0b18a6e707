// Finds the amount that a correction says it replaces. In "I meant 10 not 6", that may be all that
// shows which item is meant.
import ../rules/amount { Amount }
import ./parts { Part }
import ./phrases { before_aside, before_condition }
import ./terms { Term, after_fillers, has_cue }

pub fn add_old_amounts(edit parts: List<Part>, message: Str) {
  for at in 0..parts.size {
    request = parts[at].request
    is_unnamed = request.name is none and (request.changes_amount() or request.intent == :cancel)
    may_share = is_unnamed or request.intent == :more
    if is_unnamed or (request.intent is :change | :redo and request.gives_amount()) {
      parts[at].request.clues.old_amount = old_amount_in(before_condition(parts[at].phrase.terms))
    }

    if not may_share { continue }

    if at > 0 { share_old_amount(edit parts, at - 1, at, message) }
    if at + 1 < parts.size { share_old_amount(edit parts, at + 1, at, message) }
  }
}

// The old amount has a phrase to itself in "I meant 10. Not 6" and "the 6 | should be 10".
fn share_old_amount(edit parts: List<Part>, from: Size, to: Size, message: Str) {
  Part { phrase, request } = copy parts[from]
  only_recalls = (request.intent == :mention and has_cue(phrase.terms, :instead_of))
    or (from < to and parts[to].phrase.runs_on() and parts[to].phrase.terms[0].text == "should be")
  if not only_recalls or phrase.terms.count(it => it.is_content()) != 1 { return }

  edit correction = parts[to].request
  is_addition = correction.intent == :more
  if not (correction.is_correction() or is_addition) or correction.clues.old_amount is not none {
    return
  }

  // "Not 2 more, 3 more limes" corrects an addition, and needs nothing to show which item is meant.
  old_amount = old_amount_in(phrase.terms) else return
  if is_addition and not old_amount.is_definite() { return }
  if correction.name is none { correction.clues.old_amount = old_amount }
  correction.corrects_addition = is_addition
  correction.quote = correction.quote.through(request.quote, message)
  parts[from].request.intent = :chat
}

// Finds the 6 in "from 6 to 10", "10 not 6", "to 10 from 6" or "replace 6 with 10".
fn old_amount_in(terms: [Term]) -> Amount? {
  if terms.filter_map(it => it.recalls).first() is some(amount) { return amount }

  for at, term in terms {
    if term.is_cue(:instead_of)
        or term.text == "from"
        or (term.is_cue(:swap) and terms.get(at + 2)?.text is some("for" | "with"))
        or (term.text == "the" and at < before_aside(terms).size) {
      if after_fillers(terms[at + 1..]).first() is some(next)
          and next.is_firm_amount()
          and next.kind is :amount(amount, _) {
        return amount
      }
    }
  }

  none
}
