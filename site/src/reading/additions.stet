// Tells "no wait, 3 more", which corrects an addition, from "and 3 more", which makes another.
import ../rules/request { Request }
import ./parts { Part }
import ./phrases { before_aside, warns_of_correction }
import ./terms { Term, after_fillers, has_cue, since }

pub fn mark_corrected_additions(edit parts: List<Part>) {
  for at in 0..parts.size {
    Part { phrase, request } = copy parts[at]
    if not request.asks_for_more() or has_cue(phrase.terms, :also) { continue }

    // "Sorry, and 3 more" only adds, but "actually 3 more limes and 2 more lemons" corrects both.
    follows_correction = parts[..at].last() is some(before)
      and if phrase.link == :joined {
        before.request.intent == :more
          and before.request.corrects_addition
          and request.name is not none
      } else {
        (warns_of_correction(before.phrase, before.request) and not phrase.is_led_by("and"))
          or has_correcting_words(warning_in(before, parts[at..]))
      }

    own = phrase.terms[..phrase.terms.size - warning_in(parts[at], parts[at + 1..]).size]
    if follows_correction or has_correcting_words(own) or closes_correction(parts[at + 1..]) {
      parts[at].request.corrects_addition = true
    }
  }
}

// Between two additions to one item, "scratch that" only says that the second corrects the first.
pub fn join_retracted_additions(edit requests: List<Request>) {
  for at in 0..requests.size {
    retraction = copy requests[at]
    if not retraction.is_retraction() or retraction.is_held() { continue }

    first = copy (requests[..at].last_where(it => it.intent != :chat) else continue)
    next = at + 1 + (requests[at + 1..].find_where(it => it.intent != :chat) else continue)
    second = copy requests[next]
    if [first, second].all(it => it.intent == :more and not it.is_held())
        and second.quote.message == retraction.quote.message
        and (second.name is none or second.name?.stems == first.name?.stems) {
      requests[at].intent = :chat
      requests[next].corrects_addition = true
      requests[next].full_words = "{retraction.words()} … {second.words()}"
    }
  }
}

// The last words of "2 more limes no wait" are about any addition that comes next.
fn warning_in(part: Part, later: [Part]) -> [Term] {
  is_followed =
    later.first() is some(next) and next.request.intent == :more and next.phrase.link == :pause
  if part.request.intent != :more or not is_followed { return [] }
  since(part.phrase.terms, it => it.is_content() or it.is_cue(:more) or it.text == "instead")
}

// The verb in "increase it by 3" corrects nothing, and nor does "3 more only if they're ripe".
fn has_correcting_words(all: [Term]) -> Bool {
  terms = before_aside(all)
  for at, term in terms {
    rest = all[at + 1..]
    is_correcting = match term.kind {
      :cue(:change | :redo | :no) => term.text != "only" or rest.first()?.text != "if"
      :cue(:swap) =>
        rest.any(it => it.text is "to" | "for" | "with") and not rest.any(it => it.text == "by")
      :cue(:instead_of) => after_fillers(rest).first()?.is_firm_amount() else false
      else => false
    }

    if is_correcting { return true }
  }

  false
}

// Whether the sentence only goes on as "3 more, I mean" does.
fn closes_correction(later: [Part]) -> Bool {
  rest = later[..later.find_where(it => it.phrase.link == :new_sentence) else later.size]
  rest.all(it => it.request.intent == :chat)
    and rest.any(it => it.phrase.terms.any(term => term.is_cue(:redo) or term.text == "actually"))
}
