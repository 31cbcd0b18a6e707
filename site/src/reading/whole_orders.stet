// Spots words that cancel the whole order, or several items that they don't name.
import ../rules/request { Extent, Request }
import ./parts { Part }
import ./phrases { before_aside }
import ./terms { Term, has_content, has_cue }

// The words are "cancel my order" or "take them all off", and not "cancel all the limes".
pub fn cancels_several(all: [Term]) -> Bool {
  terms = before_aside(all)
  at = terms.find_where(it => it.is_cue(:cancel) or it.text is "canceled" | "cancelled")
    else terms.find_last_where(it => it.text == "no")
    else return false
  (before, verb, after) = (terms[..at], terms[at], terms[at + 1..])
  size = after.find_where(it => not may_describe_order(it)) else after.size
  (rest, aside) = (after[size..], all[terms.size..])
  var object = after[..size]
  if before.any(it => it.is_known_word() and not may_describe_order(it)) { return false }

  has_reason = aside.first()?.text is some("because" | "since") and has_content(aside)
  match verb.text {
    "no" => return object.first()?.text is some("order" | "groceries") and rest.is_empty()
    // "Don't order mangoes" and "don't bring it all at once" are about something else.
    "dont" | "do not" | "no need" => {
      if has_content(rest) or (has_content(aside) and not has_reason) { return false }
      if object.any(it => it.text == "anything") { return object.any(it => it.text == "need") }
    }
    "off" | "canceled" | "cancelled" => {
      if before.any(it => it.is_word() and not may_describe_order(it)) { return false }
      object = terms[..at + 1 + size]
    }
    else => {}
  }

  if has_content(rest) and not may_follow_order(object, rest[0]) { return false }

  // "I have to cancel" and "skip this week" don't say what.
  has_no_object = object.all(it => it.text is "please" | "today" | "this week")
    and (object.first()?.text == "this week"
      or (verb.text == "cancel" and before.last()?.text is some("to" | "please")))
  if has_no_object or names_order(object) { return true }

  // "Those" is left for the order to judge, unless the words around it would make it a remark.
  object.any(it => it.text is "them" | "those" | "these")
    and (has_reason or has_cue(before, :remark))
}

fn names_order(terms: [Term]) -> Bool {
  terms.any(
    it => it.text is "order" | "list" | "groceries" | "everything" | "anything" | "all" | "both"
  )
    or (terms.any(it => it.text is "whole" | "entire")
      and terms.any(it => it.text is "thing" | "lot"))
}

fn may_describe_order(term: Term) -> Bool {
  term.kind is :cue(:filler | :ask | :cancel | :change) | :amount(:bare(_), _)
    or term.text is "everything" | "anything" | "both" | "whole" | "entire" | "full" | "thing"
      | "lot" | "rest" | "above" | "items" | "grocery" | "groceries" | "weeks" | "tomorrow"
    or term.text.trim_suffix("s").ends_with("day")
}

// "Cancel my order I'm sick" gives a reason, but "cancel my order of mangoes" names an item.
fn may_follow_order(object: [Term], next: Term) -> Bool {
  next.kind is :cue(:remark | :greeting)
    or next.text is "except" | "apart" | "other" | "said"
    or (not next.is_known_word() and object.last()?.text is some("order" | "everything"))
}

// "Never mind, cancel the whole order" is one request, and the "never mind" isn't about the last
// item.
pub fn join_cancellations(edit parts: List<Part>, message: Str) {
  for at in 0..parts.size {
    before = parts[..at].find_last_where(it => it.request.intent != :chat) else continue
    (earlier, later) = (copy parts[before].request, copy parts[at].request)
    if not names_nothing(earlier) or not names_nothing(later) { continue }

    extent = match (earlier.extent, later.extent) {
      (:several, _) | (_, :several) | (:last_amount, :last_words) => Extent.several
      (:last_words, :last_amount) => Extent.last_amount
      else => continue
    }

    parts[before].request.intent = :chat
    parts[at].request = Request {
      ..later,
      extent,
      quote: later.quote.through(earlier.quote, message),
    }
  }
}

fn names_nothing(request: Request) -> Bool { request.intent == :cancel and request.name is none }
