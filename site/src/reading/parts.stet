// What reading works on, between a message's phrases and its finished requests.
import ../rules/request { Request }
import ./phrases { Phrase, before_aside }
import ./terms { has_condition, has_cue }

// A phrase, and what it has been read as.
pub data Part { phrase: Phrase, request: Request }

// Whether these words ask for nothing that the page can make out.
pub fn Part.is_talk(self) -> Bool {
  if @request.intent is :chat | :note | :mention { return true }
  if @request.may_take_off() or (@request.name is not none and @request.amount.is_definite()) {
    return false
  }

  not before_aside(@phrase.terms).any(
    it => it.is_known_word() or (it.kind is :cue(:ask | :redo | :keep) and not it.is_condition())
  )
}

// No condition ends as "if you" or "if there are" does.
pub fn Part.is_unfinished(self) -> Bool {
  last = @phrase.terms[@phrase.terms.size - 1].text
  last is "you" | "they" | "theyre" | "theres" | "is" | "are" | "the" | "to" | "than" | "over"
}

// "For the party" doesn't part a request from the condition that follows.
pub fn Part.is_only_aside(self) -> Bool {
  @request.intent == :note and @phrase.link == :pause and @phrase.terms[0].is_cue(:aside)
}

// Whether this goes on with a list, as "and limes" or "not the limes" does after "skip the apples".
pub fn Part.goes_on_with_list(self) -> Bool {
  @phrase.link != :new_sentence
    and @request.intent is :cancel | :cancel_if_listed | :keep | :chat
    and not before_aside(@phrase.terms).any(it => it.kind is :cue(:cancel | :no | :keep))
}

// Whether this shares the verb of the amount before it, as in "make the apples 8 and the limes 5".
pub fn Part.goes_on_with_amount(self, earlier: Part) -> Bool {
  @phrase.link == :joined
    and not @phrase.is_set_off()
    and not @phrase.terms.any(
      it => it.kind is :cue(:ask | :redo | :swap | :change) and not it.is_condition()
    )
    and not earlier.request.may_take_off()
    and [@request, earlier.request].all(it => it.changes_amount() and it.name is not none)
}

// The "skip them" in "4 avocados if they're hard, skip them" is about the same item.
pub fn Part.is_about(self, earlier: Part) -> Bool {
  if @phrase.link == :joined or has_cue(@phrase.terms, :change) { return false }
  name = @request.name else return true
  earlier.request.name is some(other) and name.is_within(other)
}

// Whether the last words are "scratch that" or the like, or none if there's only chat. The amount
// in "skip them if they're under 2 lb" is part of the condition.
pub fn ends_in_retraction(parts: [Part]) -> Bool? {
  last = try parts.last_where(it => it.request.intent != :chat or has_condition(it.phrase.terms))
  last.request.is_retraction() and not has_condition(last.phrase.terms)
}
