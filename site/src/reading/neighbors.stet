// The ways in which a phrase and those just before it change each other. In each of these, `part`
// is the phrase that's being read, and `earlier` has the rest of its message so far.
import ../rules/request { Intent, Request }
import ./one_phrase { is_refusal }
import ./parts { Part, ends_in_retraction }
import ./phrases { Phrase, changes_named_item, warns_of_correction }
import ./terms { after_fillers, has_condition, has_cue }

// The price doesn't part the items in "skip the coffee (8.99) and the bacon". Returns true if the
// part is only such a figure, and has been given away.
pub fn give_figures_to_previous(edit earlier: List<Part>, part: Part) -> Bool {
  is_only_figure = part.request.intent == :chat and part.phrase.terms.all(it => it.is_figure)
  if is_only_figure and part.phrase.link == :pause and edit earlier.last() is some(previous) {
    previous.request.figures += part.request.figures
    return true
  }

  false
}

pub fn follow_previous(edit earlier: List<Part>, edit part: Part, message: Str) {
  previous = earlier.last() else return
  edit request = part.request
  request.intent = intent_after(previous.phrase, previous.request, part.phrase, request)
  request.clues.is_second_choice =
    part.phrase.link != :new_sentence and has_cue(previous.phrase.terms, :fallback)

  // "No wait, 8" is quoted whole, since "8" says little by itself.
  if request.is_correction() and warns_of_correction(previous.phrase, previous.request) {
    request.quote = request.quote.through(previous.request.quote, message)

    // The warning is still needed to tell whether an addition is corrected.
    if not request.asks_for_more()
        and not previous.phrase.terms.any(it => it.is_condition() or it.is_hedge()) {
      _ = earlier.pop()
    }
  }
}

// "Scratch that, 5" is short for "scratch that, make it 5". `was_retracted` says whether the
// messages before this one ended in such words.
pub fn follow_retraction(earlier: [Part], edit request: Request, was_retracted: Bool) {
  if request.intent != :want or request.name is not none or request.amount == :unstated { return }

  is_retracted = ends_in_retraction(earlier)
  request.clues.may_be_reply = is_retracted is none and was_retracted
  if is_retracted else was_retracted { request.intent = :redo }
}

// "Not the limes, skip the apples" has its exception first.
pub fn spare_previous(edit earlier: List<Part>, part: Part) {
  if part.request.intent == :cancel
      and has_cue(part.phrase.terms, :cancel)
      and part.phrase.link == :pause
      and edit earlier.last() is some(previous)
      and previous.request.intent == :cancel
      and is_exception(previous.phrase) {
    previous.request.intent = :keep
  }
}

// One phrase can color the next, as in "Sorry, 3 lb" or "skip the milk and eggs".
fn intent_after(earlier: Phrase, previous: Request, phrase: Phrase, request: Request) -> Intent {
  if request.intent is :chat | :note { return request.intent }

  is_same_sentence = phrase.link != :new_sentence
  if is_same_sentence and has_cue(earlier.terms, :fallback) {
    // "If not ripe, skip them" and "if not too dear, make it 8" are left for `with_conditions`.
    is_own = request.intent == :cancel or request.changes_amount()
    return if is_own and earlier.terms[0].is_condition() { request.intent } else { :mention }
  }

  if is_spared(earlier, previous, phrase, request) {
    return if previous.is_correction() { :as_is } else { :keep }
  }

  // The "brown" in "skip the limes if they're hard or brown" isn't a second item.
  ends_condition =
    has_condition(earlier.terms) and not phrase.is_set_off() and not request.clues.refers_back
  if previous.is_cancellation()
      and not ends_condition
      and is_skipped_too(previous, phrase, request) {
    return :cancel_if_listed
  }

  if request.intent != :want { return request.intent }

  is_bare_name = request.amount == :unstated and not has_cue(phrase.terms, :ask)
  if is_same_sentence and is_bare_name and previous.intent is :keep | :as_is {
    // "Don't skip the apples, just the limes" has to be asked about.
    if phrase.terms[0].text == "just" { return :mention }
    if phrase.link == :joined and request.clues.refers_back { return previous.intent }
  }

  if is_same_sentence
      and is_bare_name
      and not ends_condition
      and (phrase.link == :joined or phrase.terms[0].text != "just")
      and previous.name is not none
      and previous.intent is :cancel | :cancel_if_listed {
    return if phrase.link == :joined and previous.intent == :cancel {
      :cancel
    } else {
      :cancel_if_listed
    }
  }

  goes_on_correcting =
    phrase.link == :joined and previous.intent == :change and request.name is not none
  if goes_on_correcting or warns_of_correction(earlier, previous) { :change } else { :want }
}

// The apples go as well in "scratch that and the apples" and "skip the limes, the apples too".
fn is_skipped_too(previous: Request, phrase: Phrase, request: Request) -> Bool {
  is_only_item = phrase.terms.all(
    it => it.is_word() or it.is_cue(:also) or it.text is "the" | "my" | "those" | "please"
  )
  if phrase.link == :new_sentence or request.name is none or not is_only_item { return false }
  if request.intent == :also { return request.clues.refers_back }
  phrase.link == :joined and previous.name is none
}

// The limes stay in "skip the apples, not the limes" and "don't skip the apples or drop the limes".
fn is_spared(earlier: Phrase, previous: Request, phrase: Phrase, request: Request) -> Bool {
  if previous.intent is :keep | :as_is {
    // "Don't take the apples and limes off" has just one verb.
    shares_verb = phrase.link == :joined
      and phrase.terms.first_where(it => it.text == "take" or it.is_cue(:cancel))?.text == "off"
    return request.intent == :cancel
      and (shares_verb or phrase.is_led_by("or") or phrase.is_led_by("nor"))
  }

  (previous.is_cancellation()
      or has_cue(earlier.terms, :cancel)
      or changes_named_item(earlier.terms))
    and not is_refusal(earlier.terms)
    and is_exception(phrase)
    and request.name is not none
}

fn is_exception(phrase: Phrase) -> Bool {
  after_fillers(phrase.terms).first()?.kind == :cue(:instead_of)
    and not phrase.terms.any(it => it.text == "either")
}
