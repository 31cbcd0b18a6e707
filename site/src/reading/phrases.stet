// Splits a message into phrases, each of which is about one item at most.
import ../rules/customer { Message }
import ../rules/names { Name, stem }
import ../rules/request { Quote, Request }
import ./terms { Term, has_condition, has_content, has_cue, refers_back }

// How a phrase follows the one before it.
pub type Link = new_sentence | pause | joined

// `lead` has the punctuation and the joining words that came before it.
pub data Phrase { terms: List<Term> = [], link: Link, lead: List<Term> = [] }

pub fn Phrase.runs_on(self) -> Bool { @link != :new_sentence and @lead.is_empty() }
pub fn Phrase.is_set_off(self) -> Bool { @lead.any(it => it.kind is :cue(:stop | :pause)) }
pub fn Phrase.is_led_by(self, text: Str) -> Bool { @lead.any(it => it.text == text) }

// The message's own words for a run of its terms.
pub fn quote_of(terms: [Term], message: Message) -> Quote {
  (start, end) = (terms[0].start, terms[terms.size - 1].end)
  Quote { message: message.id, start, words: message.text[start..end] }
}

pub fn split_phrases(terms: [Term]) -> List<Phrase> {
  var phrases = List<Phrase>(), current = Phrase { link: :new_sentence }, is_in_condition = false
  for at, term in terms {
    ahead = up_to_break(terms[at + 1..])
    ends_skips = ahead.first()?.text == "not" and lists_skips(current, phrases)
    if term.is_cue(:pause) and not ends_skips and is_one_thought(current.terms, ahead) { continue }

    separator = link_made_by(term, current.terms)
    if separator is not none
        or (meets_condition(term, current.terms, ahead, is_in_condition)
          else begins_phrase(term, current.terms, ahead))
        or begins_exception(term, current, phrases, ahead) {
      link = separator else Link.pause
      if not current.terms.is_empty() {
        phrases.push(replace(edit current, Phrase { link }))
      } else if separator is not none and current.link != :new_sentence {
        current.link = link
      }
    }

    if separator is none { current.terms.push(term) } else { current.lead.push(term) }
    is_in_condition =
      term.is_condition() or (is_in_condition and term.kind is not :cue(:stop | :pause))
  }

  if not current.terms.is_empty() { phrases.push(current) }
  phrases
}

fn up_to_break(terms: [Term]) -> [Term] {
  terms[..terms.find_where(it => it.is_break()) else terms.size]
}

// The comma doesn't end "limes, not lemons" or "increase the limes, by 2".
fn is_one_thought(so_far: [Term], ahead: [Term]) -> Bool {
  first = ahead.first() else return false

  // Nor do the brackets end "2 lb (80/20) beef".
  if so_far.any(it => it.is_firm_amount()) and not so_far.any(it => it.is_word()) {
    if ahead.all(it => it.is_figure) or (so_far[so_far.size - 1].is_figure and first.is_word()) {
      return true
    }
  }

  gives_amount = ahead.first_where(it => it.is_content())?.kind is some(:amount(_, _))
  if gives_amount and first.text.cut(' ').0 is "by" | "from" | "to" {
    is_about_item = so_far.any(it => it.is_word())
      and (refers_back(so_far) or has_cue(so_far, :change))
      and not has_cue(so_far, :ask)
    return is_about_item or so_far.any(it => it.can_resize())
  }

  has_content(so_far) and first.is_cue(:instead_of) and not takes_exception(so_far, ahead)
}

fn link_made_by(term: Term, so_far: [Term]) -> Link? {
  match term.kind {
    :cue(:stop) => :new_sentence
    :cue(:pause) => :pause
    :cue(:join) => :joined
    // "No milk or eggs" is about both, where "apples or pears" is a choice to ask about.
    else => if term.text == "or"
        and so_far.any(it => it.kind is :cue(:cancel | :keep | :as_is | :no)) {
      :joined
    } else {
      none
    }
  }
}

// "Skip the apples, not the limes" is about two items, and swaps neither for the other.
fn begins_exception(term: Term, current: Phrase, earlier: [Phrase], ahead: [Term]) -> Bool {
  if not term.is_cue(:instead_of) { return false }
  if takes_exception(current.terms, ahead) { return not has_condition(current.terms) }

  // The same goes for "skip the apples and lemons, not the limes".
  lists_skips(current, earlier)
    and (term.text == "not" or (current.link == :joined and not current.is_led_by(",")))
    and refers_back(ahead)
}

// Whether this is a later item in a list of those to skip, as the lemons are in "no apples,
// lemons".
fn lists_skips(current: Phrase, earlier: [Phrase]) -> Bool {
  current.link != :new_sentence
    and is_only_name(current.terms)
    and has_content(current.terms)
    and current.terms[0].text != "just"
    and earlier.last_where(it => it.link == :new_sentence or not is_only_name(it.terms))
      is some(first)
    and (cancels(first.terms)
      or first.terms is [.., no, item] and no.is_cue(:no) and item.is_word())
}

// A "not" can't make a swap of "skip the apples", or of "make the apples 10".
fn takes_exception(terms: [Term], ahead: [Term]) -> Bool {
  cancels(terms)
    or (changes_named_item(terms)
      and refers_back(ahead)
      and not ahead.any(it => it.is_firm_amount()))
}

pub fn changes_named_item(terms: [Term]) -> Bool {
  verb =
    terms.find_where(it => it.is_cue(:swap) or it.text is "make the" | "make my") else return false
  terms[verb..].first_where(it => it.is_word() or it.text is "to" | "for" | "with")?.kind
    is some(:word(_))
}

// "Scratch that get limes" and "never mind get limes" go on to something else.
fn cancels(terms: [Term]) -> Bool {
  at = terms.find_last_where(it => it.is_cue(:cancel)) else return false
  [next, ..] = terms[at + 1..] else return true
  starts_over = next.text is "that" | "it"
    or (next.kind is :cue(:ask | :redo) and terms[at].text is "never mind" | "nevermind" | "nvm")
  not (starts_over and has_content(terms[at + 1..]))
}

// Whether a phrase only warns that a correction is coming, as "no wait" does.
pub fn warns_of_correction(phrase: Phrase, request: Request) -> Bool {
  request.intent == :chat and phrase.terms.any(it => it.kind is :cue(:change | :redo | :no))
}

pub fn is_only_name(terms: [Term]) -> Bool { terms.all(it => it.is_word() or it.is_cue(:filler)) }

// People often leave out the commas, as in "2 lb onions 3 lemons actually 4".
fn begins_phrase(term: Term, so_far: [Term], ahead: [Term]) -> Bool {
  is_in_aside = has_cue(so_far, :aside) and not has_cue(so_far, :swap)
  match term.kind {
    :cue(:fallback) => true
    :cue(:more) if so_far.last()?.text == "the" => false
    // "Change the limes to 3 more limes" is one request.
    :cue(:more)
      if so_far.last()?.kind is some(:amount(_, _))
        and so_far.any(it => it.kind is :cue(:swap | :instead_of)) => false
    // "Scratch that plus the apples" is about two items.
    :cue(:also)
      if so_far is [.., verb, last]
        and verb.is_cue(:cancel)
        and last.text is "that" | "it"
        and refers_back(ahead) => true
    :cue(:swap) if ahead.any(it => it.text == "by") => is_in_aside or is_complete(so_far, term)
    :cue(:ask | :also | :more | :change | :redo | :swap | :cancel | :keep | :as_is | :no) =>
      has_content(before_aside(ahead)) and (is_in_aside or is_complete(so_far, term))
    :amount(_, _) if awaits_amount(so_far) => false
    :amount(:measured(_) | :packed(_, _), _) if is_in_aside => true
    :amount(_, _) if is_in_aside => (term.text is not ("a" | "an")
        and ahead.first()?.kind == :word(true))
      or follows_purpose(term, so_far, ahead)
    :amount(_, _) => begins_next_item(term, so_far, ahead)
    else => false
  }
}

// An item begins in "for the party 3 mangoes", but not in "for my 3 kids" or "for Friday 5 pm".
fn follows_purpose(amount: Term, so_far: [Term], ahead: [Term]) -> Bool {
  opening = so_far.last_where(it => it.is_cue(:aside)) else return false
  last = so_far[so_far.size - 1]
  next = ahead.first_where(it => it.text is not ("of" | "x")) else return false
  opening.text is "for" | "to make" | "to go with" | "from" | "in the"
    and (last.is_word() or last.text is "me" | "us" | "them" | "today" | "this week")
    and last.text is not ("baking" | "cooking" | "feeding" | "serving")
    and (amount.text is not ("a" | "an") or not has_content(before_aside(so_far)))
    and next.is_word()
    and not counted_otherwise.stems.has(stem(next.text))
}

const counted_otherwise = Name(
  "am pm oclock minutes hours days nights weeks months years people persons guests adults kids"
    + " children servings times dollars bucks"
)

// Says whether a cancellation begins here, if it's next to a condition. One does in "if they're
// hard skip them" and in "4 limes skip if hard", but not in "if the limes don't look good".
fn meets_condition(term: Term, so_far: [Term], ahead: [Term], is_in_condition: Bool) -> Bool? {
  is_verb = term.is_cue(:cancel) and term.text is not ("off" | "found" | "dont" | "do not")
  next = ahead.first_where(it => not it.is_cue(:filler))
  if not is_in_condition {
    if not term.is_cue(:cancel) or not (try next).is_condition() { return none }
    return is_verb and has_content(so_far)
  }

  match term.text {
    "dont" | "do not" => next?.kind == :cue(:ask)
    "no" if next?.kind == :word(false) => false
    "take" => ahead.any(it => it.text == "off")
    else => if is_verb { true } else { none }
  }
}

// The amount isn't a new item in "drop the onions by 1 lb" or "make it 3 for the 2 lb of onions".
fn awaits_amount(so_far: [Term]) -> Bool {
  match so_far.last()?.text {
    some("from" | "to" | "by") => so_far.any(it => it.can_resize() or it.is_cue(:as_is))
    some("for" | "with") => has_cue(so_far, :as_is)
    some("the") =>
      so_far is [.., before, _] and before.text == "for" and not so_far.any(it => it.is_word())
    else => false
  }
}

// An amount by itself is a whole request in "3 no 4", but not in "3 more lemons".
fn is_complete(so_far: [Term], next: Term) -> Bool {
  if so_far.any(it => it.kind is :cue(:keep | :as_is)) { return next.text != "off" }
  if next.is_cue(:more) { so_far.any(it => it.is_word()) } else { has_content(so_far) }
}

fn begins_next_item(amount: Term, so_far: [Term], ahead: [Term]) -> Bool {
  if so_far.any(it => it.kind is :cue(:swap | :instead_of | :remark | :fallback)) { return false }
  if not so_far.any(it => it.is_word()) { return false }
  if so_far.last()?.text == "x" and ahead.first()?.kind == :cue(:instead_of) { return false }
  before_aside(before_condition(ahead)).any(it => it.is_word())
    or (amount.is_firm_amount() and so_far.any(it => it.is_firm_amount()))
}

pub fn before_condition(terms: [Term]) -> [Term] {
  terms[..terms.find_where(it => it.is_condition()) else terms.size]
}

// Leaves out "for the soup", which says why and not what.
pub fn before_aside(terms: [Term]) -> [Term] {
  terms[..terms.find_where(it => it.is_cue(:aside)) else terms.size]
}
