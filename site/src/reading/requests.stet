// The first stage, which turns a message into a list of requests.
import ../rules/matching { Catalog, is_only_preference }
import ../rules/names { Name }
import ../rules/request { Intent, Quote, Request }
import ./phrases { Phrase, before_aside, split_phrases }
import ./terms { Term, has_content, has_cue, read_terms }

// `sender` is the customer's name, so that a signature isn't taken for an item.
pub fn read_requests(id: Int, message: Str, sender: Str, catalog: Catalog) -> List<Request> {
  found = split_phrases(read_terms(message, catalog))
  var requests = List<Request>()
  for at, phrase in found {
    (start, end) = (phrase.terms[0].start, phrase.terms[phrase.terms.size - 1].end)
    var next = read_phrase(phrase.terms, Quote { message: id, start, words: message[start..end] })
    if is_signature(next, phrase.terms, sender) { next.intent = :chat }
    if at > 0 and requests.last() is some(previous) {
      next.intent = intent_after(found[at - 1], previous, phrase, next)

      // "No wait, 8" is quoted whole, since "8" says little by itself.
      if next.is_correction() and is_retraction(found[at - 1], previous) {
        from = previous.quote.start
        next.quote = Quote { message: id, start: from, words: message[from..end] }
        _ = requests.pop()
      }
    }

    requests.push(next)
  }

  requests
}

fn is_signature(request: Request, terms: [Term], sender: Str) -> Bool {
  request.name is some(name)
    and name.is_within(Name(sender))
    and terms.all(it => it.kind == :word(false))
}

// One phrase can color the next, as in "Sorry, 3 lb" or "skip the milk and eggs".
fn intent_after(earlier: Phrase, previous: Request, phrase: Phrase, request: Request) -> Intent {
  if request.intent is :chat | :note { return request.intent }

  is_same_sentence = phrase.link != :new_sentence
  if is_same_sentence and has_cue(earlier.terms, :fallback) { return :mention }
  if request.intent != :want { return request.intent }

  is_bare_name = request.amount == :unstated and not has_cue(phrase.terms, :ask)
  if is_same_sentence
      and is_bare_name
      and previous.name is not none
      and previous.intent is :cancel | :cancel_if_listed {
    return if phrase.link == :joined and previous.intent == :cancel {
      :cancel
    } else {
      :cancel_if_listed
    }
  }

  goes_on_correcting =
    phrase.link == :joined and previous.intent == :change and request.name is not none
  if goes_on_correcting or is_retraction(earlier, previous) { :change } else { :want }
}

// Whether a phrase only warns that a correction is coming, as "no wait" does.
fn is_retraction(phrase: Phrase, request: Request) -> Bool {
  request.intent == :chat and phrase.terms.any(it => it.kind is :cue(:change | :redo | :no))
}

fn read_phrase(all: [Term], quote: Quote) -> Request {
  if has_cue(all, :fallback) { return Request { quote, intent: :note } }
  if read_swap(all, quote) is some(swap) { return swap }

  terms = before_aside(all)
  if not has_content(terms) { return read_without_item(all, quote) }

  if is_greeting(terms) { return Request { quote, intent: :chat } }
  if has_cue(terms, :remark) { return read_remark(terms, quote) }

  item = read_item(terms, quote)
  if item.name is none and item.amount == :unstated {
    Request { quote, intent: :note }
  } else {
    item
  }
}

fn read_without_item(all: [Term], quote: Quote) -> Request {
  // "For breakfast bagels" may be an order that's missing its comma.
  if all.last()?.kind == :word(true) { return read_remark(all, quote) }
  if has_content(all) or has_cue(all, :remark) and not has_cue(all, :cancel) {
    return Request { quote, intent: :note }
  }

  // "Double that" and "cancel my order" have to be asked about.
  if has_cue(all, :adjust) or has_cue(all, :more) {
    return Request { quote, intent: :mention, amount: :vague }
  }

  if has_cue(all, :cancel) {
    is_sweeping = all.any(it => it.text is "all" | "order" | "list" or it.is_cue(:remark))
    return Request { quote, intent: if is_sweeping { :mention } else { :cancel } }
  }

  is_made_none = has_cue(all, :redo) and all.last()?.kind == :cue(:no)
  Request { quote, intent: if is_made_none { :cancel } else { :chat } }
}

// A single unknown word straight after "hi" or "thanks" is the shopper's name.
fn is_greeting(terms: [Term]) -> Bool {
  terms.filter(it => not it.is_cue(:filler)).map(it => it.kind) is [:cue(:greeting), :word(false)]
}

// A sentence is only a note, unless it has a product or an amount in it.
fn read_remark(terms: [Term], quote: Quote) -> Request {
  known = terms.filter(it => it.is_known_word() or it.is_firm_amount())
  if known.is_empty() { return Request { quote, intent: :note } }
  Request { ..read_item(known, quote), intent: :mention }
}

// Reads "limes instead of lemons", "swap the lemons for limes" or "3 lb, not 2".
fn read_swap(terms: [Term], quote: Quote) -> Request? {
  if terms.find_where(it => it.is_cue(:instead_of)) is some(at) {
    return replacing(terms[at + 1..], terms[..at], quote)
  }

  from = try terms.find_where(it => it.is_cue(:swap))
  at = from + try terms[from..].find_where(it => it.text is "for" | "to" | "with")
  replacing(terms[..at], terms[at + 1..], quote)
}

fn replacing(former: [Term], latter: [Term], quote: Quote) -> Request? {
  if has_cue(latter, :remark) or not has_content(before_aside(latter)) { return none }

  wanted = read_item(before_aside(latter), quote)
  name = read_name(before_aside(former))
    else return Request { ..wanted, intent: if has_content(former) { :change } else { :redo } }

  if wanted.name is not none {
    return Request { ..wanted, intent: :swap(name), refers_back: refers_back(former) }
  }

  Request { ..wanted, intent: :change, name, refers_back: refers_back(former) }
}

fn read_item(terms: [Term], quote: Quote) -> Request {
  name = read_name(terms)
  var item = Request { quote, intent: read_intent(terms), name, refers_back: refers_back(terms) }
  if amount_position(terms, name) is some(at) and terms[at].kind is :amount(amount, _) {
    item.amount = amount
    item.is_amount_first = terms[at..].any(it => it.is_word())
  }

  // "Remove two lemons" and "fewer onions" don't say what's left, so that has to be asked.
  is_subtraction = item.intent == :cancel and subtracts(terms)
  if is_subtraction or has_cue(terms, :adjust) {
    return Request { ..item, intent: :change, amount: :vague }
  }

  if terms.count(it => it.is_firm_amount()) > 1 { item.amount = :vague }
  item
}

fn amount_position(terms: [Term], name: Name?) -> Size? {
  // The "one" in "the sourdough one" isn't an amount.
  if terms.size > 2 and terms.last()?.text == "one" and terms[0].text == "the" { return none }
  terms.find_where(it => it.is_firm_amount())
    else terms.find_where(it => it.is_amount() and name is not none)
}

// "Cancel the two lemons" takes them all off, and "cancel two of the lemons" doesn't.
fn subtracts(terms: [Term]) -> Bool {
  terms.find_where(it => it.is_firm_amount()) is some(at) and not refers_back(terms[..at])
}

fn refers_back(terms: [Term]) -> Bool { terms.any(it => it.text is "the" | "those" | "my") }

fn read_name(terms: [Term]) -> Name? {
  name = Name(terms.filter(it => it.is_word()).map(it => it.text).join(" "))
  if is_only_preference(name) { return none }
  Name { ..name, is_canned: terms.any(it => it.kind is :amount(_, some(:can))) }
}

fn read_intent(terms: [Term]) -> Intent {
  if has_cue(terms, :cancel) or is_refusal(terms) { return :cancel }
  if terms.any(adds_on) { return :more }
  if has_cue(terms, :redo) { return :redo }
  if has_cue(terms, :instead_of) { return :mention }
  if terms.any(it => it.kind is :cue(:change | :swap | :no)) { return :change }
  if has_cue(terms, :also) { :also } else { :want }
}

// "No milk" and "not the milk" refuse it, but "no, actually milk" doesn't.
fn is_refusal(terms: [Term]) -> Bool {
  kept = terms.filter(it => it.kind is not :cue(:filler | :more))
  at = kept.find_where(it => it.is_content()) else return false
  at > 0 and kept[at].is_word() and kept[at - 1].kind is :cue(:no | :instead_of)
}

fn adds_on(term: Term) -> Bool {
  term.is_cue(:more)
    or (term.is_amount() and term.text.words().any(it => it is "another" | "more" | "extra"))
}
