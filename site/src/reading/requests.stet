// The first stage, which turns a message into a list of requests.
import ../rules/amount { Amount }
import ../rules/customer { Answer, Message }
import ../rules/matching { Catalog, is_only_preference }
import ../rules/measure { one }
import ../rules/names { Name }
import ../rules/request { Addition, Clues, Intent, Quote, Request }
import ./additions { join_retracted_additions, mark_corrected_additions }
import ./conditions { Part, is_afterthought, with_conditions }
import ./exclusions { mark_exclusions }
import ./extents { extent_of }
import ./figures { has_two_decimals }
import ./old_amounts { add_old_amounts }
import ./phrases { Phrase, before_aside, changes_named_item, split_phrases, warns_of_correction }
import ./purposes { add_purposes }
import ./replies { mark_reply }
import ./ruling_out { Earlier, without_ruled_out }
import ./sizes { as_hint }
import ./terms { Term, after_fillers, has_condition, has_content, has_cue, read_terms, refers_back }
import ./whole_orders { cancels_several, join_cancellations }

// `sender` is the customer's name, so that a signature isn't taken for an item.
pub fn read_messages(
  messages: [Message],
  sender: Str,
  catalog: Catalog,
  answers: [Answer] = [],
) -> List<Request> {
  var parts = List<List<Part>>(), is_retracted = false
  for message in messages {
    earlier = Earlier { messages: parts, answers }
    own = read_parts(message.id, message.text, is_retracted, earlier, sender, catalog)
    is_retracted = ends_in_retraction(own) else is_retracted
    parts.push(own)
  }

  var requests = List<Request>(), at = 0
  while messages.get(at) is some(message) {
    has_afterthought = at + 1 < messages.size and is_afterthought(parts[at + 1])
    var own = if has_afterthought {
      follows_retraction = parts[at].any(it => it.request.clues.may_be_reply)
      earlier = Earlier { messages: parts[..at], answers }
      read_together(message, messages[at + 1], follows_retraction, earlier, sender, catalog)
    } else {
      with_conditions(parts[at], message.text, catalog)
    }

    if at > 0 { mark_reply(edit own, message.text, catalog) }
    requests += own
    at += if has_afterthought { 2 } else { 1 }
  }

  join_retracted_additions(edit requests)
  requests
}

// Reads an afterthought as the last line of the message before it. A quote that takes it in runs on
// past its own message's end, so an answer to those words lasts only as long as both do.
fn read_together(
  first: Message,
  second: Message,
  follows_retraction: Bool,
  earlier: Earlier,
  sender: Str,
  catalog: Catalog,
) -> List<Request> {
  (text, offset) = ("{first.text}\n{second.text}", first.text.size + 1)
  parts = read_parts(first.id, text, follows_retraction, earlier, sender, catalog)
  var requests = with_conditions(parts, text, catalog)
  for edit request in requests {
    request.full_words = request.full_words?.replace("\n", " … ")
    if request.quote.start >= offset {
      request.quote = Quote {
        ..request.quote,
        message: second.id,
        start: request.quote.start - offset,
      }
    }
  }

  requests
}

// A message `follows_retraction` if the customer's last words were "scratch that" or the like.
fn read_parts(
  id: Int,
  message: Str,
  follows_retraction: Bool,
  earlier: Earlier,
  sender: Str,
  catalog: Catalog,
) -> List<Part> {
  terms = without_ruled_out(read_terms(message, catalog), id, message, earlier, catalog)
  var parts = List<Part>()
  for phrase in split_phrases(terms) {
    (start, end) = (phrase.terms[0].start, phrase.terms[phrase.terms.size - 1].end)
    quote = Quote { message: id, start, words: message[start..end] }
    follows_change =
      phrase.link != :new_sentence and parts.last()?.request.intent is some(:change | :redo | :more)
    var next = read_phrase(phrase.terms, quote, follows_change)
    if next.amount is :times(number, _) and is_plain_multiple(next, catalog) {
      next.amount = :times(number, :plain)
    }

    if is_signature(next, phrase.terms, sender) { next.intent = :chat }
    if corrects_to_figure(phrase, next, parts) {
      next = Request { ..next, intent: :mention, amount: :vague }
    } else if next.intent is not (:note | :mention) {
      next.figures = phrase.terms
        .filter(it => it.is_figure)
        .map(it => Quote { message: id, start: it.start, words: message[it.start..it.end] })
    }

    // The price doesn't part the items in "skip the coffee (8.99) and the bacon".
    is_only_figure = next.intent == :chat and phrase.terms.all(it => it.is_figure)
    if is_only_figure and phrase.link == :pause and edit parts.last() is some(before) {
      before.request.figures += next.figures
      continue
    }

    if parts.last() is some(previous) {
      next.intent = intent_after(previous.phrase, previous.request, phrase, next)
      next.clues.is_second_choice =
        phrase.link != :new_sentence and has_cue(previous.phrase.terms, :fallback)

      // "No wait, 8" is quoted whole, since "8" says little by itself.
      if next.is_correction() and warns_of_correction(previous.phrase, previous.request) {
        next.quote = next.quote.through(previous.request.quote, message)

        // The warning is still needed to tell whether an addition is corrected.
        if not next.asks_for_more()
            and not previous.phrase.terms.any(it => it.is_condition() or it.is_hedge()) {
          _ = parts.pop()
        }
      }
    }

    // "Scratch that, 5" is short for "scratch that, make it 5".
    if next.intent == :want and next.name is none and next.amount != :unstated {
      is_retracted = ends_in_retraction(parts)
      next.clues.may_be_reply = is_retracted is none and follows_retraction
      if is_retracted else follows_retraction { next.intent = :redo }
    }

    if as_hint(next, phrase.terms, message) is some(hinting) { next = hinting }

    if next.is_cancellation() and next.extent != :several {
      next.extent = extent_of(phrase.terms, next.name)
      next.clues.presumes_item = presumes_item(before_aside(phrase.terms))
    }

    // "Not the limes, skip the apples" has its exception first.
    if next.intent == :cancel
        and has_cue(phrase.terms, :cancel)
        and phrase.link == :pause
        and edit parts.last() is some(before)
        and before.request.intent == :cancel
        and is_exception(before.phrase) {
      before.request.intent = :keep
    }

    parts.push(Part { phrase, request: next })
  }

  join_cancellations(edit parts, message)
  mark_corrected_additions(edit parts)
  mark_exclusions(edit parts, message)
  add_purposes(edit parts, message)
  add_old_amounts(edit parts, message)
  parts
}

// "Make that 2.75" gives no amount, but is hardly only a note.
fn corrects_to_figure(phrase: Phrase, request: Request, earlier: [Part]) -> Bool {
  last = phrase.terms.last_where(it => it.text != "please") else return false
  if not last.is_figure or not has_two_decimals(last.text) { return false }
  if request.name is none and request.intent == :more { return true }
  if request.amount != :unstated { return false }

  (request.intent is :chat | :change
      and phrase.terms.any(it => it.is_cue(:swap) or it.text is "make the" | "make my"))
    or warns_of_correction(phrase, request)
    or (request.intent == :chat
      and earlier.last() is some(before)
      and warns_of_correction(before.phrase, before.request))
}

// This is none if there's only chat. The amount in "skip them if they're under 2 lb" is part of the
// condition.
fn ends_in_retraction(parts: [Part]) -> Bool? {
  last = try parts.last_where(it => it.request.intent != :chat or has_condition(it.phrase.terms))
  last.request.is_retraction() and not has_condition(last.phrase.terms)
}

// Pieces and packages can't be confused, in any product that the item may be.
fn is_plain_multiple(request: Request, catalog: Catalog) -> Bool {
  name = request.name else return false
  products = catalog.find(name).candidates().filter_map(id => catalog.product(id))
  not products.is_empty() and not products.any(it => it.packs_pieces())
}

// Only some of the words that cancel do so in themselves. The rest are also found in "off to work",
// "no need to hurry" and "don't knock on the door".
fn presumes_item(terms: [Term]) -> Bool {
  points = refers_back(terms) or terms.any(it => it.text is "both" | "that")
  match terms.first_where(it => it.is_cue(:cancel))?.text {
    none | some("found" | "off" | "no need") => points
    some("dont" | "do not") => points and has_cue(terms, :ask)
    else => true
  }
}

fn is_signature(request: Request, terms: [Term], sender: Str) -> Bool {
  request.name is some(name)
    and name.is_within(Name(sender))
    and terms.all(it => it.kind == :word(false))
}

// One phrase can color the next, as in "Sorry, 3 lb" or "skip the milk and eggs".
fn intent_after(earlier: Phrase, previous: Request, phrase: Phrase, request: Request) -> Intent {
  if request.intent is :chat | :note { return request.intent }

  is_same_sentence = phrase.link != :new_sentence
  if is_same_sentence and has_cue(earlier.terms, :fallback) {
    // "If not ripe, skip them" and "if not too dear, make it 8" are left for `with_conditions`.
    is_own = request.intent == :cancel or request.changes_amount()
    return if is_own and earlier.terms[0].is_condition() { request.intent } else { :mention }
  }

  if is_spared(earlier, previous, phrase, request) {
    return if previous.is_correction() { :as_is } else { :keep }
  }

  // The "brown" in "skip the limes if they're hard or brown" isn't a second item.
  ends_condition =
    has_condition(earlier.terms) and not phrase.is_set_off() and not request.clues.refers_back
  if previous.is_cancellation()
      and not ends_condition
      and is_skipped_too(previous, phrase, request) {
    return :cancel_if_listed
  }

  if request.intent != :want { return request.intent }

  is_bare_name = request.amount == :unstated and not has_cue(phrase.terms, :ask)
  if is_same_sentence and is_bare_name and previous.intent is :keep | :as_is {
    // "Don't skip the apples, just the limes" has to be asked about.
    if phrase.terms[0].text == "just" { return :mention }
    if phrase.link == :joined and request.clues.refers_back { return previous.intent }
  }

  if is_same_sentence
      and is_bare_name
      and not ends_condition
      and (phrase.link == :joined or phrase.terms[0].text != "just")
      and previous.name is not none
      and previous.intent is :cancel | :cancel_if_listed {
    return if phrase.link == :joined and previous.intent == :cancel {
      :cancel
    } else {
      :cancel_if_listed
    }
  }

  goes_on_correcting =
    phrase.link == :joined and previous.intent == :change and request.name is not none
  if goes_on_correcting or warns_of_correction(earlier, previous) { :change } else { :want }
}

// The apples go as well in "scratch that and the apples" and "skip the limes, the apples too".
fn is_skipped_too(previous: Request, phrase: Phrase, request: Request) -> Bool {
  is_only_item = phrase.terms.all(
    it => it.is_word() or it.is_cue(:also) or it.text is "the" | "my" | "those" | "please"
  )
  if phrase.link == :new_sentence or request.name is none or not is_only_item { return false }
  if request.intent == :also { return request.clues.refers_back }
  phrase.link == :joined and previous.name is none
}

// The limes stay in "skip the apples, not the limes" and "don't skip the apples or drop the limes".
fn is_spared(earlier: Phrase, previous: Request, phrase: Phrase, request: Request) -> Bool {
  if previous.intent is :keep | :as_is {
    // "Don't take the apples and limes off" has just one verb.
    shares_verb = phrase.link == :joined
      and phrase.terms.first_where(it => it.text == "take" or it.is_cue(:cancel))?.text == "off"
    return request.intent == :cancel
      and (shares_verb or phrase.is_led_by("or") or phrase.is_led_by("nor"))
  }

  (previous.is_cancellation()
      or has_cue(earlier.terms, :cancel)
      or changes_named_item(earlier.terms))
    and not is_refusal(earlier.terms)
    and is_exception(phrase)
    and request.name is not none
}

fn is_exception(phrase: Phrase) -> Bool {
  after_fillers(phrase.terms).first()?.kind == :cue(:instead_of)
    and not phrase.terms.any(it => it.text == "either")
}

// A phrase that `follows_change` may carry it on with no verb of its own, as "and the limes by 1"
// does.
pub fn read_phrase(all: [Term], quote: Quote, follows_change: Bool) -> Request {
  if has_cue(all, :fallback) { return Request { quote, intent: :note } }

  // Nothing in a condition changes what's to be taken off, or corrected.
  if all.find_where(it => it.is_condition()) is some(at) {
    request = read_phrase(all[..at], quote, follows_change)
    if request.may_take_off() or request.changes_amount() { return request }
    if request.intent == :mention and request.amount == :vague { return request }
  }

  if cancels_several(all) and not only_seems_to_cancel(all) {
    return Request { quote, intent: :cancel, extent: :several }
  }

  correction = read_keep(all, quote)
    else read_resize(all, quote)
    else read_step(all, quote, follows_change)
    else read_swap(all, quote)
  if correction is some(found) { return found }

  terms = before_aside(all)
  if not has_content(terms) { return read_without_item(all, quote) }

  if is_greeting(terms) { return Request { quote, intent: :chat } }
  if has_cue(terms, :remark) or only_seems_to_cancel(terms) { return read_remark(terms, quote) }

  item = read_item(terms, quote)
  if item.amount != :unstated { return item }
  if item.name is none { return Request { quote, intent: :note } }

  // A correction's amount may be in its aside, as in "make the apples for the pie 10".
  if may_correct(item, terms, follows_change) and stray_amount(all[terms.size..]) is some(amount) {
    return Request { ..item, intent: :mention, amount }
  }

  item
}

// "Drop the eggs off" is about delivery, and "you found the eggs" is only thanks.
fn only_seems_to_cancel(terms: [Term]) -> Bool {
  at = terms.find_where(it => it.is_cue(:cancel)) else return false
  match terms[at].text {
    "drop" => terms[at..].any(it => it.text == "off")
    "found" => terms[..at].any(it => it.text is "you" | "u")
    else => false
  }
}

fn may_correct(item: Request, terms: [Term], follows_change: Bool) -> Bool {
  item.is_correction()
    or (follows_change
      and item.intent == :want
      and item.clues.refers_back
      and not has_cue(terms, :ask))
}

// Finds an amount that the aside doesn't explain, as it does "for 4", "at 5" or "the 2 kids".
fn stray_amount(aside: [Term]) -> Amount? {
  at = try aside.find_last_where(it => it.is_firm_amount())
  if aside[at - 1].text is "for" | "at" | "by" or aside.get(at + 1)?.kind == :word(false) {
    return none
  }

  if aside[at].kind is :amount(amount, _) and amount.is_definite() { amount } else { none }
}

fn read_without_item(all: [Term], quote: Quote) -> Request {
  terms = before_aside(all)
  if is_made_none(terms) and all.get(terms.size)?.text == "for" {
    return Request { quote, intent: :cancel }
  }

  // "For breakfast bagels" and "for the party mangoes x3" may be orders that are missing a comma.
  if all.last()?.kind is some(:word(true) | :amount(:times(_, _), _)) {
    return read_remark(all, quote)
  }

  has_aside = has_content(all) or all[terms.size..].any(it => it.is_figure)
  if has_aside or has_cue(all, :remark) and not has_cue(all, :cancel) {
    return Request { quote, intent: :note }
  }

  // "Double that" and "don't leave it" have to be asked about.
  if has_cue(all, :adjust) or has_cue(all, :more) {
    return Request { quote, intent: :mention, amount: :vague }
  }

  if has_cue(all, :cancel) {
    return Request { quote, intent: if is_sweeping(all) { :mention } else { :cancel } }
  }

  Request { quote, intent: if is_made_none(all) { :cancel } else { :chat } }
}

fn is_made_none(terms: [Term]) -> Bool {
  last = terms.last_where(it => it.text is not ("please" | "pls" | "plz"))
  has_cue(terms, :redo) and last?.kind == :cue(:no)
}

fn is_sweeping(terms: [Term]) -> Bool {
  terms.any(it => it.text is "all" | "order" | "list" or it.is_cue(:remark))
}

// A single unknown word straight after "hi" or "thanks" is the shopper's name.
fn is_greeting(terms: [Term]) -> Bool {
  terms.filter(it => not it.is_cue(:filler)).map(it => it.kind) is [:cue(:greeting), :word(false)]
}

// A sentence is only a note, unless it has a product or an amount in it.
fn read_remark(terms: [Term], quote: Quote) -> Request {
  known = terms.filter(it => it.is_known_word() or it.is_firm_amount())
  if known.is_empty() { return Request { quote, intent: :note } }
  Request { ..read_item(known, quote), intent: :mention }
}

// Reads "don't skip the limes" or "don't change the limes to lemons".
fn read_keep(all: [Term], quote: Quote) -> Request? {
  verb = try all.find_where(it => it.kind is :cue(:keep | :as_is))
  rest = before_aside(all[verb..])
  terms = rest[..rest.find_where(it => it.text is "to" | "with") else rest.size]
  if is_sweeping(terms) and not has_content(terms) { return Request { quote, intent: :mention } }
  if has_cue(terms, :remark) { return read_remark(terms, quote) }

  item = read_item(terms, quote)
  Request { ..item, intent: if all[verb].is_cue(:keep) { :keep } else { :as_is } }
}

// Reads "change the apples for the pie to 10" or "drop the apples to 0".
fn read_resize(terms: [Term], quote: Quote) -> Request? {
  verb = try terms.find_where(it => it.can_resize())
  if has_cue(before_aside(terms), :instead_of) { return none }

  for at in verb + 1..terms.size {
    if terms[at].text != "to" { continue }

    (former, latter) = (terms[..at], before_aside(terms[at + 1..]))
    first = after_fillers(latter).first() else continue
    if first.is_cue(:no) and not has_content(latter) {
      return Request { ..read_item(before_aside(former), quote), intent: :cancel }
    }

    if first.is_firm_amount() and before_aside(former).any(it => it.is_known_word()) {
      return replacing(former, latter, quote)
    }
  }

  none
}

// Reads "increase the apples by 2". Any step that doesn't plainly go up has to be asked about.
fn read_step(terms: [Term], quote: Quote, follows_change: Bool) -> Request? {
  at = try terms.find_where(it => it.text == "by")
  (subject, step) = (before_aside(terms), after_fillers(before_aside(terms[at + 1..])))
  size = try step.first()
  if not size.is_firm_amount() and not size.text.ends_with("%") { return none }

  var item = read_item(subject, quote)
  if item.name is none and step.any(it => it.is_known_word()) { item.name = read_name(step) }

  has_direction = subject.any(it => it.can_resize() or it.text is "up" | "down")
  is_bare = may_correct(item, subject, follows_change) and not has_cue(subject, :ask)
  is_step = has_cue(subject, :swap) or (item.name is not none and (has_direction or is_bare))
  if not is_step or has_cue(subject, :remark) { return none }

  goes_up = subject.any(it => it.text is "increase" | "raise" | "bump" | "up" | "up the")
    and not subject.any(it => it.text == "down")
  if goes_up and plain_step(step) is some(amount) {
    item.clues.is_amount_first = step.any(it => it.is_word())
    return Request { ..item, intent: :more, amount }
  }

  Request { ..item, intent: :change, amount: :vague }
}

// "By half", "by 2x", "by 10 percent" and "by 2 to 8" don't say how much to add.
fn plain_step(step: [Term]) -> Amount? {
  :amount(amount, _) = step[0].kind else return none
  is_share = amount is :bare(number) and (number < one or step[0].text.contains(" to "))
  if is_share or step.any(it => it.text == "x" or it.kind == :word(false)) { none } else { amount }
}

// Reads "limes instead of lemons", "swap the lemons for limes" or "3 lb, not 2".
fn read_swap(terms: [Term], quote: Quote) -> Request? {
  if terms.find_where(it => it.is_cue(:instead_of)) is some(at) {
    (latter, former) = (terms[..at], terms[at + 1..])

    // The carrots aren't the item in "make it 5 lb for the onions, not the carrots".
    rules_out = refers_back(former)
      and latter.any(it => it.is_known_word())
      and read_name(before_aside(latter)) is none
    if rules_out { return replacing(former[..0], latter, quote) }

    // "Add 2, not 3" corrects an amount, but "add 2, not those" may only add.
    var request = try replacing(former, latter, quote)
    if not former.any(it => it.is_firm_amount()) {
      request.clues.addition = addition_in(read_item(before_aside(latter), quote))
    }

    return request
  }

  from = try terms.find_where(it => it.is_cue(:swap))
  at = from + try terms[from..].find_where(it => it.text is "for" | "to" | "with")
  replacing(terms[..at], terms[at + 1..], quote)
}

fn addition_in(wanted: Request) -> Addition? {
  if wanted.intent is :more | :also {
    Addition { intent: wanted.intent, name: wanted.name }
  } else {
    none
  }
}

fn replacing(former: [Term], latter: [Term], quote: Quote) -> Request? {
  if has_cue(latter, :remark) or not has_content(before_aside(latter)) { return none }

  wanted = read_item(before_aside(latter), quote)

  // "No limes, not the lemons" may be a swap or a cancellation.
  if wanted.intent == :cancel and refers_back(former) {
    return Request { ..wanted, intent: :mention }
  }

  named = read_name(before_aside(former)) else name_after_from(former)

  // "Change that to 3 more" is still an addition, unless it's of another item.
  is_other = named is some(first) and wanted.name is some(second) and not first.is_same(second)
  clues = Clues { ..wanted.clues, refers_back: refers_back(former) }
  if wanted.intent == :more and not is_other {
    return Request { ..wanted, name: wanted.name else named, clues }
  }

  name = named
    else return Request { ..wanted, intent: if has_content(former) { :change } else { :redo } }
  if wanted.name is none { return Request { ..wanted, intent: :change, name, clues } }

  Request {
    ..wanted,
    intent: :swap(name),
    extent: extent_of(former, name),
    clues: Clues { ..clues, addition: addition_in(wanted) },
  }
}

// "Change from 6 apples to 10" names its item nowhere else.
fn name_after_from(terms: [Term]) -> Name? {
  at = try terms.find_where(it => it.text == "from")
  rest = before_aside(terms[at + 1..])
  if rest.any(it => it.is_known_word() or it.is_firm_amount()) { read_name(rest) } else { none }
}

fn read_item(terms: [Term], quote: Quote) -> Request {
  name = read_name(terms)
  var item = Request { quote, intent: read_intent(terms), name }
  item.clues.refers_back = refers_back(terms)
  if amount_position(terms, name) is some(at) and terms[at].kind is :amount(amount, container) {
    item.amount = amount
    item.clues.is_in_packages = container is not none
    item.clues.is_amount_first = terms[at..].any(it => it.is_word())
  }

  // "Remove two lemons" and "fewer onions" don't say what's left, so that has to be asked.
  is_subtraction = item.intent == :cancel and subtracts(terms)
  if is_subtraction or has_cue(terms, :adjust) {
    return Request { ..item, intent: :change, amount: :vague }
  }

  if terms.count(it => it.is_firm_amount()) > 1 { item.amount = :vague }
  item
}

fn amount_position(terms: [Term], name: Name?) -> Size? {
  // The "one" in "the sourdough one" isn't an amount.
  if terms.size > 2 and terms.last()?.text == "one" and terms[0].text == "the" { return none }
  terms.find_where(it => it.is_firm_amount())
    else terms.find_where(it => it.is_amount() and name is not none)
}

// "Cancel the two lemons" takes them all off, and "cancel two of the lemons" doesn't.
fn subtracts(terms: [Term]) -> Bool {
  terms.find_where(it => it.is_firm_amount()) is some(at) and not refers_back(terms[..at])
}

pub fn read_name(terms: [Term]) -> Name? {
  name = Name(terms.filter(it => it.is_word()).map(it => it.text).join(" "))
  if is_only_preference(name) { return none }
  Name { ..name, is_canned: terms.any(it => it.kind is :amount(_, some(:can))) }
}

fn read_intent(terms: [Term]) -> Intent {
  if has_cue(terms, :cancel) or is_refusal(terms) or is_made_zero(terms) { return :cancel }
  if terms.any(adds_on) {
    return if has_cue(terms, :instead_of) { :mention } else { :more }
  }

  if has_cue(terms, :redo) { return :redo }
  if has_cue(terms, :instead_of) { return :mention }
  if may_add(terms) { return :also }
  if terms.any(it => it.kind is :cue(:change | :swap | :no)) { return :change }
  if has_cue(terms, :also) { :also } else { :want }
}

// The "actually" in "actually add 2 apples" doesn't make it a correction.
fn may_add(terms: [Term]) -> Bool {
  at = terms.find_where(it => it.is_firm_amount()) else return false
  terms[..at].any(it => it.text is "add" | "throw in" | "plus" | "also")
    and not terms.any(it => it.is_cue(:swap) or it.text is "make the" | "make my")
}

// "No milk" and "not the milk" refuse it, but "no, actually milk" doesn't.
fn is_refusal(terms: [Term]) -> Bool {
  kept = terms.filter(it => it.kind is not :cue(:filler | :more))
  at = kept.find_where(it => it.is_content()) else return false
  at > 0 and kept[at].is_word() and kept[at - 1].kind is :cue(:no | :instead_of)
}

// "Make the apples 0" takes them off, but "actually coke zero" doesn't.
fn is_made_zero(terms: [Term]) -> Bool {
  at = terms.find_last_where(it => not it.is_cue(:filler)) else return false
  terms[at].text is "0" | "zero" | "none"
    and (terms[..at].last()?.text == "to"
      or terms.any(it => it.text is "make the" | "make my" | "should be"))
}

fn adds_on(term: Term) -> Bool {
  term.is_cue(:more)
    or (term.is_amount() and term.text.words().any(it => it is "another" | "more" | "extra"))
}
