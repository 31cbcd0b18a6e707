// Reads one phrase by itself, for what it asks of which item.
import ../rules/amount { Amount }
import ../rules/matching { is_only_preference }
import ../rules/measure { one }
import ../rules/names { Name }
import ../rules/request { Addition, Clues, Intent, Quote, Request }
import ./extents { extent_of }
import ./phrases { before_aside }
import ./terms { Term, after_fillers, has_content, has_cue, refers_back }
import ./whole_orders { cancels_several }

// A phrase that `follows_change` may carry it on with no verb of its own, as "and the limes by 1"
// does.
pub fn read_phrase(all: [Term], quote: Quote, follows_change: Bool) -> Request {
  if has_cue(all, :fallback) { return Request { quote, intent: :note } }

  // Nothing in a condition changes what's to be taken off, or corrected.
  if all.find_where(it => it.is_condition()) is some(at) {
    request = read_phrase(all[..at], quote, follows_change)
    if request.may_take_off() or request.changes_amount() { return request }
    if request.intent == :mention and request.amount == :vague { return request }
  }

  if cancels_several(all) and not only_seems_to_cancel(all) {
    return Request { quote, intent: :cancel, extent: :several }
  }

  correction = read_keep(all, quote)
    else read_resize(all, quote)
    else read_step(all, quote, follows_change)
    else read_swap(all, quote)
  if correction is some(found) { return found }

  terms = before_aside(all)
  if not has_content(terms) { return read_without_item(all, quote) }

  if is_greeting(terms) { return Request { quote, intent: :chat } }
  if has_cue(terms, :remark) or only_seems_to_cancel(terms) { return read_remark(terms, quote) }

  item = read_item(terms, quote)
  if item.amount != :unstated { return item }
  if item.name is none { return Request { quote, intent: :note } }

  // A correction's amount may be in its aside, as in "make the apples for the pie 10".
  if may_correct(item, terms, follows_change) and stray_amount(all[terms.size..]) is some(amount) {
    return Request { ..item, intent: :mention, amount }
  }

  item
}

// "Drop the eggs off" is about delivery, and "you found the eggs" is only thanks.
fn only_seems_to_cancel(terms: [Term]) -> Bool {
  at = terms.find_where(it => it.is_cue(:cancel)) else return false
  match terms[at].text {
    "drop" => terms[at..].any(it => it.text == "off")
    "found" => terms[..at].any(it => it.text is "you" | "u")
    else => false
  }
}

fn may_correct(item: Request, terms: [Term], follows_change: Bool) -> Bool {
  item.is_correction()
    or (follows_change
      and item.intent == :want
      and item.clues.refers_back
      and not has_cue(terms, :ask))
}

// Finds an amount that the aside doesn't explain, as it does "for 4", "at 5" or "the 2 kids".
fn stray_amount(aside: [Term]) -> Amount? {
  at = try aside.find_last_where(it => it.is_firm_amount())
  if aside[at - 1].text is "for" | "at" | "by" or aside.get(at + 1)?.kind == :word(false) {
    return none
  }

  if aside[at].kind is :amount(amount, _) and amount.is_definite() { amount } else { none }
}

fn read_without_item(all: [Term], quote: Quote) -> Request {
  terms = before_aside(all)
  if is_made_none(terms) and all.get(terms.size)?.text == "for" {
    return Request { quote, intent: :cancel }
  }

  // "For breakfast bagels" and "for the party mangoes x3" may be orders that are missing a comma.
  if all.last()?.kind is some(:word(true) | :amount(:times(_, _), _)) {
    return read_remark(all, quote)
  }

  has_aside = has_content(all) or all[terms.size..].any(it => it.is_figure)
  if has_aside or has_cue(all, :remark) and not has_cue(all, :cancel) {
    return Request { quote, intent: :note }
  }

  // "Double that" and "don't leave it" have to be asked about.
  if has_cue(all, :adjust) or has_cue(all, :more) {
    return Request { quote, intent: :mention, amount: :vague }
  }

  if has_cue(all, :cancel) {
    return Request { quote, intent: if is_sweeping(all) { :mention } else { :cancel } }
  }

  Request { quote, intent: if is_made_none(all) { :cancel } else { :chat } }
}

fn is_made_none(terms: [Term]) -> Bool {
  last = terms.last_where(it => it.text is not ("please" | "pls" | "plz"))
  has_cue(terms, :redo) and last?.kind == :cue(:no)
}

fn is_sweeping(terms: [Term]) -> Bool {
  terms.any(it => it.text is "all" | "order" | "list" or it.is_cue(:remark))
}

// A single unknown word straight after "hi" or "thanks" is the shopper's name.
fn is_greeting(terms: [Term]) -> Bool {
  terms.filter(it => not it.is_cue(:filler)).map(it => it.kind) is [:cue(:greeting), :word(false)]
}

// A sentence is only a note, unless it has a product or an amount in it.
fn read_remark(terms: [Term], quote: Quote) -> Request {
  known = terms.filter(it => it.is_known_word() or it.is_firm_amount())
  if known.is_empty() { return Request { quote, intent: :note } }
  Request { ..read_item(known, quote), intent: :mention }
}

// Reads "don't skip the limes" or "don't change the limes to lemons".
fn read_keep(all: [Term], quote: Quote) -> Request? {
  verb = try all.find_where(it => it.kind is :cue(:keep | :as_is))
  rest = before_aside(all[verb..])
  terms = rest[..rest.find_where(it => it.text is "to" | "with") else rest.size]
  if is_sweeping(terms) and not has_content(terms) { return Request { quote, intent: :mention } }
  if has_cue(terms, :remark) { return read_remark(terms, quote) }

  item = read_item(terms, quote)
  Request { ..item, intent: if all[verb].is_cue(:keep) { :keep } else { :as_is } }
}

// Reads "change the apples for the pie to 10" or "drop the apples to 0".
fn read_resize(terms: [Term], quote: Quote) -> Request? {
  verb = try terms.find_where(it => it.can_resize())
  if has_cue(before_aside(terms), :instead_of) { return none }

  for at in verb + 1..terms.size {
    if terms[at].text != "to" { continue }

    (former, latter) = (terms[..at], before_aside(terms[at + 1..]))
    first = after_fillers(latter).first() else continue
    if first.is_cue(:no) and not has_content(latter) {
      return Request { ..read_item(before_aside(former), quote), intent: :cancel }
    }

    if first.is_firm_amount() and before_aside(former).any(it => it.is_known_word()) {
      return replacing(former, latter, quote)
    }
  }

  none
}

// Reads "increase the apples by 2". Any step that doesn't plainly go up has to be asked about.
fn read_step(terms: [Term], quote: Quote, follows_change: Bool) -> Request? {
  at = try terms.find_where(it => it.text == "by")
  (subject, step) = (before_aside(terms), after_fillers(before_aside(terms[at + 1..])))
  size = try step.first()
  if not size.is_firm_amount() and not size.text.ends_with("%") { return none }

  var item = read_item(subject, quote)
  if item.name is none and step.any(it => it.is_known_word()) { item.name = read_name(step) }

  has_direction = subject.any(it => it.can_resize() or it.text is "up" | "down")
  is_bare = may_correct(item, subject, follows_change) and not has_cue(subject, :ask)
  is_step = has_cue(subject, :swap) or (item.name is not none and (has_direction or is_bare))
  if not is_step or has_cue(subject, :remark) { return none }

  goes_up = subject.any(it => it.text is "increase" | "raise" | "bump" | "up" | "up the")
    and not subject.any(it => it.text == "down")
  if goes_up and plain_step(step) is some(amount) {
    item.clues.is_amount_first = step.any(it => it.is_word())
    return Request { ..item, intent: :more, amount }
  }

  Request { ..item, intent: :change, amount: :vague }
}

// "By half", "by 2x", "by 10 percent" and "by 2 to 8" don't say how much to add.
fn plain_step(step: [Term]) -> Amount? {
  :amount(amount, _) = step[0].kind else return none
  is_share = amount is :bare(number) and (number < one or step[0].text.contains(" to "))
  if is_share or step.any(it => it.text == "x" or it.kind == :word(false)) { none } else { amount }
}

// Reads "limes instead of lemons", "swap the lemons for limes" or "3 lb, not 2".
fn read_swap(terms: [Term], quote: Quote) -> Request? {
  if terms.find_where(it => it.is_cue(:instead_of)) is some(at) {
    (latter, former) = (terms[..at], terms[at + 1..])

    // The carrots aren't the item in "make it 5 lb for the onions, not the carrots".
    rules_out = refers_back(former)
      and latter.any(it => it.is_known_word())
      and read_name(before_aside(latter)) is none
    if rules_out { return replacing(former[..0], latter, quote) }

    // "Add 2, not 3" corrects an amount, but "add 2, not those" may only add.
    var request = try replacing(former, latter, quote)
    if not former.any(it => it.is_firm_amount()) {
      request.clues.addition = addition_in(read_item(before_aside(latter), quote))
    }

    return request
  }

  from = try terms.find_where(it => it.is_cue(:swap))
  at = from + try terms[from..].find_where(it => it.text is "for" | "to" | "with")
  replacing(terms[..at], terms[at + 1..], quote)
}

fn addition_in(wanted: Request) -> Addition? {
  if wanted.intent is :more | :also {
    Addition { intent: wanted.intent, name: wanted.name }
  } else {
    none
  }
}

fn replacing(former: [Term], latter: [Term], quote: Quote) -> Request? {
  if has_cue(latter, :remark) or not has_content(before_aside(latter)) { return none }

  wanted = read_item(before_aside(latter), quote)

  // "No limes, not the lemons" may be a swap or a cancellation.
  if wanted.intent == :cancel and refers_back(former) {
    return Request { ..wanted, intent: :mention }
  }

  named = read_name(before_aside(former)) else name_after_from(former)

  // "Change that to 3 more" is still an addition, unless it's of another item.
  is_other = named is some(first) and wanted.name is some(second) and not first.is_same(second)
  clues = Clues { ..wanted.clues, refers_back: refers_back(former) }
  if wanted.intent == :more and not is_other {
    return Request { ..wanted, name: wanted.name else named, clues }
  }

  name = named
    else return Request { ..wanted, intent: if has_content(former) { :change } else { :redo } }
  if wanted.name is none { return Request { ..wanted, intent: :change, name, clues } }

  Request {
    ..wanted,
    intent: :swap(name),
    extent: extent_of(former, name),
    clues: Clues { ..clues, addition: addition_in(wanted) },
  }
}

// "Change from 6 apples to 10" names its item nowhere else.
fn name_after_from(terms: [Term]) -> Name? {
  at = try terms.find_where(it => it.text == "from")
  rest = before_aside(terms[at + 1..])
  if rest.any(it => it.is_known_word() or it.is_firm_amount()) { read_name(rest) } else { none }
}

fn read_item(terms: [Term], quote: Quote) -> Request {
  name = read_name(terms)
  var item = Request { quote, intent: read_intent(terms), name }
  item.clues.refers_back = refers_back(terms)
  if amount_position(terms, name) is some(at) and terms[at].kind is :amount(amount, container) {
    item.amount = amount
    item.clues.is_in_packages = container is not none
    item.clues.is_amount_first = terms[at..].any(it => it.is_word())
  }

  // "Remove two lemons" and "fewer onions" don't say what's left, so that has to be asked.
  is_subtraction = item.intent == :cancel and subtracts(terms)
  if is_subtraction or has_cue(terms, :adjust) {
    return Request { ..item, intent: :change, amount: :vague }
  }

  if terms.count(it => it.is_firm_amount()) > 1 { item.amount = :vague }
  item
}

fn amount_position(terms: [Term], name: Name?) -> Size? {
  // The "one" in "the sourdough one" isn't an amount.
  if terms.size > 2 and terms.last()?.text == "one" and terms[0].text == "the" { return none }
  terms.find_where(it => it.is_firm_amount())
    else terms.find_where(it => it.is_amount() and name is not none)
}

// "Cancel the two lemons" takes them all off, and "cancel two of the lemons" doesn't.
fn subtracts(terms: [Term]) -> Bool {
  terms.find_where(it => it.is_firm_amount()) is some(at) and not refers_back(terms[..at])
}

pub fn read_name(terms: [Term]) -> Name? {
  name = Name(terms.filter(it => it.is_word()).map(it => it.text).join(" "))
  if is_only_preference(name) { return none }
  Name { ..name, is_canned: terms.any(it => it.kind is :amount(_, some(:can))) }
}

fn read_intent(terms: [Term]) -> Intent {
  if has_cue(terms, :cancel) or is_refusal(terms) or is_made_zero(terms) { return :cancel }
  if terms.any(adds_on) {
    return if has_cue(terms, :instead_of) { :mention } else { :more }
  }

  if has_cue(terms, :redo) { return :redo }
  if has_cue(terms, :instead_of) { return :mention }
  if may_add(terms) { return :also }
  if terms.any(it => it.kind is :cue(:change | :swap | :no)) { return :change }
  if has_cue(terms, :also) { :also } else { :want }
}

// The "actually" in "actually add 2 apples" doesn't make it a correction.
fn may_add(terms: [Term]) -> Bool {
  at = terms.find_where(it => it.is_firm_amount()) else return false
  terms[..at].any(it => it.text is "add" | "throw in" | "plus" | "also")
    and not terms.any(it => it.is_cue(:swap) or it.text is "make the" | "make my")
}

// "No milk" and "not the milk" refuse it, but "no, actually milk" doesn't.
pub fn is_refusal(terms: [Term]) -> Bool {
  kept = terms.filter(it => it.kind is not :cue(:filler | :more))
  at = kept.find_where(it => it.is_content()) else return false
  at > 0 and kept[at].is_word() and kept[at - 1].kind is :cue(:no | :instead_of)
}

// "Make the apples 0" takes them off, but "actually coke zero" doesn't.
fn is_made_zero(terms: [Term]) -> Bool {
  at = terms.find_last_where(it => not it.is_cue(:filler)) else return false
  terms[at].text is "0" | "zero" | "none"
    and (terms[..at].last()?.text == "to"
      or terms.any(it => it.text is "make the" | "make my" | "should be"))
}

fn adds_on(term: Term) -> Bool {
  term.is_cue(:more)
    or (term.is_amount() and term.text.words().any(it => it is "another" | "more" | "extra"))
}
