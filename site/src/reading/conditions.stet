// Works out which requests to take an item off, or to give it an amount, have an "if" or an
// "unless" of their own. Where a condition could belong to either of two requests, it's given to
// both, so that they're asked about.
import ../rules/matching { Catalog }
import ../rules/names { Name }
import ../rules/request { Quote, Request }
import ./parts { Part }
import ./phrases { before_aside, is_only_name }
import ./terms { Term, after_fillers, has_condition, has_cue, since }

// A condition begins at term `mark` of part `first`, and runs to the end of part `last`.
data Condition { first: Size, mark: Size, last: Size }

const longest_afterthought = 5

// Marks each such request, and quotes it together with its condition.
pub fn with_conditions(parts: [Part], message: Str, catalog: Catalog) -> List<Request> {
  var requests = parts.map(it => it.request)
  for first, part in parts {
    condition = condition_at(parts, first) else continue
    last = condition.last
    earlier = condition.earlier_owners(parts)
    for owner in earlier + condition.later_owners(parts) + condition.inner_owners(parts) {
      // One condition is enough, and a second could give two requests the same quote.
      if requests[owner].is_held() or requests[owner].intent == :chat { continue }

      var request = copy requests[owner]
      quote = request.quote
        .through(part.request.quote, message)
        .through(parts[last].request.quote, message)
      head = if owner <= first { earlier.min() else owner } else { owner }
      request.hold = :waiting(:condition)
      request.full_words = quote.through(parts[head].request.quote, message).words

      // A plain request is most often a new item, which its condition makes no difference to.
      if not request.is_plain() {
        // An amount inside another's condition would get the same quote, and so the same answer.
        if not requests.any(it => it.intent != :chat and it.quote == quote) {
          request.quote = quote
        }

        for at in first..=max(last, owner) {
          if condition.takes_in(parts, at) { requests[at].intent = :chat }
        }
      }

      // The limes may be meant by "2 more if they have limes", or may only be the reason for it.
      if request.name is none and condition.subject(parts, catalog) is some(name) {
        if request.gives_amount() {
          request.clues.purposes.push(name)
        } else if request.extent != :several
            and (owner > first or parts[..owner].all(it => it.is_talk())) {
          request.name = name
        }
      }

      requests[owner] = request
    }
  }

  mark_hedges(edit requests, parts, message)
  requests
}

fn condition_at(parts: [Part], first: Size) -> Condition? {
  mark = try parts[first].phrase.terms.find_where(it => it.is_condition())
  var last = first
  while last + 1 < parts.size and extends_condition(parts[last], parts[last + 1]) { last += 1 }
  Condition { first, mark, last }
}

// Whether a message has nothing in it but a condition, as "unless they're ripe" has.
pub fn is_afterthought(parts: [Part]) -> Bool {
  first = parts.find_where(it => it.request.intent != :chat or has_condition(it.phrase.terms))
    else return false
  condition = condition_at(parts, first) else return false

  // "If you see mangoes" is an order.
  condition.is_free(parts)
    and parts[first].request.intent != :want
    and not condition.offers_second_choice(parts)
    and parts[condition.last + 1..].all(it => it.is_talk())
}

// "Maybe skip the apples" is a skip on a condition, though it doesn't say what that is.
fn mark_hedges(edit requests: List<Request>, parts: [Part], message: Str) {
  var hedged: Quote? = none
  for at, part in parts {
    if not part.goes_on_with_list() or hedged is none { hedged = hedge_for(parts, at, message) }

    edit request = requests[at]
    skips = request.is_cancellation()
      or (request.changes_amount() and has_cue(part.phrase.terms, :cancel))
    if skips and not request.is_held() and hedged is some(quote) {
      request.hold = :waiting(:hedge)
      request.full_words = request.quote.through(quote, message).words
    }
  }
}

// The words of a cancellation together with its "maybe", which may be just before or after it.
fn hedge_for(parts: [Part], at: Size, message: Str) -> Quote? {
  Part { phrase, request } = parts[at]
  if not request.is_cancellation() and not has_cue(phrase.terms, :cancel) { return none }
  if before_aside(phrase.terms).any(it => it.is_hedge()) { return request.quote }

  // "3 limes maybe skip the apples" was cut after the "maybe".
  if phrase.link != :new_sentence and parts[..at].last() is some(before) {
    ending = since(before.phrase.terms, it => it.kind is not :cue(:filler | :ask))
    if ending.any(it => it.is_hedge()) and (phrase.runs_on() or before.request.intent == :chat) {
      return request.quote.through(before.request.quote, message)
    }
  }

  // In "skip the apples and limes, maybe" it's about both.
  after =
    try parts[at + 1..].first_where(it => it.request.intent == :chat or not it.goes_on_with_list())
  if after.phrase.link == :pause
      and after.request.intent == :chat
      and after.phrase.terms[0].is_hedge() {
    request.quote.through(after.request.quote, message)
  } else {
    none
  }
}

// "If you | get limes" and "if they're hard | or brown" were cut as though they were two requests.
fn extends_condition(earlier: Part, part: Part) -> Bool {
  if part.request.may_take_off() { return false }
  if part.phrase.runs_on() {
    return part.is_talk() or earlier.is_unfinished() or earlier.phrase.terms.last()?.text == "can"
  }

  part.is_talk() and is_only_name(part.phrase.terms) and not part.phrase.is_set_off()
}

// Whether the condition has a phrase to itself, unlike the one in "3 peaches if they look good".
fn Condition.is_free(self, parts: [Part]) -> Bool {
  part = parts[@first]
  part.request.intent == :chat
    or part.phrase.terms[..@mark].all(it => it.kind is :cue(:filler | :also | :change | :greeting))
}

// Whether a part of the quote is only the condition's own words, and so isn't a request.
fn Condition.takes_in(self, parts: [Part], at: Size) -> Bool {
  if @first < at <= @last and parts[at - 1].is_unfinished() { return true }
  if not parts[at].is_talk() { return false }
  if at == @first { return @is_free(parts) }

  terms = parts[at].phrase.terms
  at <= @last or is_only_name(terms) or terms[0].is_condition()
}

// Finds the requests in "skip the apples and limes if they're soft".
fn Condition.earlier_owners(self, parts: [Part]) -> List<Size> {
  var at = @first
  if @is_free(parts) {
    at = parts[..at].find_last_where(it => it.request.intent != :chat) else return []
    if not @looks_back(parts, at) { return [] }
  }

  var owners: List<Size> = [at]
  while at > 0
      and (parts[at].goes_on_with_list()
        or parts[at].goes_on_with_amount(parts[at - 1])
        or (at < @first and parts[at].is_only_aside())) {
    at -= 1
    owners.push(at)
  }

  owners.filter(
    it => parts[it].request.may_take_off()
      or (parts[it].request.gives_amount() and not @offers_second_choice(parts))
  )
}

// "Make it 5, if they're out get lemons" asks for five outright.
fn Condition.offers_second_choice(self, parts: [Part]) -> Bool {
  phrase = parts[@first].phrase
  if not has_cue(phrase.terms, :fallback) or phrase.runs_on() { return false }
  has_cue(phrase.terms, :ask)
    or (parts.get(@first + 1) is some(next)
      and next.phrase.link != :new_sentence
      and next.request.intent is :mention | :cancel)
}

// Finds the amount in "if they're cheap 2 more", which could be more of the condition.
fn Condition.inner_owners(self, parts: [Part]) -> List<Size> {
  List
    .filled_by(@last + 1 - @first, it => Size(@first + it))
    .filter(it => parts[it].request.gives_amount())
}

// Whether a free condition may be about an earlier part, with only chat in between.
fn Condition.looks_back(self, parts: [Part], earlier: Size) -> Bool {
  phrase = parts[@first].phrase
  is_same_sentence = parts[earlier + 1..=@first].all(it => it.phrase.link != :new_sentence)
  follows_pause = is_same_sentence and phrase.link == :pause
  if is_same_sentence and phrase.runs_on() { return true }

  rest = parts[@last + 1..]
  sentence = rest[..rest.find_where(it => it.phrase.link == :new_sentence) else rest.size]
  if sentence.first_where(it => not it.is_talk()) is some(next) and next.phrase.link != :joined {
    // "If they have mangoes, get 2" is whole by itself.
    needs_condition =
      next.phrase.runs_on() or (next.request.intent == :want and next.request.name is none)
    return follows_pause and not phrase.is_led_by("but") and not needs_condition
  }

  // "If it's not too late." is an afterthought, but "If I'm out leave it by the door." isn't.
  follows_pause
    or phrase.terms[..=@mark].any(it => it.text is "only" | "unless" | "except if")
    or (parts[@first..=@last].all(it => it.is_talk())
      and sentence.all(it => it.request.intent == :chat)
      and (phrase.terms.size <= longest_afterthought or describes_item(phrase.terms[@mark..])))
}

// "If they are on sale this week" does, and "if it's raining leave it inside" doesn't.
fn describes_item(terms: [Term]) -> Bool {
  (terms.get(1)?.text is some("they" | "theyre" | "it" | "its")
      or after_fillers(terms[1..]).first()?.kind == :word(true))
    and not terms.any(
      it => it.is_cue(:ask) or it.text is "leave" | "call" | "text" | "ring" | "let me know"
    )
}

// Finds the requests in "if they're soft, skip the apples and limes".
fn Condition.later_owners(self, parts: [Part]) -> List<Size> {
  own = parts[@first]
  is_free = @is_free(parts)
  host = if is_free and @first > 0 and own.phrase.runs_on() { parts[@first - 1] } else { own }

  // A condition that follows a request ends at the next break. One that comes first, as that of a
  // second choice does, goes on past any comma until it has met a request for something else.
  is_second_choice = has_cue(own.phrase.terms, :fallback) and not host.request.may_take_off()
  follows_request = (not is_free or own.phrase.runs_on()) and not is_second_choice
  var owners = List<Size>(), is_spent = false
  if is_free and own.request.may_take_off() { owners.push(@first) }
  for at in @last + 1..parts.size {
    Part { phrase, request } = parts[at]
    if phrase.link == :new_sentence { break }

    is_new_clause = if follows_request {
      not phrase.runs_on()
    } else {
      phrase.is_set_off() and (is_spent or phrase.link == :joined)
    }

    // A "make it 5" that comes after another item is about that one.
    refers_to_host = parts[at].is_about(host) and (request.may_take_off() or not is_spent)
    if is_new_clause and not parts[at].goes_on_with_list() and not refers_to_host { break }

    if request.may_take_off() or request.gives_amount() { owners.push(at) }
    if not request.may_take_off() and not parts[at].is_talk() and not is_only_name(phrase.terms) {
      is_spent = true
    }
  }

  owners
}

// "If the bread is stale" says what "skip it" is about, but "if it's frozen" doesn't.
fn Condition.subject(self, parts: [Part], catalog: Catalog) -> Name? {
  terms = parts[@first..=@last].flat_map(it => it.phrase.terms)
  from = @mark + try terms[@mark..].find_where(it => it.is_known_word())
  size = terms[from..].find_where(it => not it.is_known_word()) else (terms.size - from)
  name = Name(terms[from..from + size].map(it => it.text).join(" "))
  if terms[from - 1].text == "the" or catalog.find(name) is :certain(_) { name } else { none }
}
