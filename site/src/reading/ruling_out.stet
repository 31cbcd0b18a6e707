// Sets aside the "not decaf" in "one more bag of coffee, not decaf". Such words swap nothing,
// unless the customer has ordered what they rule out.
import ../rules/customer { Answer, Message }
import ../rules/line { Item }
import ../rules/matching { Catalog, has_preference, is_preference }
import ../rules/names { Name, are_alike }
import ../rules/request { Request }
import ../rules/targets { could_be_same }
import ./one_phrase { read_name, read_phrase }
import ./parts { Part }
import ./phrases { Phrase, before_aside, quote_of, split_phrases }
import ./terms { Term, after_fillers, has_content, has_cue, refers_back, since }

// What came before a message. The shopper's `answers` may have put other products on the list.
pub data Earlier { messages: [List<Part>], answers: [Answer] }

// `terms` follow a "not" or the like. The message's terms at `from..to` have that too, and whatever
// links it to the request that it goes with.
data Clause { terms: List<Term>, from: Size, to: Size }

// By themselves these say what kind, so "beef, not frozen" isn't about the frozen peas.
const kinds = Name(
  "frozen canned dried diced ground whole plain regular baby bitter sparkling vanilla"
    + " red green yellow white brown black"
)

// Each clause that's set aside becomes one filler, so the rest is read as it would be without it,
// and is still quoted with it.
pub fn without_ruled_out(
  terms: [Term],
  message: Message,
  earlier: Earlier,
  catalog: Catalog,
) -> List<Term> {
  clauses = if has_cue(terms, :instead_of) { clauses_in(terms, message.text) } else { [] }
  if clauses.is_empty() { return terms }

  var said = earlier.messages.flat_map(parts => parts.map(it => it.request))
  var idle = List<Clause>(), is_adding = false
  for phrase in split_phrases(as_fillers(terms, clauses)) {
    quote = quote_of(phrase.terms, message)
    request = read_phrase(phrase.terms, quote, false)
    is_adding = adds(phrase, request, is_adding and phrase.link != :new_sentence)
    if is_adding and request.intent != :chat {
      for clause in clauses {
        if quote.start <= terms[clause.from].start < quote.start + quote.words.size
            and not clause.is_about_order(request, said, earlier.answers, catalog) {
          idle.push(clause)
        }
      }
    }

    said.push(request)
  }

  as_fillers(terms, idle)
}

// An addition goes on through "add 2 limes and 3 lemons" and "1 more lb of beef, fresh".
fn adds(phrase: Phrase, request: Request, follows_addition: Bool) -> Bool {
  match request.intent {
    :more | :also => true
    :want | :note | :chat =>
      follows_addition or phrase.terms.any(it => it.is_cue(:also) or it.text is "add" | "throw in")
    else => false
  }
}

fn as_fillers(terms: [Term], clauses: [Clause]) -> List<Term> {
  var kept = List<Term>(), done: Size = 0
  for clause in clauses {
    (start, end) = (terms[clause.from].start, terms[clause.to - 1].end)
    kept.extend(terms[done..clause.from])
    kept.push(Term { kind: :cue(:filler), text: "", start, end })
    done = clause.to
  }

  kept + terms[done..]
}

fn clauses_in(terms: [Term], message: Str) -> List<Clause> {
  // No phrase really begins in "not extra strong", "ones that are too green" or "the 18 oz kind".
  firsts = split_phrases(terms).map(it => it.terms[0])
  starts = Set.of(
    firsts.filter(it => it.text is not ("extra" | "too") and not it.is_amount()).map(it => it.start)
  )
  var clauses = List<Clause>(), done: Size = 0
  for at, term in terms {
    goes_on = term.text == "nor" and done > 0 and terms[min(done, at)..at].all(it => it.is_break())
    if at < done or not (term.is_cue(:instead_of) or goes_on) { continue }

    own = ruled_out_in(terms[at + 1..], starts)
    if own.is_empty() { continue }

    (from, to) = with_link(terms, at, at + 1 + own.size, message)
    clauses.push(Clause { terms: own, from: max(from, done), to })
    done = to
  }

  clauses
}

// A clause ends with its phrase, or before a "for the party", a "2 limes" or a closing "no wait".
fn ruled_out_in(ahead: [Term], phrase_starts: Set<Size>) -> [Term] {
  var size: Size = 0
  while ahead.get(size) is some(term) {
    begins_item = term.is_firm_amount()
      and after_fillers(ahead[size + 1..]).first()?.kind is some(:word(_) | :cue(:more))
      and has_content(ahead[..size])
      and not ahead[..size].any(it => it.is_cue(:aside) or it.text == "with")
    begins_phrase = term.is_break() or (size > 0 and phrase_starts.has(term.start))
    if begins_item
        or begins_phrase
        or term.is_condition()
        or term.is_cue(:instead_of)
        or term.text == "for" {
      break
    }

    size += 1
  }

  closing = since(ahead[..size], it => it.is_content())
  kept = closing.find_where(it => it.kind is :cue(:also | :change | :redo | :no)) else closing.size
  ahead[..size - closing.size + kept]
}

// Widens the clause at `from..to` to join it to the words before it, or to those after it in
// "instead of lemons, 2 more limes" and "2 more (not green) bananas".
fn with_link(terms: [Term], from: Size, to: Size, message: Str) -> (Size, Size) {
  if terms[..from] is [.., pronoun, verb]
      and pronoun.text is "that" | "which"
      and verb.text is "is" | "are" {
    return with_link(terms, from - 2, to, message)
  }

  lead = since(terms[..from], it => not it.is_break() and not it.is_cue(:filler))
  start = from - lead.size + (lead.find_where(it => it.is_break()) else lead.size)
  [link, next, ..] = terms[to..] else return (start, to)
  if not link.is_cue(:pause) { return (start, to) }

  rest = terms[to + 1..]
  if not has_content(since(terms[..from], it => it.is_cue(:stop)))
      and rest[..rest.find_where(it => it.is_break()) else rest.size].any(
        it => it.is_firm_amount()
      ) {
    return (from, to + 1)
  }

  awaits_name = not since(terms[..start], it => it.is_break()).any(it => it.is_word())
  goes_on = message[link.start..link.end] == ")"
    and (next.is_cue(:aside) or (awaits_name and next.is_word()))
  (start, if goes_on { to + 1 } else { to })
}

// Whether it may be about an amount or an item that came before the addition.
fn Clause.is_about_order(
  self,
  addition: Request,
  said: [Request],
  answers: [Answer],
  catalog: Catalog,
) -> Bool {
  terms = before_aside(@terms)
  name = read_name(terms)
  added = copy (addition.name else said.last_where(it => it.name is not none)?.name)
  if @quotes_amount(name, added, said) { return true }

  // "Instead of those" can only be about something that's been ordered.
  ruled_out = name else return not has_content(@terms)

  picked = answers
    .filter(it => it.quote.is_before(addition.quote))
    .filter_map(it => catalog.product(try it.product))
  var names = Set.of(picked.map(it => Name(it.name)))
  for request in said {
    if request.intent is not (:cancel | :keep | :as_is)
        and request.name is some(earlier)
        and not names.has(earlier) {
      names.add(earlier)
    }
  }

  item = Item(added else ruled_out, addition.quote, catalog)
  for label in ruled_out.label.split_text(" or ") {
    other = Item(Name { ..Name(label), is_canned: ruled_out.is_canned }, addition.quote, catalog)
    for earlier in names {
      // Looking a name up is slow, and an unknown one can only be matched by its words.
      if other.meant is :unknown(_) and not other.name.stems.any(it => resembles(earlier, it)) {
        continue
      }

      if may_name(terms, other, Item(earlier, addition.quote, catalog), item) { return true }
    }
  }

  false
}

// "Not 3" does. "Not 3 lemons", "not 2 percent" and "not the one on sale" don't, and nor does "not
// the 5 lb bag" unless there was a 5.
fn Clause.quotes_amount(self, name: Name?, added: Name?, said: [Request]) -> Bool {
  terms = after_fillers(@terms)
  first = terms.first() else return false
  :amount(amount, _) = first.kind else return false
  if not first.is_firm_amount() { return false }
  if name is some(other) and added is some(own) and other.mentions(own) { return true }
  if terms.any(it => it.is_known_word() or it.text == "percent") { return false }

  is_described = refers_back(@terms[..@terms.size - terms.size])
  if is_described and first.text == "one" and terms.size > 1 { return false }
  (name is none and not is_described) or said.any(it => it.amount.number() == amount.number())
}

// Whether `terms`, which rule something out in favor of `added`, may mean an item that's `ordered`.
fn may_name(terms: [Term], ruled_out: Item, ordered: Item, added: Item) -> Bool {
  name = ruled_out.name

  // After limes or bread, "not the big limes" and "not sourdough" only say which to get.
  if ordered.is_called_same(added) or could_be_same(ordered, added) {
    return ordered.meant is :certain(_)
      and could_be_same(ordered, ruled_out)
      and not has_preference(name)
  }

  is_only_kind = terms.any(it => it.text is "one" | "ones")
    or name.label.words().all(it => is_preference(it) or Name(it).is_within(kinds))
  if is_only_kind and not ordered.name.ends_like(added.name) { return false }
  if could_be_same(ordered, ruled_out) or name.is_within(ordered.name) { return true }
  if ruled_out.meant is not :unknown(_) or name.ends_like(added.name) { return false }

  // "The lemmons" and "those lemons from before" may be the lemons, but "meyer lemons" aren't.
  name.stems.all(it => resembles(ordered.name, it))
    or (ordered.name.is_within(name) and (refers_back(terms) or not name.ends_like(ordered.name)))
}

fn resembles(name: Name, stem: Str) -> Bool { name.stems.any(it => are_alike(it, stem)) }
