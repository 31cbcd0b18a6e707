// Reads one message, first a phrase at a time and then as a whole.
import ../rules/customer { Message }
import ../rules/matching { Catalog }
import ../rules/names { Name }
import ../rules/request { Request }
import ./additions { mark_corrected_additions }
import ./exclusions { mark_exclusions }
import ./extents { extent_of }
import ./figures { has_two_decimals }
import ./neighbors { follow_previous, follow_retraction, give_figures_to_previous, spare_previous }
import ./old_amounts { add_old_amounts }
import ./one_phrase { read_phrase }
import ./parts { Part }
import ./phrases { Phrase, before_aside, quote_of, split_phrases, warns_of_correction }
import ./purposes { add_purposes }
import ./ruling_out { Earlier, without_ruled_out }
import ./sizes { as_hint }
import ./terms { Term, has_cue, read_terms, refers_back }
import ./whole_orders { join_cancellations }

// A message `follows_retraction` if the customer's last words were "scratch that" or the like.
pub fn read_message(
  message: Message,
  follows_retraction: Bool,
  earlier: Earlier,
  sender: Str,
  catalog: Catalog,
) -> List<Part> {
  terms = without_ruled_out(read_terms(message.text, catalog), message, earlier, catalog)
  var parts = List<Part>()
  for phrase in split_phrases(terms) {
    var part = Part { request: first_reading(phrase, parts, message, sender, catalog), phrase }
    if give_figures_to_previous(edit parts, part) { continue }

    // The phrases before it may change its intent, which the details then depend on.
    follow_previous(edit parts, edit part, message.text)
    follow_retraction(parts, edit part.request, follows_retraction)
    add_details(edit part, message.text)
    spare_previous(edit parts, part)
    parts.push(part)
  }

  read_as_whole(edit parts, message.text)
  parts
}

// Each of these passes needs the phrases on both sides of a request. Where one takes a phrase into
// another's quote, it leaves chat in its place, and that's why their order matters.
fn read_as_whole(edit parts: List<Part>, message: Str) {
  // "Never mind, cancel that" has to be one request before anything is attached to it.
  join_cancellations(edit parts, message)

  // Chat beside an addition can show that it's a correction, so this comes before there's more.
  mark_corrected_additions(edit parts)

  // This is only about requests that name their items, and could come at any point.
  mark_exclusions(edit parts, message)

  // A phrase can go into only one quote, and one that gives both is taken for a purpose.
  add_purposes(edit parts, message)
  add_old_amounts(edit parts, message)
}

// What a phrase's own words ask for. The `earlier` parts only show whether a correction is going
// on.
fn first_reading(
  phrase: Phrase,
  earlier: [Part],
  message: Message,
  sender: Str,
  catalog: Catalog,
) -> Request {
  follows_change =
    phrase.link != :new_sentence and earlier.last()?.request.intent is some(:change | :redo | :more)
  var request = read_phrase(phrase.terms, quote_of(phrase.terms, message), follows_change)
  if request.amount is :times(number, _) and is_plain_multiple(request, catalog) {
    request.amount = :times(number, :plain)
  }

  if is_signature(request, phrase.terms, sender) { request.intent = :chat }
  if corrects_to_figure(phrase, request, earlier) {
    return Request { ..request, intent: :mention, amount: :vague }
  }

  if request.intent is not (:note | :mention) {
    request.figures = phrase.terms.filter(it => it.is_figure).map(it => quote_of([it], message))
  }

  request
}

// Pieces and packages can't be confused, in any product that the item may be.
fn is_plain_multiple(request: Request, catalog: Catalog) -> Bool {
  name = request.name else return false
  products = catalog.find(name).candidates().filter_map(id => catalog.product(id))
  not products.is_empty() and not products.any(it => it.packs_pieces())
}

fn is_signature(request: Request, terms: [Term], sender: Str) -> Bool {
  request.name is some(name)
    and name.is_within(Name(sender))
    and terms.all(it => it.kind == :word(false))
}

// "Make that 2.75" gives no amount, but is hardly only a note.
fn corrects_to_figure(phrase: Phrase, request: Request, earlier: [Part]) -> Bool {
  last = phrase.terms.last_where(it => it.text != "please") else return false
  if not last.is_figure or not has_two_decimals(last.text) { return false }
  if request.name is none and request.intent == :more { return true }
  if request.amount != :unstated { return false }

  (request.intent is :chat | :change
      and phrase.terms.any(it => it.is_cue(:swap) or it.text is "make the" | "make my"))
    or warns_of_correction(phrase, request)
    or (request.intent == :chat
      and earlier.last() is some(before)
      and warns_of_correction(before.phrase, before.request))
}

// Says whether a correction lacks its count, and how much a cancellation is about.
fn add_details(edit part: Part, message: Str) {
  terms = part.phrase.terms
  edit request = part.request
  if as_hint(request, terms, message) is some(hinting) { request = hinting }

  if request.is_cancellation() and request.extent != :several {
    request.extent = extent_of(terms, request.name)
    request.clues.presumes_item = presumes_item(before_aside(terms))
  }
}

// Only some of the words that cancel do so in themselves. The rest are also found in "off to work",
// "no need to hurry" and "don't knock on the door".
fn presumes_item(terms: [Term]) -> Bool {
  points = refers_back(terms) or terms.any(it => it.text is "both" | "that")
  match terms.first_where(it => it.is_cue(:cancel))?.text {
    none | some("found" | "off" | "no need") => points
    some("dont" | "do not") => points and has_cue(terms, :ask)
    else => true
  }
}
