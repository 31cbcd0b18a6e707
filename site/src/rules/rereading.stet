// Reads a request again in the light of the order so far, which the first stage couldn't see.
import ./corrections { has_amount, quotes_only_addition, renames }
import ./line { Item, Line }
import ./order_specs { is_plainly_for_more, lands_on_own_item }
import ./request { Clues, Request }
import ./targets { Context, are_related }
import ./turn { Turn }

pub fn reread(context: Context, turn: Turn) -> Turn {
  spec said = turn.request
  claim result.request.quote == said.quote and result.answer == turn.answer
  claim said.intent == :chat or result.request.intent != :chat

  // Words that ask for more stay a request for more, or else swap some other line than their own
  // item's.
  claim if is_plainly_for_more(said) {
    result.request.corrects_addition == said.corrects_addition
      and result.item == turn.item
      and (result.request.intent == :more
        or (result.request == said and not lands_on_own_item(context, turn)))
  }

  var meant = as_addition(context, turn)
    else as_exclusion(context, turn)
    else as_corrected_addition(context, turn)
    else with_hint_settled(context, turn)

  // After "scratch that", a lone amount is no correction if it could answer a "how many?".
  if meant.intent == :redo and meant.clues.may_be_reply and context.awaits(meant.amount) {
    meant.intent = :want
  }

  turn.taken_as(meant, context.catalog)
}

// With no lemons left to replace, "2 more limes, not lemons" mustn't replace the limes.
fn as_addition(context: Context, turn: Turn) -> Request? {
  request = turn.request
  asked = try request.clues.addition
  if request.hint is not none or not (request.is_correction() or request.intent == :more) {
    return none
  }

  var plain = Request { ..request, intent: asked.intent, name: asked.name, extent: :whole }

  // An old amount was said of the item that's named, so it mustn't point to another.
  if asked.name != request.name { plain.clues.old_amount = none }

  // A swap of a part, or on a condition, is put in doubt. This finds the line that it's about.
  outright = Request { ..request, extent: :whole, hold: :outright }
  target = context.target_of(outright, turn.item)
  if target == :new_line { return plain }

  // "2 more, not the big limes" names its item only by what it rules out.
  if asked.name is none and request.name is not none {
    line = context.lines[try target.position()]
    return if line.is_canceled { plain } else { Request { ..plain, name: request.name } }
  }

  at = try (line_for(context, turn) else target.position())
  if gives_way(context, context.lines[at], turn) { none } else { plain }
}

// Whether the line is the item that's ruled out, and the one that's asked for is another. Limes
// that stand in for lemons are the lemons, as long as the customer's own limes have a line too.
fn gives_way(context: Context, line: Line, turn: Turn) -> Bool {
  named = turn.item else return false
  if line.item.is_called_same(named) { return false }
  if turn.request.intent is :swap(former)
      and not are_related(line.item, Item(former, named.quote, context.catalog)) {
    return false
  }

  renames(line.item, named, turn.request)
    or context.lines.any(it => not it.is_canceled and it.item.is_called_same(named))
}

// If "just the apples" says nothing new about them, it's about taking the other items off.
fn as_exclusion(context: Context, turn: Turn) -> Request? {
  claim if result is some(other) {
    other.quote == turn.request.quote and other.intent == :cancel
  }

  request = turn.request
  if request.clues.spared.is_empty() or request.intent == :chat { return none }

  line = context.lines[try context.target_of(request, turn.item).position()]
  is_news = line.is_canceled
    or is_of_other_item(line, turn)
    or (request.amount != :unstated and not has_amount(line, request.amount))
  if is_news or context.unspared(request).is_empty() { return none }

  Request {
    quote: request.quote,
    full_words: request.full_words,
    clues: Clues { spared: request.clues.spared },
    intent: :cancel,
    extent: :several,
  }
}

// "I meant 3 not 2" needs no "more" to correct an addition, if only that was 2.
fn as_corrected_addition(context: Context, turn: Turn) -> Request? {
  claim if result is some(other) { other.quote == turn.request.quote and other.intent == :more }

  request = turn.request
  quoted = try request.clues.old_amount
  if not request.is_correction() or request.hint is not none or request.amount.plainly() == quoted {
    return none
  }

  line = context.lines[try line_for(context, turn)]
  if is_of_other_item(line, turn) or not quotes_only_addition(line, quoted) { return none }

  Request { ..request, intent: :more, corrects_addition: true }
}

// A hint leaves its line's amount as it is, until the shopper's count takes its place. With no
// amount to correct, as in "oh wait, dozen eggs", the words are an amount after all.
fn with_hint_settled(context: Context, turn: Turn) -> Request {
  claim result.quote == turn.request.quote
  claim (result.intent == :chat) == (turn.request.intent == :chat)
  claim result.hint is none or result.is_held() or turn.answer.packages is not none

  request = turn.request
  hint = request.hint else return request
  plain = Request { ..request, hint: none }
  if request.intent == :chat { return plain }

  line = context.lines[line_for(context, turn) else return plain]
  is_about_amount = match hint {
    :each => line.latest_amount() is :packed(_, _) or line.is_in_packages
    :size | :share => request.is_correction() or line.latest_amount().is_definite()
  }

  if not is_about_amount or is_of_other_item(line, turn) { return plain }

  var waiting = Request { ..request, intent: :change, hold: :waiting(:missing_count) }
  if turn.answer.packages is not none { waiting.release() }
  waiting
}

fn is_of_other_item(line: Line, turn: Turn) -> Bool {
  turn.item is some(named) and renames(line.item, named, turn.request)
}

// The line that the shopper has chosen for some words, or else the one that they land on.
fn line_for(context: Context, turn: Turn) -> Size? {
  turn.chosen_line(context.lines) else context.target_of(turn.request, turn.item).position()
}
