// What a request finally comes to, by the shopper's answer or else by the page's own rules.
// This is the last step of `meaning_of`, in hearing.stet.
import ./corrections { is_repeat }
import ./customer { Placement }
import ./line { Line, line_begun_by }
import ./order_specs { is_placed, takes_off_nothing }
import ./request { Quote, Request }
import ./targets { Context, Target }
import ./turn { Turn }

pub type Action =
  | apply(Target)
  | repeat(line: Size)             // It's applied to the line, and asked about too.
  | take_off(firsts: List<Quote>)  // These words began the lines that come off.

// Nothing reads the request in another way after this, and the order just carries it out.
pub data Meaning { turn: Turn, action: Action }

pub fn settle(context: Context, take turn: Turn) -> Meaning {
  claim result.turn.request.quote == old turn.request.quote
  claim not takes_off_nothing(context.lines, result)

  // An answer counts just if what it's about is still in the order.
  claim if is_placed(context.lines, old turn) {
    old turn.answer.placement is some(placement)
      and result == as_placed(context, old turn, placement)
  } else {
    result == by_own_rules(context, old turn)
  }

  match copy turn.answer.placement {
    some(placement) if is_current(context.lines, placement, turn.request) =>
      as_placed(context, turn, placement)
    else => by_own_rules(context, turn)
  }
}

pub fn by_own_rules(context: Context, take turn: Turn) -> Meaning {
  claim result.turn == old turn

  target = context.target_of(turn.request, turn.item)
  if target is :line(at) and is_repeat(context.lines[at], turn.request) {
    return Meaning { turn, action: :repeat(at) }
  }

  Meaning { turn, action: :apply(target) }
}

// An answer goes with its line, whose message may have been reworded or deleted since, or whose
// amount may now move to another line before these words come.
fn is_current(lines: [Line], placement: Placement, request: Request) -> Bool {
  // The condition may have been in a message of its own.
  if placement is :keeps(_) and not request.is_held() { return false }
  if placement is :cancels_each(firsts) {
    return not firsts.is_empty() and firsts.all(it => line_begun_by(lines, it) is not none)
  }

  first = placement.line() else return true
  line_begun_by(lines, first) is not none
}

// Takes some words as the shopper has said to.
pub fn as_placed(context: Context, take turn: Turn, placement: Placement) -> Meaning {
  if placement is :cancels_each(firsts) { return Meaning { turn, action: :take_off(firsts) } }

  var request = copy turn.request
  if request.may_take_off() or placement is not (:about(_) | :in_all | :on_top) {
    request.release()
  }

  if placement is :cancels(_) { request.intent = :cancel }
  if placement is :keeps(_) {
    request.intent = if request.is_cancellation() { :keep } else { :as_is }
  }

  target: Target = if request.intent == :note or placement == :just_a_note {
    :nothing
  } else if placement == :new_item {
    :new_line
  } else if placement.line() is some(first) and line_begun_by(context.lines, first) is some(at) {
    :line(at)
  } else {
    context.target_of(request, turn.item)
  }

  // This comes last, so that the amount is added to the very line that was asked about.
  if placement is :on_top | :adds(_)
      or (placement is :about(_)
        and request.intent == :also
        and target is :line(at)
        and is_repeat(context.lines[at], request)) {
    request.intent = :more
  }

  Meaning { turn: turn.taken_as(request, context.catalog), action: :apply(target) }
}
