// The terms that the claims about an order are written in. This is only for proofs, and is kept
// apart from the code that it checks, so that one slip can't change both.
import ./corrections { is_reading_of }
import ./customer { Answer }
import ./landing { is_same_name }
import ./line { Line, Want }
import ./meaning { Meaning }
import ./order { Order }
import ./request { Quote, Request }
import ./targets { Context }
import ./turn { Turn }

// Whether some words are kept beside an item, as a doubt or as a note.
pub spec fn has_heard(order: Order, quote: Quote) -> Bool {
  (any line in order.lines {
    any mention in line.history { mention.quote == quote }
  })
    or (any doubt in order.doubts { doubt.request.quote == quote })
    or order.notes.has(quote)
}

pub spec fn keeps_all(before: Order, after: Order) -> Bool {
  (every quote: Quote {
    if has_heard(before, quote) { has_heard(after, quote) }
  })
    and (every doubt in before.doubts { after.doubts.has(doubt) })
    and every repeat in before.repeats { after.repeats.has(repeat) }
}

pub spec fn has_heard_all(order: Order, requests: [Request]) -> Bool {
  every request in requests { request.intent == :chat or has_heard(order, request.quote) }
}

// How many of the customer's phrases the order accounts for.
pub spec fn phrases_in(order: Order) -> Int {
  order.lines.sum(line => line.history.size) + order.doubts.size + order.notes.size
}

// A correction replaces the amounts of one line, so an item's amounts all have to be on the same.
pub spec fn has_each_item_once(lines: [Line]) -> Bool {
  every first in 0..lines.size {
    every second in 0..lines.size {
      first == second or not stand_for_one_item(lines[first], lines[second])
    }
  }
}

pub spec fn stand_for_one_item(first: Line, second: Line) -> Bool {
  not first.is_canceled
    and not second.is_canceled
    and (is_same_name(first.item.name, second.item.name)
      or (first.item.meant is :certain(id) and second.item.meant == :certain(id)))
}

pub spec fn has_only_topic_twice(order: Order) -> Bool {
  every first, earlier in order.lines {
    every second, later in order.lines {
      first == second
        or order.topic == first
        or order.topic == second
        or not stand_for_one_item(earlier, later)
    }
  }
}

// Only the line that's now the topic is new or changed.
pub spec fn changes_only_topic(before: Order, after: Order) -> Bool {
  every at, line in after.lines { after.topic == at or before.lines.get(at) == line }
}

pub spec fn changes_only(before: [Line], after: [Line], own: Int) -> Bool {
  after.size == before.size and every at, line in before { at == own or after[at] == line }
}

// Words that name no item can't make two lines one item, unless they bring a line back.
pub spec fn cannot_join(lines: [Line], meaning: Meaning) -> Bool {
  meaning.turn.item is none and match meaning.action {
    :apply(:line(own)) | :repeat(own) => lines.get(own)?.is_canceled == false
    :apply(_) => true
    :take_off(_) => false
  }
}

// Such words change no line but their own.
pub spec fn keeps_to_its_line(before: [Line], after: [Line], meaning: Meaning) -> Bool {
  if not cannot_join(before, meaning) { return true }
  if meaning.action is :apply(:line(own)) | :repeat(own) {
    changes_only(before, after, own) and after[own].item == before[own].item
  } else {
    after == before
  }
}

pub spec fn has_several(lines: [Line]) -> Bool {
  any first, earlier in lines {
    any second, later in lines {
      first != second and not earlier.is_canceled and not later.is_canceled
    }
  }
}

pub spec fn has_taken_effect(said: Request, before: Line, after: Line) -> Bool {
  match said.intent {
    :cancel if said.hold is :waiting(_) =>
      not after.is_canceled and after.condition?.quote == said.quote
    :cancel => after.is_canceled
    _ if after.is_canceled => false
    :more if said.amount == :unstated => true
    _ if said.amount == :unstated => after.wants == before.wants
    :more if not before.is_canceled => after.wants.last() is some(want)
      and is_from(want, said)
      and after.wants == standing_beside(said, before) + [want]
      and after.ends_in_addition
    else => after.wants is [want] and is_from(want, said)
  }
}

// A corrected addition takes the place of the one before it, if that was the line's last change.
spec fn standing_beside(addition: Request, line: Line) -> [Want] {
  if addition.corrects_addition and line.ends_in_addition {
    line.wants[..line.wants.size - 1]
  } else {
    line.wants
  }
}

pub spec fn is_from(want: Want, said: Request) -> Bool {
  want.quote == said.quote and is_reading_of(want.amount, said)
}

// Only a corrected addition may take the place of an amount, and only of the addition before it. A
// line's amounts move if it turns out to be the same item as another.
pub spec fn is_not_lowered(before: Line, after: Line, said: Request) -> Bool {
  kept = standing_beside(said, before)
  before.is_canceled
    or ((not after.is_canceled or after.has_moved)
      and after.wants.size >= kept.size
      and every at, want in kept { after.wants[at] == want })
}

// No line loses an amount to a request for more, or to words about another line.
pub spec fn lowers_only_its_line(before: [Line], after: [Line], meaning: Meaning) -> Bool {
  said = meaning.turn.request
  if meaning.action is :take_off(_) { return true }

  after.size >= before.size and every at, line in before {
    is_own = meaning.action == :apply(:line(at)) or meaning.action == :repeat(at)
    (is_own and said.intent != :more) or is_not_lowered(line, after[at], said)
  }
}

// Each line that stood still does, at its amounts. "Peaches, 3 if they look good" gives a new item
// its first amount.
pub spec fn keeps_amounts(before: [Line], after: [Line], said: Request) -> Bool {
  after.size >= before.size and every at, line in before {
    line.is_canceled
      or (not after[at].is_canceled and after[at].wants == line.wants)
      or (said.intent == :want
        and said.name is none
        and line.history is [first]
        and first.quote.message == said.quote.message
        and line.wants.last()?.amount is some(:unstated | :vague))
  }
}

pub spec fn waits_on(line: Line, said: Request) -> Bool {
  not line.is_canceled and line.proposals.last()?.said.quote == said.quote
}

// It's a request for more, or a swap for more of some item, and isn't read in any other way too.
pub spec fn is_plainly_for_more(request: Request) -> Bool {
  is_swap =
    request.intent is :swap(_) and request.name is not none and request.clues.old_amount is none
  request.hint is none and request.clues.spared.is_empty() and match request.clues.addition {
    none => request.intent == :more
    some(asked) =>
      asked.intent == :more and asked.name == request.name and (request.intent == :more or is_swap)
  }
}

pub spec fn lands_on_own_item(context: Context, turn: Turn) -> Bool {
  turn.answer.placement is none
    and turn.item is some(named)
    and context.target_of(turn.request, named) is :line(at)
    and context.lines[at].item.is_called_same(named)
}

// The next request in the same message, apart from chat.
pub spec fn next_after(said: Request, later: [Turn]) -> Turn? {
  size = later.find_where(it => it.request.quote.message != said.quote.message) else later.size
  later[..size].first_where(it => it.request.intent != :chat)
}

// With no answer to say otherwise, the request would land on some other line than `last`.
pub spec fn lands_besides(context: Context, last: Int, turn: Turn) -> Bool {
  turn.answer.placement is none
    and context.target_of(turn.request, turn.item) is :line(at)
    and at != last
}

// Whether the shopper has said what some words are about, and that's still in the order.
pub spec fn is_placed(lines: [Line], turn: Turn) -> Bool {
  match turn.answer.placement {
    none => false
    some(:keeps(first)) => turn.request.hold is :waiting(_) and has_line(lines, first)
    some(:cancels_each(firsts)) => firsts.size > 0
      and every first in firsts { has_line(lines, first) }
    some(placement) => if placement.line() is some(first) { has_line(lines, first) } else { true }
  }
}

pub spec fn has_line(lines: [Line], first: Quote) -> Bool {
  any line in lines { line.history[0].quote == first and not line.has_moved }
}

// Nothing changes but that the topic is marked as left off, if the answer says so.
pub spec fn only_leaves_off(before: Order, after: Order, answer: Answer) -> Bool {
  after.doubts == before.doubts
    and after.repeats == before.repeats
    and after.notes == before.notes
    and after.recent == before.recent
    and after.topic == before.topic
    and after.lines.size == before.lines.size
    and every at, line in before.lines {
      after.lines[at]
        == if before.topic == at and is_left_off(line, answer) {
          Line { ..line, is_left_off: true, condition: none }
        } else {
          line
        }
    }
}

spec fn is_left_off(line: Line, answer: Answer) -> Bool {
  answer.is_left_off
    and (answer.left_off_names.is_empty() or answer.left_off_names.has(line.item.name.label))
}

pub spec fn takes_off_just(before: Order, after: Order, firsts: [Quote]) -> Bool {
  after.doubts == before.doubts
    and after.lines.size == before.lines.size
    and every at, line in before.lines {
      if firsts.has(line.history[0].quote) {
        after.lines[at].is_canceled
      } else {
        after.lines[at] == line
      }
    }
}

pub spec fn takes_off_nothing(lines: [Line], meaning: Meaning) -> Bool {
  meaning.action is :take_off(firsts)
    and every line in lines { not firsts.has(line.history[0].quote) }
}
