// Looks ahead from a "never mind", which may only lead up to a request about another item, as it
// does in "never mind, I don't need the apples".
import ./matching { Catalog }
import ./meaning { settle }
import ./order { Order }
import ./order_specs { lands_besides, next_after }
import ./turn { Turn }

// Holds such words back for the shopper to decide, and leaves any others as they are.
pub fn held_if_preface(order: Order, take turn: Turn, later: [Turn], catalog: Catalog) -> Turn {
  claim result.request.quote == old turn.request.quote

  at = line_to_spare(order, turn, later, catalog) else return turn
  turn.as_preface(order.lines[at])
}

// Finds the line that the words would take off, if they're a preface.
fn line_to_spare(order: Order, turn: Turn, later: [Turn], catalog: Catalog) -> Size? {
  claim if result is some(at) { order.topic == at and turn.request.is_retraction() }
  claim if result is none
      and turn.request.is_retraction()
      and not turn.request.is_held()
      and order.topic is some(at)
      and not order.lines[at].is_canceled
      and order.context(catalog).target_of(turn.request, none) == :line(at)
      and next_after(turn.request, later) is some(next) {
    not lands_besides(heard(order, turn, catalog).context(catalog), at, next)
  }

  request = turn.request
  last = try order.topic
  line = order.lines[last]
  if not request.is_retraction() or request.is_held() or line.is_canceled { return none }

  // "Never mind, scratch that" needs only one question.
  message = request.quote.message
  if line.preface == line.latest().quote and line.latest().quote.message == message { return last }
  if order.context(catalog).target_of(request, none) != :line(last) { return none }

  // Her answer stands, even if the other item's message has been deleted since.
  if turn.answer.placement is some(:keeps(_)) { return last }

  rest = later[..later.find_where(it => it.request.quote.message != message) else later.size]
  if rest.all(it => it.request.intent == :chat) { return none }

  // What the next request is about can depend on whether the line is there, so this tries it.
  if turns_from(heard(order, turn, catalog), last, rest, catalog) { last } else { none }
}

// The order after a request, with no regard to what follows it.
pub fn heard(take order: Order, turn: Turn, catalog: Catalog) -> Order {
  meaning = settle(order.context(catalog), turn)
  order.carry_out(meaning)
  order
}

// Whether the first real request among these may be about some other line than `last`.
fn turns_from(take order: Order, last: Size, later: [Turn], catalog: Catalog) -> Bool {
  spec is_about_another = later.first_where(it => it.request.intent != :chat) is some(next)
    and lands_besides((old order).context(catalog), last, next)
  claim if is_about_another { result }

  ordered = order.lines.size
  for done, turn in later {
    invariant if is_about_another {
      order == old order and every passed in later[..done] { passed.request.intent == :chat }
    }

    request = turn.request
    if request.intent == :chat { continue }

    // Choosing the last line for an amount doesn't settle that amount's condition.
    if not request.is_retraction()
        and turn.chosen_line(order.lines) is some(at)
        and (at != last or not request.is_held()) {
      return at != last and at < ordered
    }

    context = order.context(catalog)
    target = context.target_of(request, turn.item)
    if context.lines_meant(request, turn.item, target).any(it => it != last and it < ordered) {
      return true
    }

    // "I changed my mind" is read as an item that the store doesn't know.
    is_talk =
      target == :new_line and request.amount == :unstated and turn.item?.meant is some(:unknown(_))
    if target != :nothing and not request.is_retraction() and not is_talk { return false }
    order.apply(turn, target)
  }

  false
}
