// The second stage, which hears one customer's requests in turn and applies their corrections.
// hearing_proofs.stet has what's proved about each turn.
import ../reading/requests { read_messages }
import ./customer { Customer }
import ./matching { Catalog }
import ./meaning { Meaning, settle }
import ./order { Order }
import ./order_specs { has_each_item_once, has_heard, has_heard_all, keeps_all }
import ./prefaces { heard, held_if_preface }
import ./request { Request }
import ./rereading { reread }
import ./turn { Turn }

pub fn order_of(customer: Customer, catalog: Catalog) -> Order {
  claim has_each_item_once(result.lines)

  // Only chat is dropped.
  claim has_heard_all(
    result,
    read_messages(customer.messages, customer.name, catalog, answers: customer.answers),
  )

  var order = Order()
  hear_all(
    edit order,
    read_messages(customer.messages, customer.name, catalog, answers: customer.answers),
    customer,
    catalog,
  )
  order.cancel_left_off()
  order
}

fn hear_all(edit order: Order, requests: [Request], customer: Customer, catalog: Catalog) {
  proved require has_each_item_once(order.lines)
  claim has_each_item_once(order.lines)
  claim has_heard_all(order, requests)
  claim keeps_all(old order, order)

  turns = requests.map(it => Turn(it, customer.answer_to(it.quote), catalog))
  for at, turn in turns {
    hear(edit order, turn, turns[at + 1..], catalog)
    order.note_details(turn.request, catalog)
  }
}

fn hear(edit order: Order, turn: Turn, later: [Turn], catalog: Catalog) {
  proved require has_each_item_once(order.lines)
  claim has_each_item_once(order.lines) and keeps_all(old order, order)
  claim turn.request.intent == :chat or has_heard(order, turn.request.quote)

  // These are the steps that hearing_proofs.stet is about.
  claim if turn.request.intent == :chat {
    order == old order
  } else {
    in_context = reread((old order).context(catalog), turn)
    order == heard(old order, held_if_preface(old order, in_context, later, catalog), catalog)
  }

  if turn.request.intent == :chat { return }

  meaning = meaning_of(order, turn, later, catalog)
  order.carry_out(meaning)
}

// What a request finally means. It goes by the order so far, then by the requests that follow, and
// last by where the shopper has placed it.
fn meaning_of(order: Order, turn: Turn, later: [Turn], catalog: Catalog) -> Meaning {
  context = order.context(catalog)
  in_context = reread(context, turn)
  settle(context, held_if_preface(order, in_context, later, catalog))
}
