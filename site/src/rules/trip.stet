// One shopping trip: the store, the customers, and what turned out to be sold out.
import json { Json }
import ./bag { Bag, Pick, bag_of, is_bought_or_held, is_filled, is_for, picks_of }
import ./customer { Customer, Decision, Message, has_decided, is_removed, is_reworded }
import ./line { Line }
import ./matching { Catalog }
import ./notes { Note, is_note_of, notes_beside, notes_of, notices_of }
import ./questions { Question, asks_about, questions_for }
import ./request { Quote }
import ./store { Store }
import ./walk { Stop, walk_of }

// Customers and messages both take their ids from `next_id`.
pub type Trip {
  pub store: Store,
  pub readonly customers: List<Customer> = [],
  pub sold_out: List<Int> = [],
  next_id: Int = 1,
}
  // No two customers have the same id, or what's meant for one could go to the other.
  claim every customer in @customers { customer.id < @next_id }
  // allow(slow-guard): One person shops for a handful of customers.
  claim every later in 0..@customers.size {
    every earlier in 0..later { @customers[earlier].id != @customers[later].id }
  }
  // Nothing that's done to a trip changes two customers.
  claim every pub method {
    every first in old @customers {
      every second in old @customers {
        first.id == second.id or @customers.has(first) or @customers.has(second)
      }
    }
  }

pub Trip is Json

pub fn Trip.new(take store: Store) -> Trip { Trip { store } }

// The store is kept from one trip to the next.
pub fn Trip.next(take self) -> Trip { Trip { store: @store, next_id: @next_id } }

pub fn Trip.bags(self) -> List<Bag> {
  claim result.size == @customers.size
  claim every at in 0..result.size { result[at] == bag_at(self, at) }
  claim every at in 0..result.size { result[at].customer == @customers[at] }
  claim every bag in result { is_filled(bag, Catalog(@store.products), @sold_out) }

  catalog = Catalog(@store.products)
  @customers.map(customer => bag_of(customer, catalog, @sold_out))
}

spec fn bag_at(trip: Trip, at: Int) -> Bag? {
  bag_of(try trip.customers.get(at), Catalog(trip.store.products), trip.sold_out)
}

pub fn Trip.add_customer(edit self, name: Str) -> Int {
  claim @customers == old @customers + [Customer { id: result, name }]
  claim @store == old @store and @sold_out == old @sold_out

  @customers.push(Customer { id: @next_id, name })
  @next_id += 1
  @next_id - 1
}

pub fn Trip.remove_customer(edit self, id: Int) {
  claim @customers == (old @customers).filter(it => it.id != id)
  claim @store == old @store and @sold_out == old @sold_out

  @customers.retain(it => it.id != id)
}

// Whatever is done for one customer, every other bag stays just as it was, and so do the prices.
spec fn spares_others(before: Trip, after: Trip, id: Int) -> Bool {
  identical(after.store, before.store)
    and after.sold_out == before.sold_out
    and after.customers.size == before.customers.size
    and every at, customer in before.customers {
      customer.id == id or bag_at(after, at) == bag_at(before, at)
    }
}

pub fn Trip.rename_customer(edit self, id: Int, name: Str) {
  claim spares_others(old self, self, id)
  claim every at, was in old @customers {
    was.id != id or @customers[at] == Customer { ..was, name }
  }

  at = @position_of(id) else return
  @customers[at].name = name
}

pub fn Trip.add_message(edit self, sender: Int, text: Str) {
  claim spares_others(old self, self, sender)
  claim every at, was in old @customers {
    was.id != sender
      or (@next_id > old @next_id
        and @customers[at]
          == Customer { ..was, messages: was.messages + [Message { id: old @next_id, text }] })
  }

  at = @position_of(sender) else return
  @customers[at].messages.push(Message { id: @next_id, text })
  @next_id += 1
}

pub fn Trip.reword_message(edit self, sender: Int, id: Int, text: Str) {
  claim spares_others(old self, self, sender)
  claim every at, was in old @customers {
    was.id != sender or is_reworded(was, @customers[at], id, text)
  }

  at = @position_of(sender) else return
  @customers[at].reword(id, text)
}

pub fn Trip.remove_message(edit self, sender: Int, id: Int) {
  claim spares_others(old self, self, sender)
  claim every at, was in old @customers { was.id != sender or is_removed(was, @customers[at], id) }

  at = @position_of(sender) else return
  @customers[at].remove_message(id)
}

pub fn Trip.decide(edit self, sender: Int, quote: Quote, decision: Decision) {
  claim spares_others(old self, self, sender)
  claim every at, was in old @customers {
    was.id != sender or has_decided(was, @customers[at], quote, decision)
  }

  at = @position_of(sender) else return
  @customers[at].decide(quote, decision)
}

pub fn Trip.forget_answers(edit self, sender: Int, quotes: [Quote]) {
  claim spares_others(old self, self, sender)
  claim every at, was in old @customers {
    was.id != sender
      or @customers[at]
        == Customer { ..was, answers: was.answers.filter(it => not quotes.has(it.quote)) }
  }

  at = @position_of(sender) else return
  @customers[at].forget_answers(quotes)
}

// Whatever the prices are, every bag is the same.
pub proof fn no_price_changes_a_bag(trip: Trip, repriced: Store) {
  require repriced.products == trip.store.products
  claim every at in 0..trip.customers.size {
    bag_at(Trip { ..trip, store: repriced }, at) == bag_at(trip, at)
  }
}

// This is none if the customer has gone, as they may have in another tab.
fn Trip.position_of(self, id: Int) -> Size? { @customers.find_where(it => it.id == id) }

spec fn is_on_walk(line: Line, customer: Int, stops: [Stop]) -> Bool {
  any stop in stops {
    is_for(line, stop.product.id) and any pick in stop.picks { pick.customer == customer }
  }
}

spec fn is_asked_about(line: Line, bag: Bag, questions: [Question]) -> Bool {
  any entry in bag.entries {
    (entry.line == line or entry.twins.has(line))
      and entry.outcome is :unmatched | :sold_out(_) | :unmeasured(_, _)
      and asks_about(questions, entry, bag.customer)
  }
}

// The harm to rule out is an item that's neither bought nor asked about. This follows any line of
// any order all the way to the walk and the questions.
pub proof fn nothing_is_forgotten(trip: Trip, bag: Bag, line: Line) {
  require Catalog(trip.store.products) returns _ and trip.bags() returns _

  spec (catalog, bags) = (Catalog(trip.store.products), trip.bags())

  require picks_of(bags) returns _ and walk_of(picks_of(bags), trip.store) returns _
  require questions_for(bag, catalog, trip.sold_out) returns _
  require bags.has(bag) and bag.order.lines.has(line) and not line.is_canceled

  spec picks = picks_of(bags)
  spec stops = walk_of(picks, trip.store)
  spec asked = questions_for(bag, catalog, trip.sold_out)
  claim is_on_walk(line, bag.customer.id, stops) or is_asked_about(line, bag, asked)

  is_bought_or_held(bag, catalog, trip.sold_out, line)
  prove every entry in bag.entries {
    if entry.outcome is :buy(bought) and is_for(line, bought.product.id) {
      any pick in picks {
        pick.customer == bag.customer.id and is_for(line, pick.purchase.product.id)
      }
    }
  }

  prove every pick in picks {
    any stop in stops {
      stop.product.id == pick.purchase.product.id and stop.picks.has(pick)
    }
  }
}

// Nothing is picked but the store's own products, for a customer who still wants them.
pub proof fn nothing_is_made_up(trip: Trip, pick: Pick) {
  require picks_of(trip.bags()).has(pick)

  spec product = pick.purchase.product
  claim trip.store.products.has(product) and not trip.sold_out.has(product.id)
  claim any bag in trip.bags() {
    bag.customer.id == pick.customer and any line in bag.order.lines { is_for(line, product.id) }
  }

  spec catalog = Catalog(trip.store.products)
  prove every bag in trip.bags() {
    every entry in bag.entries {
      if entry.outcome == :buy(pick.purchase) {
        catalog.product(product.id) == product
          and is_for(entry.line, product.id)
          and bag.order.lines.has(entry.line)
      }
    }
  }
}

spec fn is_shown(bag: Bag, quote: Quote, notes: [Note], stops: [Stop]) -> Bool {
  (any notice in notices_of(notes) {
    notice.name == bag.customer.name and notice.quotes.has(quote)
  })
    or any stop in stops {
      any pick in stop.picks {
        pick.name == bag.customer.name
          and any note in notes_beside(notes, pick) { note.quote == quote }
      }
    }
}

// The harm to rule out is a note that the shopper never sees at the shelf. Each is above the aisles
// or beside a share that's on the walk, and is under its customer's name either way.
pub proof fn every_note_is_shown(bags: [Bag], store: Store, bag: Bag, quote: Quote) {
  require notes_of(bags) returns _ and notices_of(notes_of(bags)) returns _
  require picks_of(bags) returns _ and walk_of(picks_of(bags), store) returns _
  require bags.has(bag) and bag.order.notes.has(quote)

  spec notes = notes_of(bags)
  spec stops = walk_of(picks_of(bags), store)
  claim is_shown(bag, quote, notes, stops)

  spec picks = picks_of(bags)
  prove every note in notes {
    if is_note_of(bag, quote, note) and note.product is some(id) {
      any pick in picks {
        pick.customer == note.customer and pick.name == note.name and pick.purchase.product.id == id
      }
    }
  }

  prove every pick in picks {
    any stop in stops { stop.picks.has(pick) }
  }

  prove any note in notes { is_note_of(bag, quote, note) }
  prove every note in notes {
    if is_note_of(bag, quote, note) and note.product is not none {
      any pick in picks {
        pick.name == bag.customer.name and notes_beside(notes, pick).has(note)
      }
    }
  }
}
