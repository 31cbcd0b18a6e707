// One shopping trip: the store, the customers, and what turned out to be sold out.
import json { Json }
import ./bag { Bag, bag_of }
import ./customer { Customer, Message }
import ./matching { Catalog }
import ./store { Store }

// Customers and messages both take their ids from `next_id`.
pub data Trip is Json {
  store: Store,
  customers: List<Customer> = [],
  sold_out: List<Int> = [],
  next_id: Int = 1,
}

pub fn Trip.bags(self) -> List<Bag> {
  claim result.size == @customers.size
  claim every at in 0..result.size { result[at] == bag_at(self, at) }

  catalog = Catalog(@store.products)
  @customers.map(customer => bag_of(customer, catalog, @sold_out))
}

spec fn bag_at(trip: Trip, at: Int) -> Bag? {
  bag_of(try trip.customers.get(at), Catalog(trip.store.products), trip.sold_out)
}

pub fn Trip.add_customer(edit self, name: Str) -> Int {
  @customers.push(Customer { id: @next_id, name })
  @next_id += 1
  @next_id - 1
}

pub fn Trip.add_message(edit self, sender: Int, text: Str) {
  // Whatever one customer says, every other bag stays just as it was.
  claim @customers.size == old @customers.size
  claim every at in 0..@customers.size {
    @customers[at].id == sender or bag_at(self, at) == bag_at(old self, at)
  }

  at = @customers.find_where(it => it.id == sender) else return
  @customers[at].messages.push(Message { id: @next_id, text })
  @next_id += 1
}

// Does nothing if the customer has gone, as they may have in another tab.
pub fn Trip.change_customer(edit self, id: Int, change: fn(edit Customer)) {
  if edit @customers.first_where(it => it.id == id) is some(customer) { change(edit customer) }
}
