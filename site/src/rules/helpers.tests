import ../sample { sample_store }
import ./customer { Customer, Message }
import ./matching { Catalog }

pub const shop = sample_store()
pub const catalog = Catalog(shop.products)

// A customer who has sent these messages. A bar separates one from the next.
pub fn saying(texts: Str, id: Int = 1) -> Customer {
  var customer = Customer { id, name: "Customer {id}" }
  for at, text in texts.split_text(" | ") { customer.messages.push(Message { id: at, text }) }
  customer
}

pub fn id_of(name: Str) -> Int { shop.product_named(name)?.id else panic("no such product") }
