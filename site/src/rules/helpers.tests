// What the tests here and in ../conversations share. They all shop at the sample store.
import ../sample { sample_store }
import ./bag { bag_of }
import ./customer { Customer, Message, PackageCount, Packages }
import ./matching { Catalog }
import ./notes { notes_of }
import ./questions { Choice, Question, questions_for }

pub const shop = sample_store()
pub const catalog = Catalog(shop.products)

// A customer who has sent these messages. A bar separates one from the next, and their ids count up
// from 0.
pub fn saying(texts: Str, id: Int = 1) -> Customer {
  sending(Customer { id, name: "Customer {id}" }, texts)
}

// The same customer, after some more messages.
pub fn sending(take customer: Customer, texts: Str) -> Customer {
  for text in texts.split_text(" | ") {
    id = if customer.messages.last() is some(last) { last.id + 1 } else { 0 }
    customer.messages.push(Message { id, text })
  }

  customer
}

pub fn id_of(name: Str) -> Int { shop.product_named(name)?.id else panic("no such product") }

pub fn open_for(customer: Customer, sold_out: [Int] = []) -> List<Question> {
  questions_for(bag_of(customer, catalog, sold_out), catalog, sold_out)
}

// Lists the packages that are bought, and then a "?" for each question.
pub fn outcome_for(customer: Customer, sold_out: [Int] = []) -> Text {
  picks = bag_of(customer, catalog, sold_out).picks()
  bought = picks.map(it => "{it.purchase.count} {it.purchase.product.name}")
  (bought + open_for(customer, sold_out).map(_ => "?")).join(", ")
}

pub fn outcome(texts: Str) -> Text { outcome_for(saying(texts)) }

pub fn asked(texts: Str, sold_out: [Int] = []) -> Text {
  open_for(saying(texts), sold_out).map(it => it.text).join(" ")
}

// Lists each note, and the product that it's beside.
pub fn noted(texts: Str) -> Text {
  notes_of([bag_of(saying(texts), catalog, [])])
    .map(note => "{note.quote.words}: {catalog.product(note.product else -1)?.name else "above"}")
    .join("; ")
}

pub fn among<T: Copy>(options: [T], choice: u8) -> T { options[Int(choice) % options.size] }

// Bars separate these options. So if one has a bar of its own, between two messages, use `among`.
pub fn one_of(options: Str, choice: u8) -> Text { among(options.split('|').list(), choice) }

// The chat that comes around a request, and makes no difference to it.
pub data Manner { opening: u8, closing: u8 }

pub fn Manner.around(self, request: Str) -> Text {
  opening = one_of("|please |actually |Sorry, |Hi Dana! |oh and ", @opening)
  "{opening}{request}{one_of("| please|, thanks!|. Thank you", @closing)}"
}

pub type Few = Int where 1 <= it <= 12

pub fn answering(texts: Str, label: Str) -> Customer { choosing(saying(texts), label) }

// Presses the first button that has this label.
pub fn choosing(take customer: Customer, label: Str) -> Customer {
  choice = open_for(customer).flat_map(it => it.choices).first_where(it => it.label == label)
    else panic("no such choice")
  pressing(customer, choice)
}

pub fn pressing(take customer: Customer, choice: Choice) -> Customer {
  for quote in choice.quotes { customer.decide(quote, choice.decision) }
  customer
}

// Chooses another product for the item that's now bought as `former`.
pub fn substituting(take customer: Customer, former: Str, latter: Str) -> Customer {
  for entry in bag_of(customer, catalog, []).entries {
    if entry.product()?.name == former {
      customer.decide(entry.line.item.quote, :product(id_of(latter)))
    }
  }

  customer
}

// Enters a count for the first question that takes one.
pub fn entering(take customer: Customer, count: PackageCount) -> Customer {
  for question in open_for(customer) {
    product = question.counted else continue
    customer.decide(question.quote, :packages(Packages { product: product.id, count }))
    return customer
  }

  panic("no question takes a count")
}

pub fn offered(texts: Str) -> List<Text> {
  open_for(saying(texts)).flat_map(it => it.choices).map(it => it.label)
}
