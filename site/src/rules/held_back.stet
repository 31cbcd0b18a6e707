// What a customer has asked for that can't go in their bag until a question is answered.
import ./bag { Bag, Entry }
import ./request { Quote }

// An item that isn't bought yet, or words that haven't been applied to any.
pub type Held = item(Entry) | words(Quote)

pub fn held_back(bag: Bag) -> List<Held> {
  spec items = bag.waiting()
  claim result.size == items.size + bag.order.doubts.size
  claim every at, entry in items { result[at] == :item(entry) }
  claim every at, doubt in bag.order.doubts {
    result[items.size + at] == :words(doubt.request.quote)
  }

  bag.waiting().map(it => Held.item(it)) + bag.order.doubts.map(it => Held.words(it.request.quote))
}

// What a bill says in front of the customer's own words.
pub fn Held.label(self) -> Text? {
  match self {
    :item(entry) => if entry.outcome is :sold_out(product) {
      "{product.name}, sold out"
    } else {
      none
    }
    :words(_) => "Not applied yet"
  }
}
