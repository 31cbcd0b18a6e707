// Where each customer's notes show on the walk.
import ../reading/tokens { tokenize }
import ./bag { Bag, Pick }
import ./request { Quote }

// A note shows beside its customer's share of `product`, or above the aisles if that's none.
pub data Note { customer: Int, name: Text, quote: Quote, product: Int? }

// Some words about an item, and the product that's bought for it, if any is.
data Mark { quote: Quote, product: Int? }

pub spec fn buys(bag: Bag, product: Int) -> Bool {
  any entry in bag.entries {
    entry.outcome is :buy(bought) and bought.product.id == product
  }
}

// Everyone's notes together.
pub fn notes_of(bags: [Bag]) -> List<Note> {
  claim every bag in bags {
    every quote in bag.order.notes {
      any note in result { is_note_of(bag, quote, note) }
    }
  }

  bags.flat_map(bag => notes_in(bag))
}

pub spec fn is_note_of(bag: Bag, quote: Quote, note: Note) -> Bool {
  note.quote == quote
    and note.customer == bag.customer.id
    and note.name == bag.customer.name
    and if note.product is some(id) { buys(bag, id) }
}

fn notes_in(bag: Bag) -> List<Note> {
  // Each note is passed on once, as this customer's, and only goes beside something that's bought.
  claim result.size == bag.order.notes.size
  claim every at, quote in bag.order.notes { is_note_of(bag, quote, result[at]) }

  marks = marks_in(bag)
  noted =
    bag.customer.messages.filter(message => bag.order.notes.any(it => it.message == message.id))
  periods = Map.of(noted, message => (message.id, sentence_ends(message.text)))
  bag.order.notes.map(quote => Note {
    customer: bag.customer.id,
    name: bag.customer.name,
    quote,
    product: product_before(quote, marks, periods.get(quote.message) else []),
  })
}

// Words that are in doubt count too, or a note about them would go to the item before.
fn marks_in(bag: Bag) -> List<Mark> {
  claim every mark in result {
    if mark.product is some(id) { buys(bag, id) }
  }

  var marks = bag.order.doubts.map(it => Mark { quote: it.request.quote, product: none })
  for entry in bag.entries {
    product: Int? = if entry.outcome is :buy(bought) { bought.product.id } else { none }
    marks += entry.history().map(it => Mark { quote: it.quote, product })
  }

  marks
}

fn sentence_ends(text: Str) -> List<Size> {
  tokenize(text).filter(it => it.text == ".").map(it => it.start)
}

fn product_before(note: Quote, marks: [Mark], sentence_ends: [Size]) -> Int? {
  claim result is none or any mark in marks { mark.product == result }

  // A swap is quoted both on the line that's bought and on the one whose amount moved there.
  earlier = marks.filter(it => it.quote.message == note.message and it.quote.start <= note.start)
  mark = try earlier.max_by(it => (it.quote.start, it.quote.words.size, it.product is not none))
  end = mark.quote.start + mark.quote.words.size
  if sentence_ends.any(it => end <= it < note.start) { none } else { mark.product }
}

pub fn notes_beside(notes: [Note], pick: Pick) -> List<Note> {
  claim every note in notes {
    result.has(note)
      == (note.customer == pick.customer and note.product == pick.purchase.product.id)
  }

  notes.filter(it => it.customer == pick.customer and it.product == pick.purchase.product.id)
}

// One customer's notes that go above the aisles.
pub data Notice { key customer: Int, name: Text, quotes: List<Quote> }

pub fn notices_of(notes: [Note]) -> List<Notice> {
  claim every note in notes {
    note.product is not none or any notice in result {
      notice.customer == note.customer
        and notice.name == note.name
        and notice.quotes.has(note.quote)
    }
  }

  var notices = List<Notice>()
  for note in notes {
    if note.product is not none { continue }
    if edit notices.last() is some(last)
        and last.customer == note.customer
        and last.name == note.name {
      last.quotes.push(note.quote)
    } else {
      notices.push(Notice { customer: note.customer, name: note.name, quotes: [note.quote] })
    }
  }

  notices
}
