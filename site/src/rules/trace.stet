// What became of each of a customer's words, arranged for showing.
import ./amount { Amount }
import ./bag { Bag, Entry, Purchase }
import ./customer { Message }
import ./line { Mention }
import ./measure { Measure, Number }
import ./request { Quote }

pub type Fate = stands | correction | superseded | unclear | note

// `entry` is the position in the bag of the item that the words are about.
pub data Piece { text: Text, fate: Fate? = none, entry: Size? = none }

pub fn fate_of(mention: Mention, entry: Entry) -> Fate {
  is_first = entry.line.first_quote() == mention.quote
    or entry.twins.any(it => it.first_quote() == mention.quote)
  if entry.line.is_canceled {
    return if mention.change == :cancel { :correction } else { :superseded }
  }

  if mention.change != :keep and not entry.wants().any(it => it.quote == mention.quote) {
    return :superseded
  }

  is_waiting = entry.line.is_waiting_on(mention.quote)
    or entry.twins.any(it => it.is_waiting_on(mention.quote))
  if entry.outcome is not :buy(_) or is_waiting { return :unclear }

  if is_first { :stands } else { :correction }
}

// Cuts a message into pieces that add up to the whole of it.
pub fn pieces_of(message: Message, bag: Bag) -> List<Piece> {
  var marks = List<(Quote, Fate, Size?)>()
  for at, entry in bag.entries {
    for mention in entry.history() { marks.push((mention.quote, fate_of(mention, entry), at)) }
  }

  for doubt in bag.order.doubts { marks.push((doubt.request.quote, :unclear, none)) }
  for note in bag.order.notes { marks.push((note, :note, none)) }

  var pieces = List<Piece>(), done = 0
  for (quote, fate, entry) in marks
      .filter(it => it.0.message == message.id)
      .sorted_by(it => it.0.start) {
    // Quotes overlap if they share a condition, and run on if that's in the next message.
    (start, end) = (max(done, quote.start), min(quote.start + quote.words.size, message.text.size))
    if end <= start { continue }

    pieces.push(Piece { text: message.text[done..start] })
    pieces.push(Piece { text: message.text[start..end], fate, entry })
    done = end
  }

  pieces + [Piece { text: message.text[done..] }]
}

// The amounts that corrections have replaced, oldest first.
pub fn replaced_amounts(entry: Entry) -> List<Amount> {
  entry.history().filter_map(mention => match mention.change {
    :set(amount) | :add(amount) | :amend(amount)
      if not entry.wants().any(it => it.quote == mention.quote) => some(amount)
    else => none
  })
}

// Shows the working, as in "4 lb in all" or "at 7 oz each".
pub fn working(purchase: Purchase) -> Text {
  product = purchase.product
  var parts = List<Text>()
  if purchase.count > 1
      and not product.is_sold_singly()
      and Number.of(purchase.count * product.size.number) is some(number) {
    parts.push("{Measure { number, unit: product.size.unit }.label()} in all")
  }

  is_converted = purchase.amounts.any(amount => match amount {
    :measured(asked) => asked.unit.dimension != product.size.unit.dimension
    :bare(_) | :times(_, _) => product.counting == :pieces and product.size.unit.dimension != :count
    else => false
  })

  if is_converted and product.piece is some(piece) { parts.push("at {piece.label()} each") }
  parts.join(", ")
}
