// One item in a customer's order, and the ways in which later words can change it.
import ./amount { Amount }
import ./matching { Catalog, Match }
import ./measure { one }
import ./names { Name }
import ./product { Product }
import ./request { Hint, Quote, Request }
import ./rounding { counting_of, need }

// What's wanted, and the words that named it. `meant` is what the name matches, and `found` is the
// same unless the shopper has picked the product. Later words may refer to either.
pub data Item { name: Name, meant: Match, found: Match, quote: Quote }

pub fn Item.new(name: Name, quote: Quote, catalog: Catalog) -> Item {
  meant = catalog.find(name)
  Item { name, meant, found: meant, quote }
}

// Whether the customer's own words make these one item, whatever the shopper has picked.
pub fn Item.is_called_same(self, other: Item) -> Bool {
  @name.is_same(other.name) or (@meant is :certain(_) and @meant == other.meant)
}

pub fn Item.candidates(self) -> List<Int> { @meant.candidates() + @found.candidates() }
pub fn Item.suggestions(self) -> List<Int> { @meant.candidates() + @found.suggestions() }

// How much is wanted, and the words that said so. It `counts_pieces` if it has been a count of
// several pieces, of this item or of one that was swapped for it.
pub data Want { amount: Amount, quote: Quote, counts_pieces: Bool = false }

// How much of the product this is, or none if that would be a guess. Nobody who asks for 18 eggs
// has asked for 18 packs of bacon.
pub fn Want.need_of(self, product: Product) -> i128? {
  claim result is none or result == need(product, @amount)
  claim if not @counts_pieces { result == need(product, @amount) }

  // Several pieces never become that many packages.
  claim if @counts_pieces and product.counting == :packages {
    match @amount {
      :bare(number) | :times(number, _) => number <= one or result is none
      :measured(asked) if asked.unit.dimension == :count and product.is_sold_singly() =>
        asked.size() <= one or result is none
      else => true
    }
  }

  if @counts_pieces and counting_of(product, @amount) == :packages { return none }
  need(product, @amount)
}

// To `amend` is to put one addition in place of the last.
pub type Change = set(Amount) | add(Amount) | amend(Amount) | keep | cancel

// One thing that the customer said about an item. `label` is what the item was called after it.
pub data Mention { quote: Quote, change: Change, label: Text, full_words: Text? = none }

pub fn Mention.words(self) -> Text { @full_words else @quote.words }

// All that was said about an item, as plain text to copy.
pub fn words_of(history: [Mention]) -> Text { history.map(it => "“{it.words()}”").join(" → ") }

// An item that's only asked for again may be meant either way.
pub type Effect = sets | adds | either | needs_count(Hint)

// An amount that has an "if" or lacks a count, and waits for the shopper. `line` began the line
// that it was said of.
pub data Proposal { said: Mention, line: Quote, effect: Effect }

// `wants` are the amounts that stand now, which add up. `history` is never shortened.
// `condition` is a request to take it off, if that has to be asked about and hasn't been settled.
// `proposals` are those that haven't been settled, or overtaken by an outright amount.
// It `is_left_off` if the shopper has taken it off, and the customer hasn't mentioned it since.
pub data Line {
  item: Item,
  wants: List<Want>,
  is_canceled: Bool = false,
  is_left_off: Bool = false,
  // Its amounts have gone to another line, and the customer hasn't asked for it again.
  has_moved: Bool = false,
  // Whether the latest amount spoke of packages.
  is_in_packages: Bool = false,
  // Whether its last change was a request for more, which its latest amount came from.
  ends_in_addition: Bool = false,
  condition: Mention? = none,
  // The "never mind" that was the customer's last word on keeping it, even once that's answered.
  preface: Quote? = none,
  proposals: List<Proposal> = [],
  history: List<Mention>,
} where history.size > 0 and wants.size > 0

pub fn Line.new(take item: Item, request: Request) -> Line {
  first = Mention { quote: item.quote, change: :set(request.amount), label: item.name.label }
  Line {
    item,
    wants: [Want { amount: request.amount, quote: first.quote }],
    is_in_packages: request.clues.is_in_packages,
    ends_in_addition: request.intent == :more,
    history: [first],
  }
}

// A line is known by the words that began it, which later messages can't change.
pub fn Line.first_quote(self) -> Quote { @history[0].quote }

// Finds the line that an answer is about, unless its amounts have moved to another.
pub fn line_begun_by(lines: [Line], quote: Quote) -> Size? {
  lines.find_where(it => it.first_quote() == quote and not it.has_moved)
}

pub fn Line.latest(self) -> Mention { @history[@history.size - 1] }

pub fn Line.latest_amount(self) -> Amount { @wants.last()?.amount else :unstated }

// Whether these words have a condition that hasn't been settled.
pub fn Line.is_waiting_on(self, quote: Quote) -> Bool {
  @condition?.quote == quote or @proposals.any(it => it.said.quote == quote)
}

// Whether a correction such as "I meant lb" is waiting for its count.
pub fn Line.awaits_count(self) -> Bool { @proposals.any(it => it.effect is :needs_count(_)) }

pub fn Line.amount_label(self) -> Text { @wants.map(it => it.amount.label()).join(" + ") }

// An addition was of the earlier item, so it can't be corrected after a swap.
pub fn Line.rename(edit self, item: Item, request: Request) {
  @item = item
  if request.intent != :more { @ends_in_addition = false }
}

// Makes the change that a request comes to.
pub fn Line.revise(edit self, change: Change, request: Request) {
  spec quote = request.quote
  spec full_words = request.full_words

  // Nothing is left of the earlier amounts.
  claim if change is :set(amount) { @wants == [Want { amount, quote }] }
  claim if change is :add(amount) { @wants == old @wants + [Want { amount, quote }] }
  claim if change is :amend(amount) {
    @wants == (old @wants)[..old @wants.size - 1] + [Want { amount, quote }]
  }

  claim if change is :keep | :cancel { @wants == old @wants }
  claim @is_canceled == (change == :cancel) and not @is_left_off
  claim @history == old @history + [Mention { quote, change, label: @item.name.label, full_words }]

  match change {
    :set(amount) => @wants = [Want { amount, quote: request.quote }]
    :add(amount) => @wants.push(Want { amount, quote: request.quote })
    :amend(amount) => @wants[@wants.size - 1] = Want { amount, quote: request.quote }
    :keep | :cancel => {}
  }

  if change is :set(_) { @proposals.clear() }
  if change != :keep { @ends_in_addition = request.intent == :more }
  if change is :set(amount) | :add(amount) | :amend(amount) and amount.is_definite() {
    @is_in_packages = request.clues.is_in_packages
  }

  @record(change, request)
  if request.is_cancellation() or request.intent == :keep {
    @condition = if request.is_held() { @latest() } else { none }
    @preface = if request.is_preface() { request.quote } else { none }
  }
}

// Leaves the amounts as they are, and has the request's wait for the shopper.
pub fn Line.propose(edit self, effect: Effect, request: Request) {
  @record(:keep, request)
  @ends_in_addition = false
  @proposals.push(Proposal { said: @latest(), line: @first_quote(), effect })
}

// The shopper has said that the request takes this line off, among others.
pub fn Line.take_off(edit self, request: Request) {
  @record(:cancel, request)
  @ends_in_addition = false
  @condition = none
}

pub fn Line.leave_off(edit self) {
  @is_left_off = true
  @condition = none
}

// Any words about a line but a cancellation put it back on the list.
fn Line.record(edit self, change: Change, request: Request) {
  @is_canceled = change == :cancel
  @is_left_off = false
  @has_moved = @has_moved and @is_canceled
  @history.push(Mention {
    quote: request.quote,
    change,
    label: @item.name.label,
    full_words: request.full_words,
  })
}

// Takes over the amounts of another line, whose latest words have made it this same item.
pub fn Line.absorb(edit self, other: Line) {
  claim @wants == old @wants + other.wants and @history == old @history + [other.latest()]
  claim @item == old @item and @is_canceled == old @is_canceled

  @wants += other.wants
  @proposals += other.proposals
  @history.push(other.latest())
  @is_in_packages = other.is_in_packages
  @ends_in_addition = false
  @is_left_off = false
  if @condition is none { @condition = other.condition }
  if @preface is none { @preface = other.preface }
}

// Shows a line that has been absorbed as what it was before, and as taken off by its latest words.
pub fn Line.give_up(edit self, former: Item) {
  claim @is_canceled and @has_moved

  @item = former
  @is_canceled = true
  @has_moved = true
  @condition = none
  @proposals.clear()
  @history[@history.size - 1].change = :cancel
}
