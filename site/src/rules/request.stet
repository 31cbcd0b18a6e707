// What one phrase of a message asks for.
import json { Json }
import ./amount { Amount }
import ./names { Name }

// A customer's own words, with the id of their message and the byte that they start at. They
// may run on into the next message, if that's only an afterthought.
pub data Quote is Json { message: Int, start: Size, words: Text }

// One quote that takes in both of these, and whatever the message has between them.
pub fn Quote.through(self, other: Quote, text: Str) -> Quote {
  start = min(@start, other.start)
  end = max(@start + @words.size, other.start + other.words.size)
  Quote { message: @message, start, words: text[start..end] }
}

pub fn Quote.is_before(self, other: Quote) -> Bool {
  (@message, @start) < (other.message, other.start)
}

// How much of its item a cancellation or a swap is about.
pub type Extent =
  | whole           // "skip the apples"
  | part            // "skip some of the apples"
  | amount(Amount)  // "skip the 2 apples", which may be all of them.
  | kind(Name)      // "no soft apples"
  | last_amount     // "cancel those", which may only take back an addition.
  | last_words      // "scratch that", which may only take back a correction.
  | several         // "cancel my order" or "skip both"

pub type Intent =
  | want              // "two pounds of onions"
  | also              // "also oat milk"
  | more              // "another pound"
  | change            // "actually three pounds"
  | redo              // "make that limes", which may change the item too.
  | swap(from: Name)  // "limes instead of lemons"
  | cancel            // "skip the milk"
  | cancel_if_listed  // The "eggs" in "skip the milk, eggs and bread".
  | keep              // "don't skip the milk", which also brings it back.
  | as_is             // "don't change the milk"
  | mention           // "the last bananas were green", which may or may not be an order.
  | note              // "leave it on the porch"
  | chat              // "thanks!"

// What a correction gives in place of a new amount.
pub type Hint =
  | size   // "I meant lb" or "the 15 oz ones"
  | each   // "make them 15 oz", which is a size if they're packages.
  | share  // "half of that"

// Why a request may have to wait for the shopper. Reading finds the first two, and `meaning_of`
// finds the others.
pub type Reason =
  | condition      // It has its own "if" or "unless".
  | hedge          // "maybe skip the apples"
  | missing_count  // "I meant lb", of an item that has an amount.
  | preface        // A "never mind" that may only lead up to the next request.

// While a request is `waiting`, it takes no item off and changes no amount that's already ordered.
// It's `released` by the shopper's answer.
pub type Hold = outright | waiting(Reason) | released(Reason)

// What "2 more limes, not lemons" asks for, apart from what it rules out.
pub data Addition { intent: Intent, name: Name? } where intent is :more | :also

// What else the words show about which item or amount is meant. Only reading adds a clue.
pub data Clues {
  // The amount speaks of packages, as "a 5 lb bag" does, though it may be only their weight.
  is_in_packages: Bool = false,
  // "Three onions" counts onions, but "make the onions three" may mean three pounds.
  is_amount_first: Bool = false,
  // "The bread" is one that's been mentioned already.
  refers_back: Bool = false,
  // "Skip the fruit" takes for granted that there's some on the list, and "no bags" doesn't.
  presumes_item: Bool = false,
  // What it's said to be "for", if it changes an amount and names no item otherwise.
  purposes: List<Name> = [],
  // The only items that it may want to keep, as "just the apples" does.
  spared: List<Name> = [],
  // The amount that it says it replaces, or takes off.
  old_amount: Amount? = none,
  // What it comes to if it turns out to have nothing to replace.
  addition: Addition? = none,
  // It follows "if they're out" or the like, so it mustn't put anything on the list by itself.
  is_second_choice: Bool = false,
  // It's a lone amount that was taken for a correction, since an earlier message ended in "scratch
  // that". But it may be the reply to a "how many?".
  may_be_reply: Bool = false,
  // It's in a later message that opens with "no", and that hasn't named an item so far.
  follows_no: Bool = false,
}

pub data Request {
  // These are fixed by reading.
  quote: Quote,
  // The quote with any words that it would mislead without, as "limes if they're hard" would
  // without "skip the lemons and". They aren't part of it, since answers are found by their quotes.
  full_words: Text? = none,
  // The ratios and prices in its words or just after them, which are kept as notes.
  figures: List<Quote> = [],
  clues: Clues = Clues {},

  // Reading gives the rest as the words alone have them. `meaning_of` in hearing.stet may revise
  // them by the order so far, by what follows and by the shopper's answer.
  intent: Intent,
  name: Name? = none,
  amount: Amount = :unstated,
  extent: Extent = :whole,
  // It asks for more in words that correct, as "no wait, 3 more" does.
  corrects_addition: Bool = false,
  // It may be a correction that doesn't say how many.
  hint: Hint? = none,
  hold: Hold = :outright,
}

pub fn Request.words(self) -> Text { @full_words else @quote.words }

pub fn Request.is_held(self) -> Bool { @hold is :waiting(_) }
pub fn Request.is_preface(self) -> Bool { @hold is :waiting(:preface) | :released(:preface) }

pub fn Request.release(edit self) {
  if @hold is :waiting(reason) { @hold = :released(reason) }
}

pub fn Request.is_plain(self) -> Bool { @intent is :want | :also }
pub fn Request.is_correction(self) -> Bool { @intent is :change | :redo | :swap(_) }
pub fn Request.is_cancellation(self) -> Bool { @intent is :cancel | :cancel_if_listed }

pub fn Request.asks_for_more(self) -> Bool {
  @intent == :more or (@intent is :swap(_) and @clues.addition?.intent == :more)
}

// "Never mind" and "skip it" name no item, and aren't about the whole order.
pub fn Request.is_retraction(self) -> Bool {
  @intent == :cancel and @name is none and @extent != :several
}

pub fn Request.gives_amount(self) -> Bool {
  @intent == :more or (@amount != :unstated and (@is_correction() or @is_plain()))
}

pub fn Request.changes_amount(self) -> Bool { @gives_amount() and not @is_plain() }

// "Limes instead" takes off whatever the limes replace.
pub fn Request.may_take_off(self) -> Bool {
  @is_cancellation() or (@intent is :swap(_) | :redo and @name is not none)
}

pub fn Request.is_about_several(self) -> Bool {
  @extent == :several or (@extent == :last_amount and @intent == :cancel)
}
