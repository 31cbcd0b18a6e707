// All that's kept about one customer. Their order is worked out afresh from this, and from nothing
// of any other customer's.
import json { Json }
import ./measure { largest }
import ./request { Quote }

pub data Message is Json { key id: Int, text: Text }

pub type PackageCount = Int where 1 <= it <= largest, "Enter a whole number from 1 to 9999."

// A count is of one product's packages, and doesn't carry over to a substitute.
pub data Packages is Json { product: Int, count: PackageCount }

// What some puzzling words turned out to be.
pub type Placement =
  | about(line: Quote)
  | cancels(line: Quote)
  | new_item
  | just_a_note
  | in_all
  | on_top
  | keeps(line: Quote)
  | cancels_each(lines: List<Quote>)
  // These two apply an amount that has a condition.
  | sets(line: Quote)
  | adds(line: Quote)

pub Placement is Json

// The words that began the line which the answer is about, if it's about one.
pub fn Placement.line(self) -> Quote? {
  if self is :about(line) | :cancels(line) | :keeps(line) | :sets(line) | :adds(line) {
    line
  } else {
    none
  }
}

// What the shopper has settled about some words.
pub data Answer is Json {
  quote: Quote,
  product: Int? = none,
  packages: Packages? = none,
  placement: Placement? = none,
  is_left_off: Bool = false,
  // What the items that she left off were called. Earlier releases didn't record this.
  left_off_names: List<Text> = [],
}

// "Make that five" comes to be about another item if the message before it is deleted.
pub fn Answer.leaves_off(self, name: Text) -> Bool {
  @is_left_off and (@left_off_names.is_empty() or @left_off_names.has(name))
}

pub data Customer is Json {
  key id: Int,
  name: Text,
  messages: List<Message> = [],
  answers: List<Answer> = [],
}

pub fn Customer.answer_to(self, quote: Quote) -> Answer {
  // An answer is never made up, or borrowed from other words.
  claim result.quote == quote
  claim if @answers.any(it => it.quote == quote) {
    @answers.has(result)
  } else {
    result == Answer { quote }
  }

  @answers.first_where(it => it.quote == quote) else Answer { quote }
}

// One thing that the shopper can settle.
pub type Decision =
  | product(Int)
  | packages(Packages)
  | placement(Placement)
  | leave_off(names: List<Text>)

// The decision is now the answer to those words, and nothing else about the customer has changed.
pub spec fn has_decided(
  before: Customer,
  after: Customer,
  quote: Quote,
  decision: Decision,
) -> Bool {
  was = before.answer_to(quote)
  now = match decision {
    :product(id) => Answer { ..was, product: id }
    :packages(packages) => Answer { ..was, packages }
    :placement(placement) => Answer { ..was, placement }
    :leave_off(names) => Answer { ..was, is_left_off: true, left_off_names: names }
  }

  after == Customer { ..before, answers: after.answers }
    and after.answers == before.answers.filter(it => it.quote != quote) + [now]
}

pub fn Customer.decide(edit self, quote: Quote, decision: Decision) {
  claim has_decided(old self, self, quote, decision)

  var answer = @answer_to(quote)
  match decision {
    :product(id) => answer.product = id
    :packages(packages) => answer.packages = packages
    :placement(placement) => answer.placement = placement
    :leave_off(names) => {
      answer.is_left_off = true
      answer.left_off_names = names
    }
  }

  @forget_answers([quote])
  @answers.push(answer)
}

pub fn Customer.forget_answers(edit self, quotes: [Quote]) {
  @answers.retain(it => not quotes.has(it.quote))
}

// The message has the new words, in its old place. The answers about it go with its old words,
// since they may not suit the new ones.
pub spec fn is_reworded(before: Customer, after: Customer, id: Int, text: Str) -> Bool {
  at = before.messages.find_where(it => it.id == id and it.text != text) else return after == before
  after == Customer { ..before, messages: after.messages, answers: after.answers }
    and after.messages == before.messages[..at] + [Message { id, text }] + before.messages[at + 1..]
    and after.answers == before.answers.filter(it => it.quote.message != id)
}

pub fn Customer.reword(edit self, id: Int, text: Str) {
  claim is_reworded(old self, self, id, text)

  at = @messages.find_where(it => it.id == id and it.text != text) else return
  @messages[at].text = text
  @answers.retain(it => it.quote.message != id)
}

pub spec fn is_removed(before: Customer, after: Customer, id: Int) -> Bool {
  after == Customer { ..before, messages: after.messages, answers: after.answers }
    and after.messages == before.messages.filter(it => it.id != id)
    and after.answers == before.answers.filter(it => it.quote.message != id)
}

pub fn Customer.remove_message(edit self, id: Int) {
  claim is_removed(old self, self, id)

  @messages.retain(it => it.id != id)
  @answers.retain(it => it.quote.message != id)
}
