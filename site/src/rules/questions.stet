// The questions to send back to a customer, and the answers that the shopper can give to each.
import ./amount { Amount }
import ./bag { Bag, Entry, Purchase, product_of }
import ./customer { Customer, Decision, Packages, Placement }
import ./line { Item, Line, Mention, Proposal, Want }
import ./matching { Catalog }
import ./names { Name }
import ./order { Doubt, Repeat }
import ./product { Product }
import ./request { Quote, Request }
import ./rounding { need }

// One answer, and the words that it settles.
pub data Choice { label: Text, quotes: List<Quote>, decision: Decision }

// Besides its choices, a question about a product takes any product as its answer.
pub type Subject =
  | product(Item)
  | amount(Product)
  | assumption(Product)
  | repeat
  | condition
  | proposal
  | meaning

// It takes any count of the `counted` product as its answer. That stands in for just the quoted
// words, and `rest` has the amounts that it's added to. Any of the `removable` lines can be taken
// off together.
pub data Question {
  quote: Quote,
  text: Text,
  subject: Subject,
  choices: List<Choice>,
  counted: Product? = none,
  rest: List<Amount> = [],
  removable: List<Line> = [],
}

pub fn taking_off(lines: [Line]) -> Decision {
  :placement(:cancels_each(lines.map(it => it.first_quote())))
}

// Whether one of the questions is about these words, in this way, and can be answered.
pub spec fn asks(questions: [Question], quote: Quote, subject: Subject) -> Bool {
  any question in questions {
    question.quote == quote and question.subject == subject and question.choices.size > 0
  }
}

// An item that's held back is asked about, and so is one that's bought on a guess at "some".
pub spec fn asks_about(questions: [Question], entry: Entry, customer: Customer) -> Bool {
  match entry.outcome {
    :canceled => true
    :unmatched | :sold_out(_) => asks(questions, entry.line.item.quote, :product(entry.line.item))
    :unmeasured(product, want) => asks(questions, want.quote, :amount(product))
    :buy(bought) => every want in entry.line.wants + entry.twins.flat_map(it => it.wants) {
      want.amount != :unstated
        or customer.answer_to(want.quote).packages?.product == bought.product.id
        or asks(questions, want.quote, :assumption(bought.product))
    }
  }
}

// An amount that took an earlier one's place without a word of correction is asked about.
spec fn asks_about_repeats(questions: [Question], entry: Entry, repeats: [Repeat]) -> Bool {
  entry.outcome == :canceled or every repeat in repeats {
    every want in entry.line.wants + entry.twins.flat_map(it => it.wants) {
      want.quote != repeat.quote or asks(questions, repeat.quote, :repeat)
    }
  }
}

spec fn is_clear(bag: Bag) -> Bool {
  bag.order.doubts.is_empty()
    and (every line in bag.order.lines {
      line.condition is none and (line.is_canceled or line.proposals.is_empty())
    })
    and every entry in bag.entries { is_settled(entry, bag) }
}

spec fn is_settled(entry: Entry, bag: Bag) -> Bool {
  :buy(bought) = entry.outcome else return entry.outcome == :canceled
  every want in entry.line.wants + entry.twins.flat_map(it => it.wants) {
    (want.amount != :unstated
        or bag.customer.answer_to(want.quote).packages?.product == bought.product.id)
      and every repeat in bag.order.repeats { repeat.quote != want.quote }
  }
}

pub fn questions_for(bag: Bag, catalog: Catalog, sold_out: [Int]) -> List<Question> {
  // Nothing is held back or guessed at without a question.
  claim every doubt in bag.order.doubts { asks(result, doubt.request.quote, :meaning) }
  claim every line in bag.order.lines {
    if line.condition is some(said) { asks(result, said.quote, :condition) }
  }

  claim every line in bag.order.lines {
    line.is_canceled
      or every proposal in line.proposals { asks(result, proposal.said.quote, :proposal) }
  }

  claim every entry in bag.entries { asks_about(result, entry, bag.customer) }
  claim every entry in bag.entries { asks_about_repeats(result, entry, bag.order.repeats) }

  // A customer who left nothing open isn't bothered.
  claim if is_clear(bag) { result.is_empty() }

  var questions = bag.order.doubts.map(doubt => what_is_meant(doubt, bag, catalog))
  for at, entry in bag.entries {
    invariant every done in bag.entries[..at] {
      asks_about_repeats(questions, done, bag.order.repeats)
    }

    questions += questions_about(entry, bag, catalog, sold_out)
  }

  for line in bag.order.lines {
    if line.condition is some(said) { questions.push(keep_or_take_off(line, said, bag)) }
    if not line.is_canceled {
      questions += line.proposals.map(it => apply_or_keep(line, it, catalog))
    }
  }

  questions.sorted_by(it => (it.subject is :assumption(_), it.quote.message, it.quote.start))
}

fn questions_about(entry: Entry, bag: Bag, catalog: Catalog, sold_out: [Int]) -> List<Question> {
  claim asks_about(result, entry, bag.customer)
  claim asks_about_repeats(result, entry, bag.order.repeats)
  claim if is_settled(entry, bag) { result.is_empty() }

  var questions: List<Question> = match entry.outcome {
    :canceled => return []
    :unmatched => [which_product(entry, catalog)]
    :sold_out(product) => [which_substitute(entry, product, catalog, sold_out)]
    :unmeasured(product, want) => [how_much(entry, product, want)]
    :buy(purchase) => assumptions(entry, purchase, bag)
  }

  for repeat in bag.order.repeats {
    if entry.wants().first_where(it => it.quote == repeat.quote) is some(want) {
      questions.push(in_all_or_on_top(entry, want, repeat))
    }
  }

  questions
}

fn which_product(entry: Entry, catalog: Catalog) -> Question {
  item = entry.line.item
  products = item.found.suggestions().filter_map(id => catalog.product(id))
  text = match item.found {
    :one_of([_]) => "By “{item.name.label}”, do you mean {names_of(products)}?"
    :one_of(_) => "Which {item.name.label} would you like: {names_of(products)}?"
    else => "I couldn't find “{item.name.label}”. {offer(products)}"
  }

  Question {
    quote: item.quote,
    text,
    subject: :product(entry.line.item),
    choices: product_choices(entry, products) + [just_a_note(item.quote)],
  }
}

fn which_substitute(entry: Entry, product: Product, catalog: Catalog, sold_out: [Int]) -> Question {
  similar = catalog.similar_to(Name(product.name)).filter_map(id => catalog.product(id))
  products = similar.filter(it => it.aisle == product.aisle and not sold_out.has(it.id))
  text = "They're out of {names_of([product])}. {offer(products)}"
  Question {
    quote: entry.line.item.quote,
    text,
    subject: :product(entry.line.item),
    choices: product_choices(entry, products),
  }
}

fn offer(products: [Product]) -> Text {
  if products.is_empty() { "Would something else do?" } else { "Would {names_of(products)} do?" }
}

fn product_choices(entry: Entry, products: [Product]) -> List<Choice> {
  products.map(it => Choice {
    label: it.name,
    quotes: [entry.line.item.quote],
    decision: :product(it.id),
  }) + [leave_off(entry)]
}

pub fn leave_off(entry: Entry) -> Choice {
  Choice {
    label: "Leave it off",
    quotes: entry.lines().map(it => it.latest().quote),
    decision: :leave_off(entry.lines().map(it => it.item.name.label)),
  }
}

fn how_many_of(product: Product) -> Text {
  name = names_of([product])
  match product.container {
    none if product.is_sold_singly() => "How many {name}"
    none => "How much {name}"
    some(container) if product.is_sold_singly() => "How many {container.plural} of {name}"
    some(container) => "How many {product.size.label()} {container.plural} of {name}"
  }
}

fn how_much(entry: Entry, product: Product, want: Want) -> Question {
  claim result.quote == want.quote and result.subject == :amount(product)
  claim result.choices.size > 0

  (name, how_many) = (names_of([product]), how_many_of(product))
  text = if need(product, want.amount) is not none {
    "You asked for {want.amount.label()}, but that was of something else. {how_many} should I get?"
  } else if want.amount is :times(_, :unclear) {
    "You asked for {name} {want.amount.label()}, which could be pieces or packages. {how_many} should I get?"
  } else if want.amount.is_definite() {
    "You asked for {want.amount.label()}, but the store doesn't sell {name} that way. {how_many} should I get?"
  } else {
    "{how_many} would you like?"
  }

  Question {
    quote: want.quote,
    text,
    subject: :amount(product),
    counted: product,
    choices: [leave_off(entry)],
    rest: amounts_besides(entry, want),
  }
}

fn amounts_besides(entry: Entry, want: Want) -> List<Amount> {
  entry.wants().filter(it => it.quote != want.quote).map(it => it.amount)
}

fn assumptions(entry: Entry, purchase: Purchase, bag: Bag) -> List<Question> {
  product = purchase.product
  one_package = product.packages_label(1).replace_first("1 × ", "one ")
  text = "For the {names_of([product])}, is {one_package} enough?"
  assumed = entry.wants().filter(
    it => it.amount == :unstated
      and bag.customer.answer_to(it.quote).packages?.product != product.id
  )
  assumed.map(want => Question {
    quote: want.quote,
    text,
    subject: :assumption(product),
    counted: product,
    rest: amounts_besides(entry, want),
    choices: [
      Choice {
        label: "One is enough",
        quotes: [want.quote],
        decision: :packages(Packages { product: product.id, count: 1 }),
      },
    ],
  })
}

fn in_all_or_on_top(entry: Entry, want: Want, repeat: Repeat) -> Question {
  (name, later) = (entry.line.item.name.label, want.amount.label())
  Question {
    quote: want.quote,
    text: "You mentioned {name} twice. Is that {later} in all, or on top of the {repeat.earlier}?",
    subject: :repeat,
    choices: [
      Choice { label: "{later} in all", quotes: [want.quote], decision: :placement(:in_all) },
      Choice { label: "On top", quotes: [want.quote], decision: :placement(:on_top) },
    ],
  }
}

// The item is taken off as of its latest words, or else those would bring it back.
fn keep_or_take_off(line: Line, said: Mention, bag: Bag) -> Question {
  (name, quote) = (line.item.name.label, said.quote)

  // The words may have been said of a line whose amount has moved to this one since.
  said_of = bag.order.lines.first_where(it => it.has_moved and it.history.has(said)) else line
  Question {
    quote,
    text: "You said “{said.words()}”. Should I still get the {name}?",
    subject: :condition,
    choices: [
      Choice {
        label: "Take off the {name}",
        quotes: [line.latest().quote],
        decision: :leave_off([name]),
      },
      Choice {
        label: "Keep the {name}",
        quotes: [quote],
        decision: :placement(:keeps(said_of.first_quote())),
      },
    ],
  }
}

fn apply_or_keep(line: Line, proposal: Proposal, catalog: Catalog) -> Question {
  Proposal { said, line: first, effect } = proposal
  ways: List<(Text, Placement)> = match effect {
    :sets => [("Apply it", :sets(first))]
    :adds => [("Apply it", :adds(first))]
    :either => [("Apply it instead", :sets(first)), ("Apply it on top", :adds(first))]
    :needs_count(_) => []
  }

  needs_count = effect is :needs_count(_)
  counted = if needs_count { product_of(line, catalog) } else { none }
  question = match counted {
    some(product) => "{how_many_of(product)} should I get?"
    none if needs_count => "How much of the {line.item.name.label} should I get?"
    none => "Should I make that change to the {line.item.name.label}?"
  }

  Question {
    quote: said.quote,
    text: "You said “{said.words()}”. {question}",
    subject: :proposal,
    counted,
    rest: line.wants.filter(it => said.quote.is_before(it.quote)).map(it => it.amount),
    choices: (ways + [("Keep things as they are", :keeps(first))]).map(
      ((label, placement)) => Choice {
        label,
        quotes: [said.quote],
        decision: :placement(placement),
      }
    ),
  }
}

// "The citrus" isn't a product, and may be any number of them.
fn skips_group(request: Request, catalog: Catalog) -> Bool {
  request.intent == :cancel and request.name is some(name) and catalog.find(name) is :unknown(_)
}

fn what_is_meant(doubt: Doubt, bag: Bag, catalog: Catalog) -> Question {
  quote = doubt.request.quote
  lines = doubt.lines.sorted().map(at => bag.order.lines[at])
  if lines.size > 1 and (doubt.request.is_about_several() or skips_group(doubt.request, catalog)) {
    return which_to_take_off(doubt, lines, bag)
  }

  var choices = lines.map(line => line_choice(doubt.request, line))
  if doubt.request.extent is :last_amount | :last_words and lines is [line] {
    choices += take_back(line, quote)
  }

  if doubt.request.name is some(name) and doubt.request.intent != :cancel {
    choices.push(Choice {
      label: "Add {name.label}",
      quotes: [quote],
      decision: :placement(:new_item),
    })
  }

  choices.push(just_a_note(quote))

  words = doubt.request.words()
  text = if doubt.request.extent != :whole and lines is [line] {
    "You said “{words}”. What should I still get of the {line.item.name.label}?"
  } else if 1 <= lines.size <= 3 {
    "When you said “{words}”, was that about {either(lines.map(it => "the {it.item.name.label}"))}?"
  } else {
    "You said “{words}”. What should I add or change?"
  }

  Question { quote, text, subject: :meaning, choices }
}

fn just_a_note(quote: Quote) -> Choice {
  Choice { label: "It's just a note", quotes: [quote], decision: :placement(:just_a_note) }
}

fn which_to_take_off(doubt: Doubt, lines: [Line], bag: Bag) -> Question {
  quote = doubt.request.quote
  var choices: List<Choice> = [
    Choice { label: "Take them all off", quotes: [quote], decision: taking_off(lines) },
  ]

  // "Those" may be only what was just added.
  latest = bag.order.lines[doubt.lines[0]]
  if doubt.request.extent == :last_amount { choices += take_back(latest, quote) }

  question = if lines.size <= 3 {
    "Should I still get {either(lines.map(it => "the {it.item.name.label}"))}?"
  } else if doubt.request.name is not none {
    "Which items should I take off?"
  } else {
    "Should I still get anything that you'd ordered before that?"
  }

  Question {
    quote,
    text: "You said “{doubt.request.words()}”. {question}",
    subject: :meaning,
    choices: choices + [just_a_note(quote)],
    removable: lines,
  }
}

// Offers to set aside both a correction and the "scratch that" which followed it.
fn take_back(line: Line, retraction: Quote) -> List<Choice> {
  said = line.history[1..].last_where(it => it.quote.is_before(retraction)) else return []
  [
    Choice {
      label: "Undo “{said.words()}”",
      quotes: [said.quote, retraction],
      decision: :placement(:just_a_note),
    },
  ]
}

// A remark with no amount, such as "we have eggs", can only matter by taking something off.
fn line_choice(request: Request, line: Line) -> Choice {
  name = line.item.name.label
  quotes: List<Quote> = [request.quote]
  if request.is_cancellation() or (request.intent == :mention and request.amount == :unstated) {
    return Choice {
      label: "Take off the {name}",
      quotes,
      decision: :placement(:cancels(line.first_quote())),
    }
  }

  is_partial_swap = request.intent is :swap(_) and request.extent != :whole
  label = if is_partial_swap { "Swap all the {name}" } else { "The {name}" }
  Choice { label, quotes, decision: :placement(:about(line.first_quote())) }
}

fn names_of(products: [Product]) -> Text { either(products.map(it => it.name.lower_ascii())) }

fn either(options: [Text]) -> Text {
  if options.size < 2 { return options.join("") }
  "{options[..options.size - 1].join(", ")} or {options[options.size - 1]}"
}

// The questions as one message, ready to paste into a chat.
pub fn reply_to(name: Str, questions: [Question]) -> Text {
  claim every question in questions { result.contains(question.text) }

  if questions is [only] { return "Hi {name}! One quick question. {only.text}" }

  var reply = "Hi {name}! A few quick questions:"
  for at, question in questions { reply += "\n{at + 1}. {question.text}" }
  reply
}
