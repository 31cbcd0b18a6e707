import ./helpers { among, catalog, shop }
import ./product { Product }
import ./trace { pieces_of }
import ./walk { by_aisle, walk_of }

fn trip_of(messages: [Str]) -> Trip {
  var trip = Trip { store: shop }
  for text in messages { trip.add_message(trip.add_customer("Someone"), text) }
  trip
}

fn walked(trip: Trip) -> List<Text> {
  aisles = by_aisle(walk_of(trip.bags().flat_map(it => it.picks()), trip.store))
  aisles.map(
    aisle => "{aisle.name}: {aisle.stops.map(it => "{it.total()} {it.product.name}").join(", ")}"
  )
}

test "two customers don't share a package, though one would hold enough" {
  expect walked(trip_of(["1 lb onions", "1 lb onions"])) == ["Produce: 2 Yellow onions"]
}

test "a correction can't reach another customer's item" {
  expect walked(trip_of(["2 lb onions", "make that 9 lb. No onions"]))
    == ["Produce: 1 Yellow onions"]
}

test "the walk follows the order of the aisles" {
  var trip = trip_of(["peas, 2 limes, milk", "eggs, carrots"])
  expect walked(trip)
    == ["Produce: 1 Carrots, 2 Limes", "Dairy: 1 Whole milk, 1 Large eggs", "Frozen: 1 Frozen peas"]
  trip.store.move_aisle("Produce", none)
  expect walked(trip).last() == "Produce: 1 Carrots, 2 Limes"
}

test "an aisle has one heading, though its products were added far apart" {
  var trip = trip_of(["2 limes, 1 lb beef, 3 lemons", "peas, 4 limes"])
  peas = trip.store.product_named("Frozen peas") else panic("the sample has peas")
  trip.store.save(Product { ..peas, aisle: "PRODUCE" })
  expect walked(trip) == ["Produce: 3 Lemons, 6 Limes, 1 Frozen peas", "Meat & fish: 1 Ground beef"]
}

// The package sizes are copied by hand from the sample store.
table Food | product: Str      | package_ounces: Int {
  onions   | "Yellow onions"   | 32
  potatoes | "Russet potatoes" | 80
  bacon    | "Bacon"           | 12
}

type Verb = order | actually | make | change | more | skip

// This goes past the 32 ounces in a bag of onions.
type Count = Int where 1 <= it <= 40
data Said { is_second: Bool, verb: Verb, food: Food, count: Count, is_pounds: Bool }

fn Said.text(self) -> Text {
  (amount, food) = ("{@count} {if @is_pounds { "pounds" } else { "oz" }}", @food.name)
  match @verb {
    :order => "Hi! Could you grab {amount} of {food} for the weekend?"
    :actually => "actually {amount} {food}, sorry"
    :make => "Oh wait, make the {food} {amount}"
    :change => "please change the {food} to {amount}. Thanks!"
    :more => "and another {amount} of {food}"
    :skip => "I don't need the {food} after all"
  }
}

test "interleaved conversations come to what a plain tally does" (conversation: List<Said>) {
  var trip = Trip { store: shop }, ounces = Map<(Int, Food), Int>()
  ids = [trip.add_customer("Ana"), trip.add_customer("Ben")]
  for said in conversation {
    id = ids[if said.is_second { 1 } else { 0 }]
    trip.add_message(id, said.text())
    asked = said.count * (if said.is_pounds { 16 } else { 1 })
    edit tally = ounces.get_or_insert((id, said.food), 0)
    tally = match said.verb {
      :more => tally + asked
      :skip => 0
      else => asked
    }
  }

  stops = walk_of(trip.bags().flat_map(it => it.picks()), trip.store)
  for (id, food), asked in ounces {
    picks = stops.filter(it => it.product.name == food.product).flat_map(it => it.picks)
    expect picks.filter(it => it.customer == id).sum(it => it.purchase.count)
      == asked.ceil_div(food.package_ounces)
  }
}

type Edit = say(Said) | reword(at: u8, Said) | delete(is_second: Bool, at: u8)
data Sent { id: Int, said: Said }

test "after edits and deletions, the walk is what the remaining messages come to" (
  edits: List<Edit>,
) {
  var trip = Trip(shop), sent = List<Sent>()
  ids = [trip.add_customer("Ana"), trip.add_customer("Ben")]
  for step in edits {
    match step {
      :say(said) => {
        sent.push(Sent { id: trip.next_id, said })
        trip.add_message(ids[Int(said.is_second)], said.text())
      }
      // A message's id is sometimes given with the wrong customer, which has to change nothing.
      :reword(at, said) => if not sent.is_empty() {
        edit message = sent[Int(at) % sent.size]
        trip.reword_message(ids[Int(said.is_second)], message.id, said.text())
        if message.said.is_second == said.is_second { message.said = said }
      }
      :delete(is_second, at) => if not sent.is_empty() {
        id = sent[Int(at) % sent.size].id
        trip.remove_message(ids[Int(is_second)], id)
        sent.retain(it => it.id != id or it.said.is_second != is_second)
      }
    }
  }

  stops = walk_of(picks_of(trip.bags()), trip.store)
  for food in Food.all {
    shares = [false, true].map(is_second => {
      ounces =
        tally(sent.map(it => it.said).filter(it => it.is_second == is_second and it.food == food))
      ounces.ceil_div(food.package_ounces)
    })

    expect stops.filter(it => it.product.name == food.product).sum(it => it.total()) == shares.sum()
  }
}

fn tally(conversation: [Said]) -> Int {
  var ounces = 0
  for said in conversation {
    asked = said.count * (if said.is_pounds { 16 } else { 1 })
    ounces = match said.verb {
      :more => ounces + asked
      :skip => 0
      else => asked
    }
  }

  ounces
}

// None of these takes an item off by itself. The store has no mangoes.
const remarks: List<Text> = [
  "3 limes", "4 lemons", "2 mangoes", "2 lb peaches", "make that 5", "2 more", "double that",
  "cancel my order", "skip them if they're hard",
]

type Deed = send(u8) | rewrite(at: u8, u8) | erase(at: u8) | choose(u8)

test "whatever is answered, edited or deleted, an item is only off if the shopper took it off" (
  deeds: [Deed; 12],
  opening: [u8; 4],
) {
  var trip = Trip(shop), taken_off = Set<Text>()
  id = trip.add_customer("Ana")
  for choice in opening { trip.add_message(id, among(remarks, choice)) }
  for deed in deeds {
    messages = trip.customers[0].messages.map(it => it.id)
    match deed {
      :send(choice) => trip.add_message(id, among(remarks, choice))
      :rewrite(at, choice) => if pick_from(messages, at) is some(message) {
        trip.reword_message(id, message, among(remarks, choice))
      }
      :erase(at) => if pick_from(messages, at) is some(message) { trip.remove_message(id, message) }
      :choose(at) => {
        questions = questions_for(trip.bags()[0], catalog, [])
        choice = pick_from(questions.flat_map(it => it.choices), at) else continue
        before = trip.bags()[0].order.lines
        for quote in choice.quotes { trip.decide(id, quote, choice.decision) }
        if choice.label.strip_prefix("Take off the ") is some(name) { taken_off.add(name) }
        if choice.label == "Take them all off" {
          for line in questions.filter(it => it.choices.has(choice)).flat_map(it => it.removable) {
            taken_off.add(line.item.name.label)
          }
        }

        if choice.label == "Leave it off" {
          for line in before.filter(it => choice.quotes.has(it.latest().quote)) {
            taken_off.add(line.item.name.label)
          }
        }
      }
    }

    for line in trip.bags()[0].order.lines {
      expect not line.is_canceled or taken_off.has(line.item.name.label)
    }
  }
}

fn pick_from<T: Copy>(options: [T], at: u8) -> T? { options.get(Int(at) % max(options.size, 1)) }

const jumble_words = "2 half a lb dozen cans of x , . and or no not actually make that instead swap for more the skip if unless don't off change drop from to by they have you take onions red milk bread saffron some few é 🥑 1/0 - 1. 2) #1 80/20 8.99 % $ : ( just only ones bags them"

test "no jumble of words makes a stage panic, or is shown with any of it missing" (
  choices: List<u8>,
) {
  words = jumble_words.words().list()
  text = choices.map(it => words[Int(it) % words.size]).join(" ")
  filled = trip_of([text]).bags()[0]
  expect pieces_of(filled.customer.messages[0], filled).map(it => it.text).join("") == text

  // Each question quotes the customer's own words.
  for question in questions_for(filled, catalog, []) { expect text.contains(question.quote.words) }
}
