// What the shopper decides about one item mustn't change how the customer's other words are taken.
import ../rules/bag { bag_of }
import ../rules/customer { Customer }
import ../rules/helpers {
  Few, catalog, id_of, one_of, open_for, outcome, outcome_for, pressing, saying, sending,
  substituting,
}
import ../rules/questions { leave_off }

test "a correction by another name still counts once a substitute is chosen" {
  customer = substituting(saying("6 avocados | make the avos 2"), "Avocados", "Limes")
  expect outcome_for(customer) == "2 Limes"
}

data Remark { wording: u8, name: u8, count: Few }

fn Remark.text(self) -> Text {
  one_of(
    "make the I N|actually N I|N more I|N I|skip the I|don't skip the I|make that N|2 lb rice",
    @wording,
  )
    .replace("N", "{@count}")
    .replace("I", one_of("avocados|avos|🥑", @name))
}

test "a substitute changes the product, and nothing else that was or will be said" (
  earlier: [Remark; 2],
  later: [Remark; 2],
) {
  var plain = saying("6 avocados | {earlier.map(it => it.text()).join(" | ")}")
  var chosen = substituting(plain, "Avocados", "Limes")
  if chosen == plain { return }

  for remark in later {
    plain = sending(plain, remark.text())
    chosen = sending(chosen, remark.text())
  }

  expect outcome_for(chosen) == outcome_for(plain).replace("Avocados", "Limes")
}

test "a looser name still finds an item that has a substitute" {
  texts = each("1 sourdough bread | make the bread 2", "2 breads | sourdough is fine")
  expect outcome(texts) == "2 Sourdough bread"
  expect outcome_for(substituting(saying(texts), "Sourdough bread", "Garlic")) == "2 Garlic"
}

fn leaving_off(take customer: Customer, product: Str) -> Customer {
  for entry in bag_of(customer, catalog, []).entries {
    if entry.product()?.name == product { customer = pressing(customer, leave_off(entry)) }
  }

  customer
}

test "leaving one item off doesn't turn words about it onto another" {
  doubtful = saying("2 lb yellow onions, 1 red onion | skip the onions")
  expect outcome_for(leaving_off(doubtful, "Red onions")) == "1 Yellow onions, ?"

  customer = leaving_off(saying("2 lb onions, 1 lb beef, 1 gal milk"), "Ground beef")
  expect outcome_for(sending(customer, "make that 5 lb"))
    == "1 Yellow onions, 5 Ground beef, 2 Whole milk"
}

const loose_words =
  "skip the onions|make the onions 3|make that 5 lb|another 2 lb|make it 4|scratch that|3 limes"
    + "|1 gal milk|1 lb beef|2 red onions|2 lb yellow onions|make that peaches|don't skip the onions"

fn bought_besides(customer: Customer, label: Str) -> List<Text> {
  picks = bag_of(customer, catalog, []).picks().filter(it => it.history[0].label != label)
  picks.map(it => "{it.purchase.count} {it.purchase.product.name}")
}

test "whatever was or will be said, leaving an item off changes no other" (
  earlier: [u8; 2],
  later: [u8; 2],
  is_beef: Bool,
) {
  (label, product) = if is_beef { ("beef", "Ground beef") } else { ("red onions", "Red onions") }
  said = earlier.map(it => one_of(loose_words, it)).join(" | ")
  var plain = saying("2 lb yellow onions, 2 red onions, 1 lb beef, 1 gal milk | {said}")
  var chosen = leaving_off(plain, product)
  for choice in later {
    plain = sending(plain, one_of(loose_words, choice))
    chosen = sending(chosen, one_of(loose_words, choice))
  }

  expect bought_besides(chosen, label) == bought_besides(plain, label)
}

test "leaving off a product takes off each item that came to it" {
  var customer = saying("2 lb peaches, 3 lemons | make that 4")
  lemons = bag_of(customer, catalog, []).order.lines[1].first_quote()
  customer.decide(lemons, :product(id_of("Peaches")))
  choice = open_for(customer)[0].choices[0]
  expect choice.quotes.size == 2 and outcome_for(pressing(customer, choice)) == ""
}
