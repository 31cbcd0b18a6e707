// A count of pieces, once a swap or a substitute has changed what it's a count of.
import ./customer { Customer }
import ./helpers {
  Few, asked, entering, id_of, one_of, open_for, outcome, outcome_for, saying, sending, shop,
  substituting,
}

test "18 eggs aren't swapped for 18 packs of bacon" {
  texts = "18 eggs | bacon instead of eggs"
  expect outcome(texts) == "?"
  expect asked(texts).ends_with("How many 12 oz packs of bacon should I get?")
  expect outcome_for(entering(saying(texts), 2)) == "2 Bacon"
}

test "6 bagels don't become 6 loaves of their substitute" {
  customer = substituting(saying("6 bagels"), "Plain bagels", "Sourdough bread")
  expect outcome_for(customer) == "?"
  expect outcome_for(entering(customer, 1)) == "1 Sourdough bread"
}

test "a count that still means the same, or is given anew, needs no question" {
  expect outcome("6 limes | lemons instead of limes") == "6 Lemons"
  expect outcome("3 packs of beef | bacon instead of beef") == "3 Bacon"
  expect outcome("18 eggs | 2 packs of bacon instead of eggs") == "2 Bacon"
}

// Orders one item, which is then swapped for the other or has it chosen as a substitute.
fn exchanging(amount: Str, former: Str, latter: Str, way: u8) -> Customer {
  order = "{amount} {former}"
  said = one_of("substitute|NEW instead of OLD|swap the OLD for NEW|replace my OLD with NEW", way)
  if said == "substitute" { return substituting(saying(order), former, latter) }
  saying("{order} | {said.replace("NEW", latter).replace("OLD", former)}")
}

test "a count carries over to any product, unless several pieces would become packages" (
  count: Few,
  first: u8,
  way: u8,
) {
  former = shop.products[Int(first) % shop.products.size]
  for latter in shop.products {
    customer = exchanging("{count}", former.name, latter.name, way)
    if count > 1 and former.counting == :pieces and latter.counting == :packages {
      expect outcome_for(customer) == "?"
      expect outcome_for(entering(customer, 3)) == "3 {latter.name}"
    } else {
      expect outcome_for(customer) == outcome("{count} {latter.name}")
    }
  }
}

test "however pieces were counted, they don't become that many packages" {
  (amount, former) = each(
    ("half a dozen", "Plain bagels"),
    ("6 ct", "Large eggs"),
    ("a 6 pack of", "Plain bagels"),
    ("6x", "Limes"),
    ("6 sticks of", "Butter"),
    ("6 cans of", "Sparkling water"),
    ("6 rolls of", "Paper towels"),
  )
  way = each(0..2)
  for latter in shop.products.filter(it => it.counting == :packages) {
    expect outcome_for(exchanging(amount, former, latter.name, u8(way))) != "6 {latter.name}"
  }
}

test "pieces stay pieces through whatever else is said" {
  (texts, expected) = each(
    ("18 eggs | bacon instead of eggs | eggs instead of bacon", "2 Large eggs"),
    ("18 eggs | limes instead of eggs | bacon instead of limes", "?"),
    ("3 bacon | limes instead of bacon | coffee instead of limes", "?"),
    ("18 eggs, make that bacon", "?"),
    ("1 bacon, 18 eggs | bacon instead of eggs", "?"),
    ("18 eggs | bacon instead of eggs | 2 more bacon", "?"),
    ("18 eggs | bacon instead of eggs | no bacon | keep the bacon", "?"),
    ("18 eggs | bacon instead of eggs | make that 2", "2 Bacon"),
    ("a dozen eggs | sourdough instead of eggs | make that 2", "?"),
    ("milk, 18 eggs | bacon instead of eggs | 2", "1 Whole milk, ?, ?, ?"),
  )
  expect outcome(texts) == expected
}

test "after a substitute, a count is of the item that its words name" {
  (said, expected) = each(
    ("make that 8", "?"),
    ("make the bagels 8", "?"),
    ("make it 2 sourdough", "2 Sourdough bread"),
  )
  customer = substituting(saying("6 bagels"), "Plain bagels", "Sourdough bread")
  expect outcome_for(sending(customer, said)) == expected
}

test "an unknown item may be pieces, unless it's of a kind that comes in packages" {
  (order, product, expected) = each(
    ("6 muffins", "Sourdough bread", "?"),
    ("6 bread rolls", "Sourdough bread", "?"),
    ("6 mangoes", "Peaches", "6 Peaches"),
    ("2 brocoli", "Broccoli", "2 Broccoli"),
    ("2 almond milk", "Oat milk", "2 Oat milk"),
    ("2 chicken", "Chicken broth", "2 Chicken broth"),
    ("2 cans of chickpeas", "Black beans", "2 Black beans"),
  )
  var customer = saying(order)
  customer.decide(open_for(customer)[0].quote, :product(id_of(product)))
  expect outcome_for(customer) == expected
}
