// "Eggs x2" may be two eggs or two cartons.
import ../rules/customer { Packages }
import ../rules/helpers {
  Few, answering, asked, id_of, one_of, open_for, outcome, outcome_for, saying, shop,
}

test "'x2' of something that's packed but counted by the piece asks how many packages" {
  var customer = saying("eggs x2, milk x2, limes x3")
  expect outcome_for(customer) == "2 Whole milk, 3 Limes, ?"
  expect outcome("2x bagels") == "?"
  expect outcome("2 eggs") == "1 Large eggs"

  eggs = Packages { product: id_of("Large eggs"), count: 2 }
  customer.decide(open_for(customer)[0].quote, :packages(eggs))
  expect outcome_for(customer) == "2 Large eggs, 2 Whole milk, 3 Limes"
}

test "a multiple is bought unasked only if pieces and packages can't be confused" (
  count: Few,
  choice: u8,
) {
  said = one_of("_ xN|_ x N|_ ×N|_ Nx|Nx _|N x _|xN _|_ (xN)|get _ xN please", choice)
    .replace("N", "{count}")
  for product in shop.products {
    plain = outcome("{count} {product.name}")
    is_unclear = count > 1 and product.counting == :pieces and product.size.label() != "1 ct"
    var customer = saying(said.replace("_", product.name))
    expect outcome_for(customer) == (if is_unclear { "?" } else { plain })
    if not is_unclear { continue }

    customer.decide(open_for(customer)[0].quote, :packages(Packages { product: product.id, count }))
    expect outcome_for(customer) == "{count} {product.name}"
  }
}

test "the question says what's unclear" {
  expect asked("eggs x2")
    == "You asked for large eggs ×2, which could be pieces or packages. How many 12 ct cartons of large eggs should I get?"
}

test "a multiple stays unclear through corrections, until there's a plain amount" {
  expect outcome("a dozen eggs | actually eggs x2") == "?"
  expect outcome("3 limes | eggs x2 instead of limes") == "?"
  expect outcome("eggs x2 | make that 3") == "?"
  expect outcome_for(answering("eggs x2 | 2", "The eggs")) == "?"
  expect outcome_for(answering("bagles x2", "Plain bagels")) == "?"
  expect outcome("eggs x2 | make that 2 dozen") == "2 Large eggs"
  expect outcome("eggs x2 | actually 18 eggs") == "2 Large eggs"
  expect outcome("eggs x2 | skip the eggs x2") == ""
}

test "any other multiple is corrected as a plain number is" {
  expect outcome("1 gal milk | actually milk x2") == "4 Whole milk"
  expect outcome("limes x3, milk x2 | make that x4") == "3 Limes, 4 Whole milk"
}

test "'apples x3' is three apples, though they were ordered by weight" {
  expect outcome("2 lb apples | actually apples x3") == "3 Honeycrisp apples"
  expect outcome("7 lb salmon | skip the salmon | salmon x3") == "3 Salmon fillets"
}

test "a multiple of a named item is what it would be in a new order" (
  count: Few,
  choices: [u8; 3],
) {
  earlier = one_of("2 lb|3 kg|500 g|2 gallons|2 dozen|3 packs|two 8 oz bags", choices[0])
  between = one_of("actually|skip the _, and get|no wait,|make that", choices[1])
  said = one_of("_ xN|Nx _|_ x N", choices[2]).replace("N", "{count}")
  for product in shop.products {
    texts = "{earlier} of _ | {between} {said}".replace("_", product.name)
    expect outcome(texts) == outcome(said.replace("_", product.name))
  }
}
