import ../sample { sample_store }

fn found(label: Str) -> Text {
  catalog = Catalog(sample_store().products)
  (kind, ids) = match catalog.find(Name(label)) {
    :certain(id) => ("is", List.filled(1, id))
    :one_of(several) => ("may be", several)
    :unknown(similar) => ("is like", similar)
  }

  "{kind} {ids.filter_map(id => catalog.product(id)?.name).join(", ")}".trim()
}

test "a name or a nickname is certain, in the singular or the plural" {
  expect found("onion") == "is Yellow onions"
  expect found("RED ONIONS") == "is Red onions"
  expect found("peach") == "is Peaches"
  expect found("strawberry") == "is Strawberries"
  expect found("tomato") == "is Roma tomatoes"
  expect found("butter") == "is Butter"
  expect found("nice ripe avocados") == "is Avocados"
}

test "part of a name is never certain" {
  expect found("bread") == "may be Sourdough bread, Whole wheat bread"
  expect found("oranges") == "may be Orange juice"
}

test "a word that the product lacks makes it only a suggestion" {
  expect found("almond flour") == "is like Flour tortillas, All-purpose flour"
  expect found("fresh peas") == "is like Frozen peas"
  expect found("brocoli") == "is like Broccoli"
  expect found("onoins") == "is like Yellow onions, Red onions"
  expect found("saffron") == "is like"
}

test "a remembered can is told from the fresh product" {
  name = Name { ..Name("salmon"), is_canned: true }
  var store = sample_store()
  fillets = store.product_named("Salmon fillets") else panic("the sample has salmon")
  tinned = store.save(Product { ..fillets, id: 0, name: "Sockeye", nicknames: [name.full_label()] })
  catalog = Catalog(store.products)
  expect catalog.find(name) == :certain(tinned)
  expect catalog.find(Name("salmon")) == :certain(fillets.id)
}

test "every sample product is found by each of its names" {
  for product in sample_store().products {
    for label in [product.name] + product.nicknames { expect found(label) == "is {product.name}" }
  }
}
