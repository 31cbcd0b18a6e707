import ./measure { Measure, one }

fn product(name: Str, aisle: Str, id: Int = 0) -> Product {
  Product { id, name, aisle, size: Measure { number: one, unit: :piece } }
}

test "aisles come and go with their products, however they're capitalized" {
  var store = Store()
  store.save(product("Limes", "Produce"))
  milk = store.save(product("Milk", "Dairy"))
  expect store.aisles == ["Produce", "Dairy"]
  store.save(product("Milk", "produce", id: milk))
  expect store.aisles == ["Produce"]
  expect store.products.map(it => it.aisle) == ["Produce", "Produce"]
}

test "an id isn't used again" {
  var store = Store()
  store.remove(store.save(product("Limes", "Produce")))
  store.clear()
  expect store.save(product("Milk", "Dairy")) == 2
}

test "an aisle can be moved to the front or the end" {
  var store = Store()
  for aisle in ["A", "B", "C"] { store.save(product(aisle, aisle)) }
  store.move_aisle("C", "A")
  expect store.aisles == ["C", "A", "B"]
  store.move_aisle("A", none)
  expect store.aisles == ["C", "B", "A"]
}
