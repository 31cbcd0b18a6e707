test "packages are described by how the product is sold" {
  bagged = Product {
    id: 1,
    name: "Onions",
    aisle: "Produce",
    size: Measure { number: 2 * one, unit: :pound },
    container: :bag,
  }

  weighed = Product { ..bagged, container: none }
  single = Product { ..weighed, size: Measure { number: one, unit: :piece } }
  bunched = Product { ..single, container: :bunch }
  products = [bagged, weighed, single, bunched]

  expect products.map(it => it.package_label())
    == ["2 lb bag", "loose, by the 2 lb", "loose", "by the bunch"]
  expect products.map(it => it.packages_label(3))
    == ["3 × 2 lb bag", "3 × 2 lb loose", "3 loose", "3 bunches"]
  expect bunched.packages_label(1) == "1 bunch"
}
