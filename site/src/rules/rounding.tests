import ./measure { Unit, largest }

fn of(count: Int, unit: Unit) -> Measure { Measure { number: count * one, unit } }

fn sold_as(size: Measure, container: Container?, piece: Measure? = none) -> Product {
  Product { id: 1, name: "Something", aisle: "Produce", size, container, piece }
}

test "an amount is rounded up to whole packages, and an exact fit isn't" {
  onions = sold_as(of(2, :pound), :bag)
  expect packages_for(onions, [:measured(of(3, :pound))]) == 2
  expect packages_for(onions, [:measured(of(32, :ounce))]) == 1
  expect packages_for(onions, [:measured(of(907, :gram))]) == 1
  expect packages_for(onions, [:measured(of(908, :gram))]) == 2
}

test "one customer's amounts are added before they're rounded" {
  onions = sold_as(of(2, :pound), :bag)
  expect packages_for(onions, [:measured(of(1, :pound)), :measured(of(1, :pound))]) == 1
  expect packages_for(onions, [:measured(of(1, :pound)), :packed(one, :bag)]) == 2
  expect packages_for(onions, [:measured(of(1, :pound)), :vague]) is none
}

test "a weight and a count are converted only by a known size" {
  expect packages_for(sold_as(of(1, :piece), none), [:measured(of(2, :pound))]) is none
  expect packages_for(sold_as(of(1, :piece), none, of(5, :ounce)), [:measured(of(2, :pound))]) == 7
  expect packages_for(sold_as(of(1, :piece), none, of(1, :cup)), [:measured(of(2, :pound))]) is none
  expect packages_for(sold_as(of(2, :pound), :bag), [:bare(5 * one)]) is none
  expect packages_for(sold_as(of(2, :pound), :bag, of(8, :ounce)), [:bare(5 * one)]) == 2
}

test "a bare number counts whatever the product is counted by" {
  eggs = sold_as(of(1, :dozen), :carton)
  expect packages_for(eggs, [:bare(18 * one)]) == 2
  expect packages_for(Product { ..eggs, counting: :packages }, [:bare(18 * one)]) == 18
}

test "a container may be the package, a piece of it, or neither" {
  seltzer = sold_as(of(12, :piece), :case)
  expect packages_for(seltzer, [:packed(2 * one, :case)]) == 2
  expect packages_for(seltzer, [:packed(6 * one, :can)]) == 1
  expect packages_for(sold_as(of(1, :gallon), :jug), [:packed(2 * one, :carton)]) == 2
  expect packages_for(sold_as(of(1, :gallon), :jug), [:packed(one, :case)]) is none
  expect packages_for(sold_as(of(1, :pound), :box), [:packed(2 * one, :stick)]) is none
  expect packages_for(sold_as(of(1, :piece), :head), [:packed(4 * one, :clove)]) is none
  expect packages_for(sold_as(of(1, :piece), none), [:packed(one, :bunch)]) is none
}

test "the most extreme sizes don't overflow" {
  vast = sold_as(of(largest, :dozen), :case, of(largest, :gallon))
  expect packages_for(vast, List.filled(100, Amount.packed(largest * one, :case))) == 100 * largest
}

test "no product or amount makes rounding panic" (product: Product, amounts: List<Amount>) {
  _ = packages_for(product, amounts)
}
