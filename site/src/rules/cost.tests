import ./amount { Amount }
import ./helpers { id_of, shop }
import ./rounding { packages_for }

fn cost(name: Str, count: i128, tag: Tag, weighed: Weighing? = none) -> Cost {
  cost_of(shop.product(id_of(name)) else panic("it's in the store"), count, tag, weighed)
}

const by_the_pound = Tag { price: 2.49, per: :pound }
const six_weighed = Weighing { count: 6, weight: 2.5, unit: :pound }

test "a package's price is charged for each package, whatever they weighed" {
  expect cost("Limes", 6, Tag { price: 0.35 }, six_weighed) == :exact(210)
  expect cost("Limes", 6, Tag { price: 0 }) == :exact(0)
}

test "a line with no price needs one, before it needs a weight" {
  expect cost("Peaches", 6, Tag { per: each(:package, :pound) }) == :needs_price
}

test "a weight counts only at its own count, and half a cent goes up" {
  expect cost("Honeycrisp apples", 6, by_the_pound, six_weighed) == :exact(623)
  expect cost("Honeycrisp apples", 8, by_the_pound, six_weighed) == :about(872)
  expect cost("Peaches", 5, by_the_pound, six_weighed) == :needs_weight
}

test "a weight in pounds isn't taken for kilos when the price's unit changes" {
  expect cost("Peaches", 6, Tag { price: 10, per: :kilo }, six_weighed) == :exact(1134)
}

test "a cost is estimated from the package's weight, or else from a piece's" {
  expect cost("Yellow onions", 2, by_the_pound) == :about(996)
  expect cost("Honeycrisp apples", 6, by_the_pound) == :about(654)
  expect cost("Butter", 3, by_the_pound) == :about(747)
  expect cost("Bacon", 1, Tag { price: 10, per: :kilo }) == :about(340)
}

test "a count or a volume gives no estimate" {
  expect cost(each("Peaches", "Whole milk", "Sparkling water"), 2, by_the_pound) == :needs_weight
}

test "a cost that can't be held says so" {
  expect cost("Limes", 1000, Tag { price: 90_000_000_000_000_000 }) == :too_large
}

test "no product, price or weight makes a cost panic" (
  product: Product,
  amounts: List<Amount>,
  tag: Tag,
  weighed: Weighing?,
) {
  count = packages_for(product, amounts + [Amount.measured(product.size)]) else return
  expect (cost_of(product, count, tag, weighed).cents() else 0) >= 0
}

test "a weight is shown in either unit" {
  expect six_weighed.label() == "2.5 lb" and six_weighed.number_in(:kilogram) == "1.134"
  expect Weighing { ..six_weighed, weight: 10 }.label() == "10 lb"
}
