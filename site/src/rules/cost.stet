// What one customer's share of one product costs.
import json { Json }
import ./measure { Unit, one }
import ./money { Dollars, Tag, dollars }
import ./product { Product }
import ./rounding { bulk }

pub type Thousandths = Decimal(3)
pub type Weight = Thousandths where it > 0

// What some packages weighed. It keeps its own unit, in case the price's is changed.
pub data Weighing is Json { count: i128, weight: Weight, unit: Unit }
  where unit.dimension == :weight

// The sums are in cents.
pub type Cost =
  | exact(Int)
  | about(Int)
  | needs_price
  | needs_weight
  | too_large  // It doesn't fit in an Int, which takes a wild price or weight.

pub fn Cost.cents(self) -> Int? {
  if self is :exact(cents) | :about(cents) { cents } else { none }
}

pub fn Cost.label(self) -> Text {
  match self {
    :exact(cents) => dollars(cents)
    :about(cents) => "about {dollars(cents)}"
    :needs_price => "needs a price"
    :needs_weight => "needs a weight"
    :too_large => "too large"
  }
}

pub fn Weighing.label(self) -> Text { "{@number_in(@unit)} {@unit.singular}" }

// This is rounded to three decimals, and is only for showing.
pub fn Weighing.number_in(self, unit: Unit) -> Text {
  thousandths = i128(@weight.units).mul_div(@unit.steps, unit.steps, :half_up)
    else panic("an Int times a unit fits")
  "{thousandths / 1000}.{Int(thousandths % 1000).zero_pad(3)}".without_trailing_zeros()
}

// Whether these cents are the nearest to a fraction, with a half going up.
pub spec fn is_nearest(cents: Int, numerator: Int, denominator: Int) -> Bool {
  (2 * cents - 1) * denominator <= 2 * numerator < (2 * cents + 1) * denominator
}

// What a package is said to weigh, in its dimension's steps times `one` squared.
spec fn listed_weight(product: Product) -> Int? {
  size = product.size.number * product.size.unit.steps
  match product.size.unit.dimension {
    :weight => size * one
    :count if product.piece is some(piece) and piece.unit.dimension == :weight =>
      size * piece.number * piece.unit.steps
    else => none
  }
}

// Whether the cost is exactly, or else about, this fraction of a cent.
spec fn comes_to(cost: Cost, is_exact: Bool, numerator: Int, denominator: Int) -> Bool {
  match cost {
    :exact(cents) => is_exact and is_nearest(cents, numerator, denominator)
    :about(cents) => not is_exact and is_nearest(cents, numerator, denominator)
    :too_large => numerator >= 1_000_000_000_000_000_000 * denominator
    else => false
  }
}

// Whether this is the cost of some packages, by their price and weight.
pub spec fn is_cost_of(
  cost: Cost,
  product: Product,
  count: Int,
  tag: Tag,
  weighed: Weighing?,
) -> Bool {
  price = tag.price else return cost == :needs_price
  if tag.per == :package { return comes_to(cost, true, price.units * count, 1) }

  unit = if tag.per == :pound { Unit.pound } else { Unit.kilogram }
  if weighed is some(known) and known.count == count {
    comes_to(cost, true, price.units * known.weight.units * known.unit.steps, 1000 * unit.steps)
  } else if listed_weight(product) is some(weight) {
    comes_to(cost, false, price.units * count * weight, one * one * unit.steps)
  } else {
    cost == :needs_weight
  }
}

// `weighed` is the latest weighing of this product for this customer, at whatever count.
pub fn cost_of(product: Product, count: i128, tag: Tag, weighed: Weighing?) -> Cost {
  require count > 0
  claim is_cost_of(result, product, count, tag, weighed)

  // A line never takes money off a bill.
  claim (result.cents() else 0) >= 0

  price = tag.price else return :needs_price
  unit = tag.per.unit else return :exact(times(price, count, 1) else return :too_large)
  if weighed is some(known) and known.count == count {
    steps = i128(known.weight.units) * known.unit.steps
    return :exact(times(price, steps, 1000 * unit.steps) else return :too_large)
  }

  package = bulk(product, product.size)
  if package.dimension != :weight { return :needs_weight }

  // This fits, since the count was worked out from a need that's on a finer scale.
  steps = count * package.size
  :about(times(price, steps, i128(one * one) * unit.steps) else return :too_large)
}

// A price times a fraction, in cents.
fn times(price: Dollars, numerator: i128, denominator: i128) -> Int? {
  Int.of(try numerator.mul_div(price.units, denominator, :half_up))
}
