// What the store takes off the whole cart, and each customer's share of it.
import json { Json }
import ./bill { Bill }
import ./money { Dollars, Usd, dollars }

// The shares are settled when the coupon is entered. If they followed the goods, one customer's
// message or weight would change another's bill. An amount of zero is no coupon.
pub type Coupon { pub readonly amount: Dollars = 0, shares: Map<Int, Dollars> = Map() }
  claim @shares.values().sum(it => it.units) <= @amount.units

pub Coupon is Json

pub type Refusal =
  | over_goods(i128)
  | too_large  // A bill's goods don't fit in an Int, which takes a wild price or weight.

pub fn Refusal.reason(self) -> Text {
  match self {
    :over_goods(goods) => "It's more than everyone's goods together, which come to {dollars(goods)}."
    :too_large => "A bill's goods are too large to share it by."
  }
}

pub fn Coupon.new() -> Coupon { Coupon {} }

// Shares an amount in proportion to the goods. A tie for a spare cent goes to the earlier bill.
pub fn Coupon.shared(amount: Dollars, bills: [Bill]) -> Coupon {
  if amount == 0 { return Coupon() }

  goods = bills.sum(it => it.goods)
  if amount.units > goods { fail Refusal.over_goods(goods) }

  weights = bills.map(it => Int.of(it.goods) else fail Refusal.too_large)
  parts = Usd(amount).split_by_weights(weights) else panic("there are goods, and none is negative")
  var shares = Map<Int, Dollars>()
  for at, bill in bills { shares[bill.customer] = parts[at] }
  Coupon { amount, shares }
}

pub fn Coupon.share_of(self, customer: Int) -> Dollars { @shares.get(customer) else 0 }

// The cents that no bill takes off, since goods or customers have gone.
pub fn Coupon.unused(self, bills: [Bill]) -> i128 { @amount.units - bills.sum(it => it.coupon) }

// The same amount shared by today's goods, if that's allowed and would change a bill.
pub fn Coupon.shared_again(self, bills: [Bill]) -> Coupon? {
  fresh = Coupon.shared(@amount, bills) catch _ { return none }
  if bills.any(it => fresh.share_of(it.customer).units != it.coupon) { fresh } else { none }
}
