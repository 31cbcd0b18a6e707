// What the store takes off the whole cart, and each customer's share of it.
import json { Json }
import ./bill { Bill }
import ./money { Dollars, Usd, dollars }

// The shares are settled when the coupon is entered. If they followed the goods, one customer's
// message or weight would change another's bill. An amount of zero is no coupon.
pub type Coupon { pub readonly amount: Dollars = 0, shares: Map<Int, Dollars> = Map() }
  claim @shares.values().sum(it => it.units) <= @amount.units

pub Coupon is Json

pub type Refusal =
  | over_goods(i128)
  | too_large  // A bill's goods don't fit in an Int, which takes a wild price or weight.

pub fn Refusal.reason(self) -> Text {
  match self {
    :over_goods(goods) =>
      "It's more than everyone's goods together, which come to {dollars(goods)}."
    :too_large => "A bill's goods are too large to share it by."
  }
}

pub fn Coupon.new() -> Coupon { Coupon {} }

pub spec fn has_nobody_twice(bills: [Bill]) -> Bool {
  every later in 0..bills.size {
    every earlier in 0..later { bills[earlier].customer != bills[later].customer }
  }
}

// Whether a share is less than a cent from its exact proportion.
spec fn is_in_proportion(share: Int, amount: Int, goods: Int, all_goods: Int) -> Bool {
  (share - 1) * all_goods < amount * goods < (share + 1) * all_goods
}

// Shares an amount in proportion to the goods. A tie for a spare cent goes to the earlier bill.
pub fn Coupon.shared(amount: Dollars, bills: [Bill]) -> Coupon {
  spec all_goods = bills.sum(it => it.goods)
  claim succeeds
    == (amount == 0
      or (amount.units <= all_goods and every bill in bills { Int.of(bill.goods) is not none }))
  claim if succeeds { result.amount == amount }
  claim if succeeds and amount > 0 and has_nobody_twice(bills) {
    bills.sum(it => result.share_of(it.customer).units) == amount.units and every bill in bills {
      share = result.share_of(bill.customer).units
      is_in_proportion(share, amount.units, bill.goods, all_goods) and share <= bill.goods
    }
  }

  if amount == 0 { return Coupon() }

  goods = bills.sum(it => it.goods)
  if amount.units > goods { fail Refusal.over_goods(goods) }

  weights = bills.map(it => Int.of(it.goods) else fail Refusal.too_large)
  parts = Usd(amount).split_by_weights(weights) else panic("there are goods, and none is negative")
  prove weights.sum() == all_goods
  prove every at, bill in bills {
    is_in_proportion(parts[at].units, amount.units, bill.goods, all_goods)
  }

  prove every at, bill in bills { parts[at].units <= bill.goods }

  var shares = Map<Int, Dollars>()
  for at, bill in bills {
    invariant shares.values().sum(it => it.units) <= parts[..at].sum(it => it.units)
    invariant if has_nobody_twice(bills) {
      every done in 0..at { shares.get(bills[done].customer) == parts[done] }
    }

    shares[bill.customer] = parts[at]
  }

  Coupon { amount, shares }
}

pub fn Coupon.share_of(self, customer: Int) -> Dollars { @shares.get(customer) else 0 }

// Whichever customers have bills by now, their shares come to no more than the coupon.
pub proof fn shares_are_within(coupon: Coupon, bills: [Bill]) {
  require has_nobody_twice(bills)
  claim bills.sum(it => coupon.share_of(it.customer).units) <= coupon.amount.units

  some_are_within_all(coupon.shares, bills)
}

spec fn cents_in(shares: Map<Int, Dollars>, customer: Int) -> Int {
  shares.get(customer)?.units else 0
}

// Each bill uses up its own share, which leaves the others for the rest.
proof fn some_are_within_all(shares: Map<Int, Dollars>, bills: [Bill]) {
  require has_nobody_twice(bills)
  claim bills.sum(it => cents_in(shares, it.customer)) <= shares.values().sum(it => it.units)

  if bills.size > 0 {
    spec (rest, others) = (bills[1..], without(shares, bills[0].customer))
    some_are_within_all(others, rest)
    sum_same(rest, it => cents_in(shares, it.customer), it => cents_in(others, it.customer))
  }
}

// This is only for the proof above.
fn without(take shares: Map<Int, Dollars>, customer: Int) -> Map<Int, Dollars> {
  _ = shares.swap_remove(customer)
  shares
}

// The cents that no bill takes off, since goods or customers have gone.
pub fn Coupon.unused(self, bills: [Bill]) -> i128 { @amount.units - bills.sum(it => it.coupon) }

// The same amount shared by today's goods, if that's allowed and would change a bill.
pub fn Coupon.shared_again(self, bills: [Bill]) -> Coupon? {
  fresh = Coupon.shared(@amount, bills) catch _ { return none }
  if bills.any(it => fresh.share_of(it.customer).units != it.coupon) { fresh } else { none }
}
