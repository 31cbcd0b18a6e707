// A bill's customer is its position.
fn bills_for(goods: [i128]) -> List<Bill> {
  List.filled_by(goods.size, at => Bill {
    customer: at,
    name: "Customer {at}",
    charges: [],
    waiting: [],
    question_count: 0,
    goods: goods[at],
    coupon: 0,
    tax: 0,
    fee: 0,
  })
}

fn split(cents: Int, goods: [i128]) -> List<Int> {
  coupon = Coupon.shared(Usd.units(cents), bills_for(goods))
  List.filled_by(goods.size, at => coupon.share_of(at).units)
}

test "a spare cent goes to the share that lost the most by rounding" {
  expect split(1000, [1707, 2295]) == [427, 573]
  expect split(500, [1707, 2295]) == [213, 287]
}

test "a tie goes to the first customer, but never to one with no goods" {
  expect split(100, [0, 105, 105, 105]) == [0, 34, 33, 33]
  expect split(2, [0, 105, 105, 105]) == [0, 1, 1, 0]
}

test "a coupon can be for all the goods, and no more" {
  expect split(4002, [1707, 2295]) == [1707, 2295]
  expect split(4003, [1707, 2295]) fails Refusal.over_goods(4002)
  expect split(1, []) fails Refusal.over_goods(0)
}

test "zero is no coupon, even with no goods" {
  expect Coupon.shared(0, bills_for([1707, 2295])) == Coupon()
  expect Coupon.shared(0, bills_for([0])) == Coupon() and Coupon.shared(0, []) == Coupon()
}

test "wild goods are shared exactly, or else refused" {
  most = Int.max_value()
  expect split(most, [most, most]) == [most / 2 + 1, most / 2]
  expect split(1, [i128(most) + 1, 1]) fails Refusal.too_large
}

test "a saved coupon reads back, unless its shares come to more than it" {
  coupon = Coupon.shared(10, bills_for([1707, 2295]))
  expect json.try_decode<Coupon>(json.encode(coupon)) == coupon
  expect json.try_decode<Coupon>(json.encode(coupon).replace("4.27", "4.28")) is none
}

// Hands out the spare cents one at a time, as the shopper would.
fn split_by_hand(cents: Int, goods: [Int]) -> List<Int> {
  whole = goods.sum()
  var shares = goods.map(it => cents * it / whole), losses = goods.map(it => cents * it % whole)
  while shares.sum() < cents {
    var winner = 0
    for at, loss in losses {
      if loss > losses[winner] { winner = at }
    }

    shares[winner] += 1
    losses[winner] = -1
  }

  shares
}

test "the shares are what the shopper would work out by hand" (cents: u16, amounts: List<u8>) {
  // Taking these modulo four makes ties common.
  modulus = each(4, 256)
  goods = amounts.map(it => 35 * (Int(it) % modulus))
  if goods.sum() == 0 { return }

  coupon = Int(cents) % (goods.sum() + 1)
  expect split(coupon, goods.map(it => i128(it))) == split_by_hand(coupon, goods)
}
