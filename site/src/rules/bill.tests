import ./bag { bag_of }
import ./cost { Weight }
import ./customer { Customer }
import ./helpers { catalog, choosing, id_of, saying, shop }
import ./questions { questions_for }

// The sample store has the prices that these cases use.
const usual = Rates { tax: 8.25, flat_fee: 5, fee_on_goods: 10 }

fn billed(
  customer: Customer,
  store: Store = shop,
  rates: Rates = usual,
  weights: Map<Int, Weighing> = Map(),
  sold_out: [Int] = [],
  share: Dollars = 0,
) -> Bill {
  filled = bag_of(customer, catalog, sold_out)
  bill_of(filled, questions_for(filled, catalog, sold_out).size, store, rates, weights, share)
}

// The goods, tax, fee and total.
fn sums(bill: Bill) -> Text {
  figures = [bill.goods, bill.tax, bill.fee, bill.total()].map(dollars).join(" ")
  if bill.is_final() { figures } else { "{figures} so far" }
}

fn costs(bill: Bill) -> List<Cost> { bill.charges.map(it => it.cost) }

fn pounds_of(name: Str, count: i128, weight: Weight) -> Map<Int, Weighing> {
  Map.of([name], it => (id_of(it), Weighing { count, weight, unit: :pound }))
}

test "a bill has its lines, and then the goods, tax, fee and total" {
  ana = billed(saying("3 lb onions, 6 limes, a pack of paper towels"))
  expect costs(ana) == [:exact(598), :exact(210), :exact(899)]
  expect sums(ana) == "$17.07 $0.74 $6.71 $24.52"

  ben = billed(saying("1 lb onions, 3 lb ground beef, a bottle of dish soap"))
  expect costs(ben) == [:exact(299), :exact(1647), :exact(349)]
  expect sums(ben) == "$22.95 $0.29 $7.30 $30.54"
}

test "a share of the coupon comes off the total, and leaves the tax and the fee" {
  ana = billed(saying("3 lb onions, 6 limes, a pack of paper towels"), share: 4.27)
  expect sums(ana) == "$17.07 $0.74 $6.71 $20.25" and ana.coupon_label() == "$4.27 off"
}

test "a bill takes off no more than its goods" {
  towels = billed(saying("a pack of paper towels"), share: 10)
  expect sums(towels) == "$8.99 $0.74 $5.90 $6.64" and towels.coupon_label() == "$8.99 off"

  empty = billed(saying("3 limes | skip the limes"), share: 10)
  expect sums(empty) == "$0.00 $0.00 $0.00 $0.00" and empty.coupon_label() is none
}

test "the tax is rounded once, and not for each line" {
  gus = billed(saying("3 packs of paper towels, 2 bottles of dish soap"))
  expect sums(gus) == "$33.95 $2.80 $8.40 $45.15"
}

test "the tax and the fee start at zero" {
  expect sums(billed(saying("a pack of paper towels"), rates: Rates {}))
    == "$8.99 $0.00 $0.00 $8.99"
}

test "an estimate isn't final, and a weight is until the count changes" {
  weights = pounds_of("Honeycrisp apples", 6, 2.5)
  expect sums(billed(saying("6 apples"))) == "$6.54 $0.00 $5.65 $12.19 so far"
  expect sums(billed(saying("6 apples"), weights: weights)) == "$6.23 $0.00 $5.62 $11.85"

  more = billed(saying("6 apples | make it 8 apples"), weights: weights)
  expect sums(more) == "$8.72 $0.00 $5.87 $14.59 so far"
  expect more.reasons() == ["Honeycrisp apples: estimated until weighed"]
}

test "a weight doesn't carry over to another product" {
  weights = pounds_of("Honeycrisp apples", 6, 2.5)
  expect costs(billed(saying("6 apples | peaches instead of apples"), weights: weights))
    == [:needs_weight]
}

test "a line with no cost says what it needs, and zero is a price" {
  di = saying("4 peaches, 2 lemons, 3 limes")
  expect sums(billed(di)) == "$1.05 $0.00 $5.11 $6.16 so far"
  expect billed(di).reasons() == ["Peaches: needs a weight", "Lemons: needs a price"]

  var store = shop
  store.set_tag(id_of("Lemons"), Tag { price: 0 })
  whole = billed(di, store: store, weights: pounds_of("Peaches", 4, 1.5))
  expect costs(whole) == [:exact(449), :exact(0), :exact(105)]
  expect sums(whole) == "$5.54 $0.00 $5.55 $11.09"
}

test "what's sold out waits, and its substitute costs its own price" {
  var ed = saying("2 lb chicken thighs, 3 limes")
  before = billed(ed, sold_out: [id_of("Chicken thighs")])
  expect sums(before) == "$1.05 $0.00 $5.11 $6.16 so far"
  expect before.waiting.size == 1 and before.reasons() == ["1 question is still open"]

  :item(thighs) = before.waiting[0] else panic("an item is waiting")
  ed.decide(thighs.line.item.quote, :product(id_of("Chicken breasts")))
  after = billed(ed, sold_out: [id_of("Chicken thighs")])
  expect costs(after) == [:exact(749), :exact(105)] and after.waiting.is_empty()
  expect sums(after) == "$8.54 $0.00 $5.85 $14.39"
}

test "an empty bag has no fee, but one whose lines have no cost has the flat part" {
  expect sums(billed(saying("3 limes | skip the limes"))) == "$0.00 $0.00 $0.00 $0.00"
  expect sums(billed(saying("2 mangoes"))) == "$0.00 $0.00 $0.00 $0.00 so far"
  expect sums(billed(saying("2 lemons"))) == "$0.00 $0.00 $5.00 $5.00 so far"
}

test "a question keeps a bill from being final, even if nothing is held back" {
  expect sums(billed(saying("some milk"))) == "$2.69 $0.00 $5.27 $7.96 so far"
  expect billed(choosing(saying("some milk"), "One is enough")).is_final()
}

test "no tag, weight or rate makes a bill panic" (tag: Tag, rates: Rates, weight: Weight) {
  var store = shop
  for name in ["Honeycrisp apples", "Bacon"] { store.set_tag(id_of(name), tag) }
  weights = pounds_of("Honeycrisp apples", 6, weight)
  bill = billed(saying("6 apples, 9999 lb bacon"), store: store, rates: rates, weights: weights)
  expect bill.total() >= bill.goods >= 0 and bill.is_final() == bill.reasons().is_empty()
}
