import ./cost { Thousandths, Weight }
import ./coupon { Refusal }
import ./helpers { catalog, id_of, shop }
import ./money { Basis, Usd }
import ./register { register_of }

fn first_bill(trip: Trip, ledger: Ledger) -> Bill { ledger.bill_for(trip.bags()[0], trip, catalog) }

fn standing(trip: Trip, ledger: Ledger) -> Standing { ledger.standing(first_bill(trip, ledger)) }

// A trip whose one customer has been ticked as paid, if her bill allows it.
fn paid_for(message: Str) -> (Trip, Ledger) {
  var trip = Trip(shop), ledger = Ledger()
  trip.add_message(trip.add_customer("Ana"), message)
  ledger.pay(first_bill(trip, ledger))
  (trip, ledger)
}

test "a bill that isn't final can't be ticked as paid" {
  (trip, ledger) = paid_for(each("6 apples", "2 lemons", "4 peaches", "some milk"))
  expect standing(trip, ledger) == :unpaid
}

test "a later message shows on a paid bill, even if the total stays the same" {
  (message, expected) = each(
    ("thanks!", Standing.paid(299)),
    ("actually 2 lb onions", Standing.paid(299)),
    ("actually 3 lb onions", Standing.short(299, 299)),
    ("skip the onions", Standing.over(299, 299)),
    ("skip the onions, a pack of tortillas", Standing.even(299)),
    ("skip the onions if they're soft", Standing.pending(299)),
    ("2 lemons", Standing.pending(299)),
  )
  var (trip, ledger) = paid_for("1 lb onions")
  trip.add_message(trip.customers[0].id, message)
  expect standing(trip, ledger) == expected
}

test "a later price, fee or empty shelf shows on a paid bill" {
  var (trip, ledger) = paid_for("1 lb onions")
  trip.store.set_tag(id_of("Yellow onions"), Tag { price: 2 })
  expect standing(trip, ledger) == :over(299, 99)
  ledger.rates.flat_fee = 1
  expect standing(trip, ledger) == :short(299, 1)
  trip.sold_out.push(id_of("Yellow onions"))
  expect standing(trip, ledger) == :pending(299)
}

fn bills_of(trip: Trip, ledger: Ledger) -> List<Bill> {
  trip.bags().map(bag => ledger.bill_for(bag, trip, catalog))
}

fn taken_off(trip: Trip, ledger: Ledger) -> List<i128> {
  bills_of(trip, ledger).map(it => it.coupon)
}

test "a coupon shows on a paid bill, even if a higher fee makes up for it" {
  var (trip, ledger) = paid_for("1 lb onions")
  ledger.coupon = Coupon.shared(1, bills_of(trip, ledger))
  expect standing(trip, ledger) == :over(299, 100)
  ledger.rates.flat_fee = 1
  expect standing(trip, ledger) == :even(299)
}

test "nothing that one customer does moves another's share of the coupon" {
  var trip = Trip(shop), ledger = Ledger()
  (ana, ben) = (trip.add_customer("Ana"), trip.add_customer("Ben"))
  trip.add_message(ana, "1 lb onions")
  trip.add_message(ben, "6 apples")
  ledger.coupon = Coupon.shared(5, bills_of(trip, ledger))
  ledger.pay(first_bill(trip, ledger))
  expect taken_off(trip, ledger) == [157, 343]
  ledger.weigh(ben, id_of("Honeycrisp apples"), Weighing { count: 6, weight: 1, unit: :pound })
  expect taken_off(trip, ledger) == [157, 249]
  trip.add_message(ben, "a pack of paper towels")
  expect taken_off(trip, ledger) == [157, 343]
  trip.remove_customer(ben)
  trip.add_message(trip.add_customer("Cy"), "3 limes")
  expect taken_off(trip, ledger) == [157, 0] and standing(trip, ledger) == :paid(142)
}

// The sizes are copied by hand from the sample store. Nobody knows what a peach weighs.
table Food | product: Str        | package_ounces: Int? | asked_as: Str {
  onions   | "Yellow onions"     | 32                   | "bags of onions"
  apples   | "Honeycrisp apples" | 7                    | "apples"
  peaches  | "Peaches"           | none                 | "peaches"
}

type Small = Int where 0 <= it <= 20_000
type Count = Int where 0 <= it <= 3

type Step =
  | order(Bool, Food, Count)
  | weigh(Bool, Food, thousandths: Small)
  | tick(Bool)
  | untick(Bool)
  | price(Food, cents: Small?, Basis, is_taxed: Bool)
  | rates(tax: Small, flat_cents: Small, on_goods: Small)
  | coupon(Small)

// One customer, as the shopper would keep her on paper. A weight is with the count that it was for,
// in billionths of a gram.
data Paper {
  counts: Map<Food, Int> = Map(),
  weights: Map<Food, (Int, i128)> = Map(),
  share: i128 = 0,
  paid: i128? = none,
}

fn billionths_in(basis: Basis) -> i128 {
  if basis == :pound { 453_592_370_000 } else { 1_000_000_000_000 }
}

fn nearest(numerator: i128, denominator: i128) -> i128 {
  (2 * numerator + denominator) / (2 * denominator)
}

// Returns the goods, tax and fee, and whether they're final.
fn by_hand(paper: Paper, tags: Map<Food, Tag>, rates: Rates) -> (i128, i128, i128, Bool) {
  var goods: i128 = 0, taxed: i128 = 0, is_final = true
  for food, count in paper.counts {
    if count == 0 { continue }
    (tag, price) = (tags[food], i128(tags[food].price?.units else 0))
    var cents: i128 = 0
    if tag.price is none {
      is_final = false
    } else if tag.per == :package {
      cents = price * count
    } else if paper.weights.get(food) is some((weighed, weight)) and weighed == count {
      cents = nearest(price * weight, billionths_in(tag.per))
    } else {
      is_final = false
      ounces = count * (food.package_ounces else 0)
      cents = nearest(price * ounces * billionths_in(:pound), 16 * billionths_in(tag.per))
    }

    goods += cents
    if tag.is_taxed { taxed += cents }
  }

  fee = nearest(i128(rates.flat_fee.units) * 100_000 + goods * rates.fee_on_goods.units, 100_000)
  has_any = paper.counts.any((_, count) => count > 0)
  (goods, nearest(taxed * rates.tax.units, 100_000), if has_any { fee } else { 0 }, is_final)
}

test "two customers' bills and ticks come to what the shopper would work out by hand" (
  steps: [Step; 16],
) {
  set_time_limit(120s)
  var trip = Trip(shop), ledger = Ledger(), papers = [Paper {}, Paper {}]
  var tags = Map.of(Food.all, food => (food, shop.tag_of(id_of(food.product))))
  ids = [trip.add_customer("Ana"), trip.add_customer("Ben")]
  for step in steps {
    match step {
      :order(who, food, count) => {
        if count == 0 and (papers[Int(who)].counts.get(food) else 0) == 0 { continue }
        trip.add_message(
          ids[Int(who)],
          if count == 0 { "skip the {food.name}" } else { "actually {count} {food.asked_as}" },
        )
        papers[Int(who)].counts[food] = count
      }
      :weigh(who, food, thousandths) => {
        count = papers[Int(who)].counts.get(food) else continue
        unit = tags[food].per.unit else continue
        weight = Weight.of(Thousandths.units(thousandths)) else continue
        ledger.weigh(ids[Int(who)], id_of(food.product), Weighing { count, weight, unit })
        papers[Int(who)].weights[food] = (count, thousandths * billionths_in(tags[food].per) / 1000)
      }
      :tick(who) => {
        ledger.pay(ledger.bill_for(trip.bags()[Int(who)], trip, catalog))
        (goods, tax, fee, is_final) = by_hand(papers[Int(who)], tags, ledger.rates)
        if is_final {
          papers[Int(who)].paid = max(goods - papers[Int(who)].share, 0) + tax + fee
        }
      }
      :untick(who) => {
        ledger.forget_payment(ids[Int(who)])
        papers[Int(who)].paid = none
      }
      :price(food, cents, per, is_taxed) => {
        tags[food] = Tag { price: cents.map(it => Dollars(Usd.units(it))), per, is_taxed }
        trip.store.set_tag(id_of(food.product), tags[food])
      }
      :rates(tax, flat, on_goods) => ledger.rates = Rates {
        tax: Thousandths.units(tax),
        flat_fee: Usd.units(flat),
        fee_on_goods: Thousandths.units(on_goods),
      }
      :coupon(number) => {
        goods = papers.map(it => by_hand(it, tags, ledger.rates).0)
        whole = goods.sum()

        // This runs from no coupon up to one that's a cent too much.
        cents = Int(number % (whole + 2))
        amount = Dollars(Usd.units(cents))
        if cents > whole {
          expect Coupon.shared(amount, bills_of(trip, ledger)) fails Refusal.over_goods(_)
          continue
        }

        ledger.coupon = Coupon.shared(amount, bills_of(trip, ledger))

        // Of two shares, the first lost at least as much just when it lost half a cent or more.
        papers[0].share = if cents == 0 { 0 } else { nearest(cents * goods[0], whole) }
        papers[1].share = cents - papers[0].share
      }
    }

    bills = bills_of(trip, ledger)
    register = register_of(bills)
    expect register.charge + register.fees == bills.sum(it => it.total())
    for at, bill in bills {
      expect (bill.goods, bill.tax, bill.fee, bill.is_final())
        == by_hand(papers[at], tags, ledger.rates)
      expect bill.total() == max(bill.goods - papers[at].share, 0) + bill.tax + bill.fee

      (paid, total) = (papers[at].paid, bill.total())
      expect match ledger.standing(bill) {
        :unpaid => paid is none
        :pending(sum) => paid == sum and not bill.is_final()
        :paid(sum) | :even(sum) => paid == sum and bill.is_final() and sum == total
        :short(sum, owed) => paid == sum and bill.is_final() and sum + owed == total and owed > 0
        :over(sum, refund) =>
          paid == sum and bill.is_final() and sum - refund == total and refund > 0
      }
    }
  }
}
