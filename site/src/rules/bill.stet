// What one customer owes. All the sums are in cents.
import json { Json }
import ./bag { Bag, Pick }
import ./cost { Cost, Thousandths, Weighing, cost_of, is_cost_of, is_nearest }
import ./held_back { Held, held_back }
import ./money { Dollars, Tag, dollars }
import ./store { Store }

pub type Percent = Thousandths where it >= 0

// The tax and the fee, which are the same for everyone.
pub data Rates is Json { tax: Percent = 0, flat_fee: Dollars = 0, fee_on_goods: Percent = 0 }

// One line of a bill. `weighed` is the product's weighing, if that's for this many packages.
pub data Charge { pick: Pick, tag: Tag, weighed: Weighing?, cost: Cost }

pub fn Charge.cents(self) -> i128 { @cost.cents() else 0 }

// `waiting` is what's held back from the bag. `coupon` is what comes off this bill.
pub data Bill {
  key customer: Int,
  name: Text,
  charges: List<Charge>,
  waiting: List<Held>,
  question_count: Size,
  goods: i128,
  coupon: i128,
  tax: i128,
  fee: i128,
}

pub fn Bill.total(self) -> i128 { @goods - @coupon + @tax + @fee }

pub fn Bill.is_final(self) -> Bool {
  @question_count == 0 and @charges.all(it => it.cost is :exact(_))
}

pub spec fn is_priced(charge: Charge, store: Store, weights: Map<Int, Weighing>) -> Bool {
  (product, count) = (charge.pick.purchase.product, charge.pick.purchase.count)
  charge.tag == store.tag_of(product.id)
    and is_cost_of(charge.cost, product, count, charge.tag, weights.get(product.id))
}

spec fn charged(charge: Charge) -> Int {
  if charge.cost is :exact(cents) | :about(cents) { cents } else { 0 }
}

// The tax and the fee are each rounded once. A rate is in thousandths of a percent.
pub spec fn adds_up(bill: Bill, rates: Rates) -> Bool {
  taxed = bill.charges.sum(it => if it.tag.is_taxed { charged(it) } else { 0 })
  fee = rates.flat_fee.units * 100_000 + bill.goods * rates.fee_on_goods.units
  bill.goods == bill.charges.sum(charged)
    and is_nearest(bill.tax, taxed * rates.tax.units, 100_000)
    and if bill.charges.is_empty() { bill.fee == 0 } else { is_nearest(bill.fee, fee, 100_000) }
}

// `weights` has this customer's weighings, by product, and `share` is their share of the coupon.
pub fn bill_of(
  bag: Bag,
  question_count: Size,
  store: Store,
  rates: Rates,
  weights: Map<Int, Weighing>,
  share: Dollars,
) -> Bill {
  claim result.customer == bag.customer.id and result.name == bag.customer.name
  claim result.question_count == question_count

  // It has a line for each thing in the bag and for nothing else, at that product's own price.
  claim result.charges.map(it => it.pick) == bag.picks() and result.waiting == held_back(bag)
  claim every charge in result.charges { is_priced(charge, store, weights) }
  claim adds_up(result, rates)
  claim result.coupon == min(share.units, result.goods)

  // The harm to rule out is a coupon that adds to a bill, or eats into its tax or its fee.
  claim result.tax + result.fee <= result.total() <= result.goods + result.tax + result.fee

  // Nobody pays for an empty bag.
  claim if every entry in bag.entries { entry.outcome is not :buy(_) } { result.total() == 0 }

  charges = bag.picks().map(pick => charge_for(pick, store, weights))
  prove every charge in charges { charge.cents() == charged(charge) >= 0 }
  goods = charges.sum(it => it.cents())
  taxed = charges.sum(it => if it.tag.is_taxed { it.cents() } else { 0 })
  prove goods == charges.sum(charged)
  Bill {
    customer: bag.customer.id,
    name: bag.customer.name,
    waiting: held_back(bag),
    question_count,
    goods,
    coupon: min(share.units, goods),
    tax: percent_of(taxed, rates.tax),
    fee: if charges.is_empty() {
      0
    } else {
      rates.flat_fee.units + percent_of(goods, rates.fee_on_goods)
    },
    charges,
  }
}

fn charge_for(pick: Pick, store: Store, weights: Map<Int, Weighing>) -> Charge {
  (product, count) = (pick.purchase.product, pick.purchase.count)
  (tag, latest) = (store.tag_of(product.id), weights.get(product.id))
  Charge {
    pick,
    tag,
    weighed: if latest?.count == count { latest } else { none },
    cost: cost_of(product, count, tag, latest),
  }
}

fn percent_of(cents: i128, rate: Percent) -> i128 {
  proved require cents >= 0
  claim is_nearest(result, cents * rate.units, 100_000)

  cents.mul_div(rate.units, 100_000, :half_up) else panic("a bill has too few lines to overflow")
}

// Says what's charged for, as in "6 loose, 2.5 lb at $2.49/lb".
pub fn Charge.details(self) -> Text {
  var details = @pick.purchase.product.packages_label(@pick.purchase.count)
  if @tag.per != :package and @weighed is some(known) { details += ", {known.label()}" }
  if @tag.label() is some(price) { details += " at {price}" }
  if @tag.is_taxed { details += ", taxed" }
  details
}

pub fn so_far(cents: i128, is_final: Bool) -> Text {
  if is_final { dollars(cents) } else { "{dollars(cents)} so far" }
}

// A bill that has nothing off has no line for the coupon.
pub fn Bill.coupon_label(self) -> Text? {
  if @coupon > 0 { "{dollars(@coupon)} off" } else { none }
}

pub fn Bill.total_label(self) -> Text {
  claim @is_final() or result.ends_with(" so far")

  so_far(@total(), @is_final())
}

// Why the bill isn't final, in phrases that suit both the shopper and her customer.
pub fn Bill.reasons(self) -> List<Text> {
  claim result.is_empty() == @is_final()

  var reasons = @charges.filter_map(it => it.reason())
  if @question_count > 0 {
    reasons.push("{@question_count.with_noun("question is", "questions are")} still open")
  }

  reasons
}

fn Charge.reason(self) -> Text? {
  name = @pick.purchase.product.name
  match @cost {
    :exact(_) => none
    :about(_) => "{name}: estimated until weighed"
    :needs_price | :needs_weight => "{name}: {@cost.label()}"
    :too_large => "{name}: the price or weight is too large to work out"
  }
}
