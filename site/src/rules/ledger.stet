// What the shopper has entered about money. The bills are worked out afresh from this and the bags.
import json { Json }
import ./bag { Bag }
import ./bill { Bill, Rates, adds_up, bill_of, is_priced }
import ./cost { Weighing }
import ./coupon { Coupon, shares_are_within }
import ./matching { Catalog }
import ./money { Dollars, Tag }
import ./payment { Payment, Standing, standing_of }
import ./questions { questions_for }
import ./trip { Trip }

// One customer's part of it. `weights` has the latest weighing of each product.
pub data Account is Json { weights: Map<Int, Weighing> = Map(), payment: Payment? = none }

pub type Ledger {
  pub rates: Rates = Rates {},
  pub coupon: Coupon = Coupon(),
  pub receipt: Dollars? = none,
  accounts: Map<Int, Account> = Map(),
}

pub Ledger is Json

pub fn Ledger.new() -> Ledger { Ledger {} }

// The tax and the fee are kept from one trip to the next.
pub fn Ledger.next(self) -> Ledger {
  claim result.rates == @rates and result.coupon.amount == 0 and result.receipt is none
  claim every customer: Int { result.account_of(customer) == Account {} }

  Ledger { rates: @rates, coupon: Coupon() }
}

pub fn Ledger.account_of(self, customer: Int) -> Account { @accounts.get(customer) else Account {} }

// Whether all that this customer's bill and tick are worked out from is the same in both ledgers.
spec fn agree_on(first: Ledger, second: Ledger, customer: Int) -> Bool {
  first.rates == second.rates
    and first.coupon.share_of(customer) == second.coupon.share_of(customer)
    and identical(first.account_of(customer), second.account_of(customer))
}

// Records a weight, or with none forgets it.
pub fn Ledger.weigh(edit self, customer: Int, product: Int, weighing: Weighing?) {
  claim every other: Int { other == customer or agree_on(old self, self, other) }
  claim @account_of(customer).payment == old @account_of(customer).payment
  claim every id: Int {
    @account_of(customer).weights.get(id)
      == if id == product { weighing } else { (old @account_of(customer)).weights.get(id) }
  }

  edit account = @accounts.get_or_insert(customer, Account {})
  if weighing is some(known) {
    account.weights[product] = known
  } else {
    _ = account.weights.swap_remove(product)
  }
}

// Ticks a bill as paid in full, in place of any earlier payment, but only if it's final.
pub fn Ledger.pay(edit self, bill: Bill) {
  claim every other: Int { other == bill.customer or agree_on(old self, self, other) }
  claim if bill.is_final() {
    @account_of(bill.customer)
      == Account { ..old @account_of(bill.customer), payment: Payment.of(bill) }
  } else {
    identical(self, old self)
  }

  if bill.is_final() {
    @accounts.get_or_insert(bill.customer, Account {}).payment = Payment.of(bill)
  }
}

pub fn Ledger.forget_payment(edit self, customer: Int) {
  claim every other: Int { other == customer or agree_on(old self, self, other) }
  claim @account_of(customer) == Account { ..old @account_of(customer), payment: none }

  if edit @accounts.get(customer) is some(account) { account.payment = none }
}

pub fn Ledger.standing(self, bill: Bill) -> Standing {
  standing_of(bill, @account_of(bill.customer).payment)
}

pub fn Ledger.bill_for(self, bag: Bag, trip: Trip, catalog: Catalog) -> Bill {
  claim result.customer == bag.customer.id and result.charges.map(it => it.pick) == bag.picks()
  claim every charge in result.charges {
    is_priced(charge, trip.store, @account_of(bag.customer.id).weights)
  }

  claim adds_up(result, @rates)
  claim result.coupon == min(@coupon.share_of(bag.customer.id).units, result.goods)
  claim result.is_final()
    == (questions_for(bag, catalog, trip.sold_out).is_empty()
      and every charge in result.charges { charge.cost is :exact(_) })

  // The harm to rule out is a final bill that rests on a guess, or leaves something out.
  claim if result.is_final() {
    every charge in result.charges {
      trip.store.tag_of(charge.pick.purchase.product.id) is Tag { price: some(_), per, .. }
        and (per == :package
          or @account_of(bag.customer.id).weights.get(charge.pick.purchase.product.id)?.count
            == charge.pick.purchase.count)
    }
  }

  claim if result.is_final() { bag.waiting().is_empty() and bag.order.doubts.is_empty() }

  questions = questions_for(bag, catalog, trip.sold_out)
  (account, share) = (@account_of(bag.customer.id), @coupon.share_of(bag.customer.id))
  bill_of(bag, questions.size, trip.store, @rates, account.weights, share)
}

// The harm to rule out is a bill that depends on another customer, or on the receipt. A message or
// an answer leaves the store and every other bag alone, as Trip's methods claim, and a weight or a
// payment leaves every other account and share alone. This says that nothing else can reach a bill
// or its tick.
pub proof fn a_bill_is_its_own(
  bag: Bag,
  catalog: Catalog,
  trip: Trip,
  later_trip: Trip,
  ledger: Ledger,
  later_ledger: Ledger,
) {
  require identical(trip.store, later_trip.store) and trip.sold_out == later_trip.sold_out
  require agree_on(ledger, later_ledger, bag.customer.id)
  require ledger.bill_for(bag, trip, catalog) returns _
    and later_ledger.bill_for(bag, later_trip, catalog) returns _

  spec bill = ledger.bill_for(bag, trip, catalog)
  claim later_ledger.bill_for(bag, later_trip, catalog) == bill
  claim if ledger.standing(bill) returns standing { later_ledger.standing(bill) == standing }
}

// The harm to rule out is giving away more than the store did. The trip is any trip, so this holds
// whatever has changed since the coupon was shared.
pub proof fn no_more_comes_off_than_the_coupon(ledger: Ledger, trip: Trip, catalog: Catalog) {
  require trip.bags() returns _
  require every bag in trip.bags() { ledger.bill_for(bag, trip, catalog) returns _ }

  spec bills = trip.bags().map(bag => ledger.bill_for(bag, trip, catalog))
  claim bills.sum(it => it.coupon) <= ledger.coupon.amount.units
  claim every bill in bills { 0 <= bill.coupon <= bill.goods }

  shares_are_within(ledger.coupon, bills)
}

// A coupon changes a bill's total by its own line, and changes nothing else on it.
pub proof fn a_coupon_is_only_its_line(ledger: Ledger, bag: Bag, trip: Trip, catalog: Catalog) {
  spec without = Ledger { ..ledger, coupon: Coupon() }

  require ledger.bill_for(bag, trip, catalog) returns _
    and without.bill_for(bag, trip, catalog) returns _

  spec (bill, plain) = (ledger.bill_for(bag, trip, catalog), without.bill_for(bag, trip, catalog))
  claim plain == Bill { ..bill, coupon: 0 }
  claim if bill.total() returns total { total == plain.goods + plain.tax + plain.fee - bill.coupon }
  claim if ledger.coupon.amount == 0 { bill == plain }
}
