// What the shopper has entered about money. The bills are worked out afresh from this and the bags.
import json { Json }
import ./bag { Bag }
import ./bill { Bill, Rates, bill_of }
import ./cost { Weighing }
import ./matching { Catalog }
import ./money { Dollars }
import ./payment { Payment, Standing, standing_of }
import ./questions { questions_for }
import ./trip { Trip }

// One customer's part of it. `weights` has the latest weighing of each product.
pub data Account is Json { weights: Map<Int, Weighing> = Map(), payment: Payment? = none }

pub type Ledger {
  pub rates: Rates = Rates {},
  pub receipt: Dollars? = none,
  accounts: Map<Int, Account> = Map(),
}

pub Ledger is Json

pub fn Ledger.new() -> Ledger { Ledger {} }

// The tax and the fee are kept from one trip to the next.
pub fn Ledger.next(self) -> Ledger { Ledger { rates: @rates } }

pub fn Ledger.account_of(self, customer: Int) -> Account { @accounts.get(customer) else Account {} }

// Records a weight, or with none forgets it.
pub fn Ledger.weigh(edit self, customer: Int, product: Int, weighing: Weighing?) {
  edit account = @accounts.get_or_insert(customer, Account {})
  if weighing is some(known) {
    account.weights[product] = known
  } else {
    _ = account.weights.swap_remove(product)
  }
}

// Ticks a bill as paid in full, in place of any earlier payment, but only if it's final.
pub fn Ledger.pay(edit self, bill: Bill) {
  if bill.is_final() {
    @accounts.get_or_insert(bill.customer, Account {}).payment = Payment.of(bill)
  }
}

pub fn Ledger.forget_payment(edit self, customer: Int) {
  if edit @accounts.get(customer) is some(account) { account.payment = none }
}

pub fn Ledger.standing(self, bill: Bill) -> Standing {
  standing_of(bill, @account_of(bill.customer).payment)
}

pub fn Ledger.bill_for(self, bag: Bag, trip: Trip, catalog: Catalog) -> Bill {
  questions = questions_for(bag, catalog, trip.sold_out)
  bill_of(bag, questions.size, trip.store, @rates, @account_of(bag.customer.id).weights)
}
