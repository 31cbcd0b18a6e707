// What the shopper has entered about money. The bills are worked out afresh from this and the bags.
import json { Json }
import ./bag { Bag }
import ./bill { Bill, Rates, bill_of }
import ./matching { Catalog }
import ./questions { questions_for }
import ./trip { Trip }

pub type Ledger { pub rates: Rates = Rates {} }

pub Ledger is Json

pub fn Ledger.new() -> Ledger { Ledger {} }

// The tax and the fee are kept from one trip to the next.
pub fn Ledger.next(self) -> Ledger { Ledger { rates: @rates } }

pub fn Ledger.bill_for(self, bag: Bag, trip: Trip, catalog: Catalog) -> Bill {
  questions = questions_for(bag, catalog, trip.sold_out)
  bill_of(bag, questions.size, trip.store, @rates, Map())
}
