// What's saved in the browser, and all that follows from it. Every change can be undone.
import json { Json }
import storage
import extra/undo { History }
import ./reading/spreadsheet
import ./rules/bag { picks_of }
import ./rules/bill { Bill, Rates }
import ./rules/checklist { Checklist }
import ./rules/cost { Weighing }
import ./rules/coupon { Coupon }
import ./rules/customer { Decision }
import ./rules/ledger { Ledger }
import ./rules/matching { Catalog }
import ./rules/money { Dollars, Tag }
import ./rules/notes { notes_of }
import ./rules/product { Product }
import ./rules/questions { questions_for }
import ./rules/register { register_of }
import ./rules/request { Quote }
import ./rules/trip { Trip }
import ./rules/walk { walk_of }
import ./sample { sample_trip }

// `packed` has a checklist for each customer's id.
data Saved is Json {
  trip: Trip,
  cart: Checklist = Checklist {},
  packed: Map<Int, Checklist> = Map(),
  ledger: Ledger = Ledger(),
  is_sample: Bool = false,
}

var history = History<Saved>.new(max_steps: 100)

// Undo mustn't erase what another tab has done since.
live saved = storage.slot(
  "picklist",
  Saved { trip: sample_trip(), is_sample: true },
  on.outside_change: @history.clear(),
)

pub live trip = @saved.value.trip
pub live catalog = Catalog(@trip.store.products)
pub live bags = @trip.bags()

pub live questions =
  Map.of(@bags, bag => (bag.customer.id, questions_for(bag, @catalog, @trip.sold_out)))

pub live question_count = @questions.values().sum(it => it.size)
pub live picks = picks_of(@bags)
pub live held = @bags.flat_map(it => it.held_products())
pub live stops = walk_of(@picks, @trip.store)
pub live notes = notes_of(@bags)
pub live cart = @saved.value.cart
pub live packed = @saved.value.packed
pub live ledger = @saved.value.ledger
pub live bills = @bags.map(bag => @ledger.bill_for(bag, @trip, @catalog))
pub live register = register_of(@bills)
pub live is_sample = @saved.value.is_sample
pub live is_unreadable = @saved.is_unreadable
pub live can_undo = @history.can_undo()
pub live can_redo = @history.can_redo()

fn change(make_change: pure fn(edit Saved)) {
  before = copy @saved.value
  @saved.change(it => make_change(edit it))
  if @saved.value != before { @history.record(before) }
}

pub fn undo_change() {
  var value = copy @saved.value
  if @history.undo(edit value) { @saved.set(value) }
}

pub fn redo_change() {
  var value = copy @saved.value
  if @history.redo(edit value) { @saved.set(value) }
}

pub fn add_customer(name: Str) { change(it => _ = it.trip.add_customer(name)) }

pub fn rename_customer(id: Int, name: Str) { change(it => it.trip.rename_customer(id, name)) }

pub fn remove_customer(id: Int) { change(it => it.trip.remove_customer(id)) }

pub fn add_message(sender: Int, text: Str) { change(it => it.trip.add_message(sender, text)) }

pub fn reword_message(sender: Int, id: Int, text: Str) {
  change(it => it.trip.reword_message(sender, id, text))
}

pub fn remove_message(sender: Int, id: Int) { change(it => it.trip.remove_message(sender, id)) }

pub fn decide(sender: Int, quotes: [Quote], decision: Decision) {
  change(it => for quote in quotes { it.trip.decide(sender, quote, decision) })
}

pub fn forget_answers(sender: Int, quotes: [Quote]) {
  change(it => it.trip.forget_answers(sender, quotes))
}

// A nickname lets the same words find the product by themselves from now on.
pub fn choose_product(sender: Int, quote: Quote, id: Int, nickname: Text?) {
  change(it => {
    it.trip.decide(sender, quote, :product(id))
    if nickname is some(name) and it.trip.store.product(id) is some(product) {
      it.trip.store.save(Product { ..product, nicknames: product.nicknames + [name] })
    }
  })
}

pub fn set_in_cart(product: Int, count: i128?) { change(it => it.cart.set(product, count)) }

pub fn set_sold_out(product: Int, is_sold_out: Bool) {
  change(it => {
    it.trip.sold_out.retain(id => id != product)
    if is_sold_out { it.trip.sold_out.push(product) }
  })
}

pub fn set_packed(owner: Int, product: Int, count: i128?) {
  change(it => it.packed.get_or_insert(owner, Checklist {}).set(product, count))
}

pub fn save_product(product: Product, tag: Tag) {
  change(it => {
    id = it.trip.store.save(product)
    it.trip.store.set_tag(id, tag)
  })
}

pub fn set_tag(product: Int, tag: Tag) { change(it => it.trip.store.set_tag(product, tag)) }

pub fn remove_product(id: Int) { change(it => it.trip.store.remove(id)) }

pub fn remove_all_products() { change(it => it.trip.store.clear()) }

// Returns the headings of any columns that were ignored.
pub fn import_products(csv: Str) -> List<Text> {
  (store, ignored) = (spreadsheet.with_csv(@trip.store, csv), spreadsheet.ignored_columns(csv))
  change(it => it.trip.store = store)
  ignored
}

pub fn move_aisle(aisle: Text, before: Text?) {
  change(it => it.trip.store.move_aisle(aisle, before))
}

pub fn set_rates(rates: Rates) { change(it => it.ledger.rates = rates) }

pub fn set_coupon(coupon: Coupon) { change(it => it.ledger.coupon = coupon) }

pub fn set_receipt(total: Dollars?) { change(it => it.ledger.receipt = total) }

pub fn weigh(customer: Int, product: Int, weighing: Weighing?) {
  change(it => it.ledger.weigh(customer, product, weighing))
}

pub fn pay(bill: Bill) { change(it => it.ledger.pay(bill)) }

pub fn forget_payment(customer: Int) { change(it => it.ledger.forget_payment(customer)) }

pub fn start_new_trip() {
  change(it => it = Saved { trip: it.trip.next(), ledger: it.ledger.next() })
}
