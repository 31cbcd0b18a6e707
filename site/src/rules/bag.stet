// The last two stages, which give each item its product and round it to whole packages.
import ./amount { Amount }
import ./customer { Answer, Customer }
import ./line { Line, Mention, Want }
import ./matching { Catalog }
import ./measure { one }
import ./order { Order, order_of }
import ./product { Product }
import ./rounding { capacity, need, packages_for }

// Whole packages of one product, for one customer.
pub type Purchase {
  pub readonly product: Product,
  pub readonly amounts: List<Amount>,
  pub readonly count: i128,
}
  claim packages_for(@product, @amounts) == @count

pub type Outcome =
  | buy(Purchase)
  | canceled
  | unmatched  // It isn't clear which product is meant.
  | sold_out(Product)
  | unmeasured(Product, Want)  // To turn this amount into packages would be a guess.

// A line of the order and what comes of it. `twins` are any other lines that came to the same
// product, which are rounded together with it.
pub data Entry { line: Line, twins: List<Line>, outcome: Outcome }

pub data Bag { customer: Customer, order: Order, entries: List<Entry> }

pub fn Entry.lines(self) -> List<Line> { [@line] + @twins }
pub fn Entry.wants(self) -> List<Want> { @line.wants + @twins.flat_map(it => it.wants) }
pub fn Entry.history(self) -> List<Mention> { @line.history + @twins.flat_map(it => it.history) }

pub fn Entry.product(self) -> Product? {
  match @outcome {
    :buy(purchase) => purchase.product
    :sold_out(product) | :unmeasured(product, _) => product
    :canceled | :unmatched => none
  }
}

// Whatever is bought covers all the amounts that stand, as far as they can be measured.
spec fn is_covered(entry: Entry) -> Bool {
  :buy(bought) = entry.outcome else return true
  wants = entry.line.wants + entry.twins.flat_map(it => it.wants)
  bought.count * capacity(bought.product) >= wants.sum(it => need(bought.product, it.amount) else 0)
}

pub fn bag_of(customer: Customer, catalog: Catalog, sold_out: [Int]) -> Bag {
  claim result.customer == customer
  claim every entry in result.entries { is_covered(entry) }

  heard = order_of(customer, catalog)
  var entries = List<Entry>()
  for at, line in heard.lines {
    if heard.lines[..at].any(it => are_twins(it, line)) { continue }

    twins = heard.lines[at + 1..].filter(it => are_twins(it, line))
    outcome: Outcome = match product_of(line, catalog) {
      _ if line.is_canceled => :canceled
      none => :unmatched
      some(product) if sold_out.has(product.id) => :sold_out(product)
      some(product) => round_up(product, line.wants + twins.flat_map(it => it.wants), customer)
    }

    entries.push(Entry { line, twins, outcome })
  }

  Bag { customer, order: heard, entries }
}

fn product_of(line: Line, catalog: Catalog) -> Product? {
  if line.item.found is :certain(id) { catalog.product(id) } else { none }
}

fn are_twins(first: Line, second: Line) -> Bool {
  if first.is_canceled or second.is_canceled { return false }
  first.item.found is :certain(_) and first.item.found == second.item.found
}

fn round_up(product: Product, wants: [Want], customer: Customer) -> Outcome {
  // Whatever the shopper has answered, the packages cover all that the customer spelled out.
  claim if result is :buy(bought) {
    bought.product == product
      and bought.count * capacity(product) >= wants.sum(it => need(product, it.amount) else 0)
  }

  // Nothing is held back if every amount is clear.
  claim if every want in wants { need(product, want.amount) is not none } { result is :buy(_) }

  // A measure that can't be converted isn't bought, until the shopper has given a count.
  claim if result is :buy(_) {
    every want in wants {
      if want.amount is :measured(_) and need(product, want.amount) is none {
        customer.answer_to(want.quote).packages is not none
      }
    }
  }

  var amounts = List<Amount>()
  for want in wants {
    amount = amount_to_buy(product, want.amount, customer.answer_to(want.quote))
    if need(product, amount) is none { return :unmeasured(product, want) }
    amounts.push(amount)
  }

  count = packages_for(product, amounts) else panic("every amount has a need")
  :buy(Purchase { product, amounts, count })
}

// "Some milk" is one package until the customer says otherwise. One loose banana would be a poor
// guess, so that waits for an answer.
fn amount_to_buy(product: Product, said: Amount, answer: Answer) -> Amount {
  if need(product, said) is not none { return said }
  if answer.packages is some(given) and given.product == product.id {
    return :packages(given.count * one)
  }

  if said == :unstated and product.container is not none { :packages(one) } else { said }
}

// A purchase, with who it's for and the words that asked for it.
pub data Pick { customer: Int, name: Text, purchase: Purchase, history: List<Mention> }

pub fn Bag.picks(self) -> List<Pick> {
  claim every pick in result { pick.customer == @customer.id }

  @entries.filter_map(entry => {
    :buy(purchase) = entry.outcome else return none
    some(Pick { customer: @customer.id, name: @customer.name, purchase, history: entry.history() })
  })
}

// The items that are wanted, but that have to wait for an answer.
pub fn Bag.waiting(self) -> List<Entry> {
  @entries.filter(it => it.outcome is not (:buy(_) | :canceled))
}
