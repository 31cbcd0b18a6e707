// The last two stages, which give each item its product and round it to whole packages.
import ./amount { Amount }
import ./customer { Answer, Customer }
import ./hearing { order_of }
import ./line { Line, Mention, Want }
import ./matching { Catalog }
import ./measure { one }
import ./order { Order }
import ./product { Product }
import ./rounding { capacity, need, packages_for }

// Whole packages of one product, for one customer.
pub type Purchase {
  pub readonly product: Product,
  pub readonly amounts: List<Amount>,
  pub readonly count: i128,
}
  claim packages_for(@product, @amounts) == @count
  claim @count > 0

pub type Outcome =
  | buy(Purchase)
  | canceled
  | unmatched  // It isn't clear which product is meant.
  | sold_out(Product)
  | unmeasured(Product, Want)  // To turn this amount into packages would be a guess.

// A line of the order and what comes of it. `twins` are any other lines that came to the same
// product, which are rounded together with it.
pub data Entry { line: Line, twins: List<Line>, outcome: Outcome }

pub data Bag { customer: Customer, order: Order, entries: List<Entry> }

pub fn Entry.lines(self) -> List<Line> { [@line] + @twins }
pub fn Entry.wants(self) -> List<Want> { @line.wants + @twins.flat_map(it => it.wants) }
pub fn Entry.history(self) -> List<Mention> { @line.history + @twins.flat_map(it => it.history) }

pub fn Entry.product(self) -> Product? {
  match @outcome {
    :buy(purchase) => purchase.product
    :sold_out(product) | :unmeasured(product, _) => product
    :canceled | :unmatched => none
  }
}

// How much of a product some words stand for, or none if they have to wait for the shopper's count.
spec fn wanted(product: Product, want: Want, customer: Customer) -> Int? {
  if want.need_of(product) is some(size) { return Int(size) }
  if customer.answer_to(want.quote).packages is some(given) and given.product == product.id {
    return given.count * capacity(product)
  }

  if want.amount == :unstated and product.container is not none {
    Int(capacity(product))
  } else {
    none
  }
}

// These are the fewest packages that cover all the amounts, and none of those is a guess.
spec fn is_just_enough(bought: Purchase, wants: [Want], customer: Customer) -> Bool {
  (product, count) = (bought.product, bought.count)
  total = wants.sum(it => wanted(product, it, customer) else 0)
  (every want in wants { wanted(product, want, customer) is not none })
    and (count - 1) * capacity(product) < total <= count * capacity(product)
}

spec fn is_rounded(entry: Entry, customer: Customer) -> Bool {
  wants = entry.line.wants + entry.twins.flat_map(it => it.wants)
  match entry.outcome {
    :buy(bought) => is_just_enough(bought, wants, customer)
    :unmeasured(product, want) => wanted(product, want, customer) is none
    else => true
  }
}

// Whatever is bought covers all the amounts that stand, as far as they can be measured.
spec fn is_covered(entry: Entry) -> Bool {
  :buy(bought) = entry.outcome else return true
  wants = entry.line.wants + entry.twins.flat_map(it => it.wants)
  bought.count * capacity(bought.product) >= wants.sum(it => it.need_of(bought.product) else 0)
}

// Whether a line is still wanted, and is known to be for this product.
pub spec fn is_for(line: Line, product: Int) -> Bool {
  not line.is_canceled and line.item.found == :certain(product)
}

// An item is held back only for a reason that's true, and otherwise its own product is bought.
spec fn is_explained(entry: Entry, catalog: Catalog, sold_out: [Int]) -> Bool {
  line = entry.line
  match entry.outcome {
    :canceled => line.is_canceled
    :unmatched => not line.is_canceled
      and if line.item.found is :certain(id) { catalog.product(id) is none }
    :sold_out(product) => is_for(line, product.id) and sold_out.has(product.id)
    :unmeasured(product, want) => is_for(line, product.id)
      and (line.wants + entry.twins.flat_map(it => it.wants)).has(want)
      and want.need_of(product) is none
    :buy(bought) => is_for(line, bought.product.id)
      and catalog.product(bought.product.id) == bought.product
      and not sold_out.has(bought.product.id)
  }
}

// An entry for a product has each of the order's lines for it, once. Any other has just its own.
spec fn has_its_lines(entry: Entry, lines: [Line]) -> Bool {
  if not entry.line.is_canceled and entry.line.item.found is :certain(id) {
    [entry.line] + entry.twins == lines.filter(it => is_for(it, id))
  } else {
    lines.has(entry.line) and entry.twins.is_empty()
  }
}

// No line is lost, and none is made up or counted twice.
spec fn accounts_for(entries: [Entry], lines: [Line]) -> Bool {
  (every line in lines {
    any entry in entries { entry.line == line or entry.twins.has(line) }
  })
    and (every entry in entries { has_its_lines(entry, lines) })
    and has_each_product_once(entries)
}

spec fn has_each_product_once(entries: [Entry]) -> Bool {
  every later in 0..entries.size {
    every earlier in 0..later {
      if entries[earlier].line.item.found is :certain(id) {
        not (is_for(entries[earlier].line, id) and is_for(entries[later].line, id))
      }
    }
  }
}

pub spec fn is_filled(bag: Bag, catalog: Catalog, sold_out: [Int]) -> Bool {
  accounts_for(bag.entries, bag.order.lines)
    and every entry in bag.entries { is_explained(entry, catalog, sold_out) }
}

pub fn bag_of(customer: Customer, catalog: Catalog, sold_out: [Int]) -> Bag {
  claim result.customer == customer and result.order == order_of(customer, catalog)
  claim is_filled(result, catalog, sold_out)
  claim every entry in result.entries { is_covered(entry) }
  claim every entry in result.entries { is_rounded(entry, customer) }

  heard = order_of(customer, catalog)
  var entries = List<Entry>()
  for at, line in heard.lines {
    invariant every entry in entries { is_explained(entry, catalog, sold_out) }
    invariant every entry in entries { has_its_lines(entry, heard.lines) }
    invariant every entry in entries { heard.lines[..at].has(entry.line) }
    invariant has_each_product_once(entries)
    invariant every done in 0..at {
      any entry in entries {
        entry.line == heard.lines[done] or are_twins(entry.line, heard.lines[done])
      }
    }

    if heard.lines[..at].any(it => are_twins(it, line)) { continue }

    entries.push(entry_at(heard.lines, at, customer, catalog, sold_out))
  }

  Bag { customer, order: heard, entries }
}

// The entry for a line that has no earlier twin.
fn entry_at(
  lines: [Line],
  at: Size,
  customer: Customer,
  catalog: Catalog,
  sold_out: [Int],
) -> Entry {
  proved require at < lines.size and not lines[..at].any(it => are_twins(it, lines[at]))
  claim result.line == lines[at]
  claim has_its_lines(result, lines)
  claim every other in lines {
    if are_twins(lines[at], other) { other == lines[at] or result.twins.has(other) }
  }

  claim is_explained(result, catalog, sold_out)
  claim is_covered(result)
  claim is_rounded(result, customer)

  line = lines[at]
  twins = lines[at + 1..].filter(it => are_twins(it, line))
  outcome: Outcome = match product_of(line, catalog) {
    _ if line.is_canceled => :canceled
    none => :unmatched
    some(product) if sold_out.has(product.id) => :sold_out(product)
    some(product) => round_up(product, line.wants + twins.flat_map(it => it.wants), customer)
  }

  Entry { line, twins, outcome }
}

// A line that's still wanted is bought as its own product, or else its entry is held back.
pub proof fn is_bought_or_held(bag: Bag, catalog: Catalog, sold_out: [Int], line: Line) {
  require is_filled(bag, catalog, sold_out) and bag.order.lines.has(line) and not line.is_canceled
  claim any entry in bag.entries {
    (entry.line == line or entry.twins.has(line))
      and entry.outcome != :canceled
      and if entry.outcome is :buy(bought) { is_for(line, bought.product.id) }
  }
}

pub fn product_of(line: Line, catalog: Catalog) -> Product? {
  if line.item.found is :certain(id) { catalog.product(id) } else { none }
}

fn are_twins(first: Line, second: Line) -> Bool {
  if first.is_canceled or second.is_canceled { return false }
  first.item.found is :certain(_) and first.item.found == second.item.found
}

fn round_up(product: Product, wants: [Want], customer: Customer) -> Outcome {
  proved require wants.size > 0

  // Whatever the shopper has answered, the packages cover all that the customer spelled out.
  claim if result is :buy(bought) {
    bought.product == product
      and bought.count * capacity(product) >= wants.sum(it => it.need_of(product) else 0)
  }

  claim if result is :unmeasured(unsold, want) {
    unsold == product and wants.has(want) and want.need_of(product) is none
  }

  claim match result {
    :buy(bought) => is_just_enough(bought, wants, customer)
    :unmeasured(_, want) => wanted(product, want, customer) is none
    else => false
  }

  // Nothing is held back if every amount is clear.
  claim if every want in wants { want.need_of(product) is not none } { result is :buy(_) }

  // A measure that can't be converted isn't bought, until the shopper has given a count.
  claim if result is :buy(_) {
    every want in wants {
      if want.amount is :measured(_) and want.need_of(product) is none {
        customer.answer_to(want.quote).packages is not none
      }
    }
  }

  var amounts = List<Amount>()
  for at, want in wants {
    invariant amounts.sum(it => need(product, it) else 0)
      == wants[..at].sum(it => wanted(product, it, customer) else 0)

    amount = amount_to_buy(product, want, customer.answer_to(want.quote))
      else return :unmeasured(product, want)
    amounts.push(amount)
  }

  count = packages_for(product, amounts) else panic("every amount has a need")
  :buy(Purchase { product, amounts, count })
}

// "Some milk" is one package until the customer says otherwise. One loose banana would be a poor
// guess, so that waits for an answer.
fn amount_to_buy(product: Product, want: Want, answer: Answer) -> Amount? {
  if want.need_of(product) is not none { return want.amount }
  if answer.packages is some(given) and given.product == product.id {
    return :packages(given.count * one)
  }

  if want.amount == :unstated and product.container is not none { :packages(one) } else { none }
}

// A purchase, with who it's for and the words that asked for it.
pub data Pick { customer: Int, name: Text, purchase: Purchase, history: List<Mention> }

spec fn purchase_in(entry: Entry) -> Purchase? {
  if entry.outcome is :buy(bought) { bought } else { none }
}

pub fn Bag.picks(self) -> List<Pick> {
  // Each purchase is passed on once, as this customer's and with its words, and nothing else is.
  claim result.size == @entries.count(it => it.outcome is :buy(_))
  claim result.map(it => it.purchase) == @entries.filter_map(purchase_in)
  claim every pick in result {
    pick.customer == @customer.id and pick.name == @customer.name
  }

  claim every entry in @entries {
    if entry.outcome is :buy(bought) {
      any pick in result {
        pick.purchase == bought
          and pick.history == entry.line.history + entry.twins.flat_map(it => it.history)
      }
    }
  }

  @entries.filter_map(entry => {
    :buy(purchase) = entry.outcome else return none
    some(Pick { customer: @customer.id, name: @customer.name, purchase, history: entry.history() })
  })
}

// Everyone's picks together.
pub fn picks_of(bags: [Bag]) -> List<Pick> {
  // There's one for each purchase, and it's for the customer whose bag that's in.
  claim result.size == bags.sum(bag => bag.entries.count(it => it.outcome is :buy(_)))
  claim every bag in bags {
    every entry in bag.entries {
      if entry.outcome is :buy(bought) {
        any pick in result {
          pick.customer == bag.customer.id
            and pick.name == bag.customer.name
            and pick.purchase == bought
        }
      }
    }
  }

  claim every pick in result {
    any bag in bags {
      pick.customer == bag.customer.id
        and any entry in bag.entries { entry.outcome == :buy(pick.purchase) }
    }
  }

  bags.flat_map(bag => bag.picks())
}

// The items that are wanted, but that have to wait for an answer.
pub fn Bag.waiting(self) -> List<Entry> {
  claim every entry in @entries {
    result.has(entry) == (entry.outcome is :unmatched | :sold_out(_) | :unmeasured(_, _))
  }

  @entries.filter(it => it.outcome is not (:buy(_) | :canceled))
}

// The products that are wanted, but whose amounts have to wait for an answer.
pub fn Bag.held_products(self) -> List<Int> {
  claim every id: Int {
    result.has(id) == any entry in @entries {
      entry.outcome is :unmeasured(product, _) and product.id == id
    }
  }

  @entries.filter_map(it => if it.outcome is :unmeasured(product, _) {
    some(product.id)
  } else {
    none
  })
}
