// What the shopper decides about one item mustn't change how the customer's other words are taken.
import ./bag { bag_of }
import ./customer { Customer }
import ./helpers { catalog, id_of, outcome_for, saying }

// Chooses another product for the item that's now bought as `former`.
fn substituting(take customer: Customer, former: Str, latter: Str) -> Customer {
  for entry in bag_of(customer, catalog, []).entries {
    if entry.product()?.name == former {
      customer.decide(entry.line.item.quote, :product(id_of(latter)))
    }
  }

  customer
}

test "a correction by another name still counts once a substitute is chosen" {
  customer = substituting(saying("6 avocados | make the avos 2"), "Avocados", "Limes")
  expect outcome_for(customer) == "2 Limes"
}
