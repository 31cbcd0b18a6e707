import ./customer { Decision, Packages }
import ./helpers { catalog, id_of, saying, sending }

fn contents(customer: Customer, sold_out: [Int] = []) -> Text {
  bag_of(customer, catalog, sold_out).entries
    .map(entry => match entry.outcome {
      :buy(purchase) => "{purchase.count} {purchase.product.name}"
      :canceled => "canceled"
      :unmatched => "unmatched"
      :sold_out(_) => "sold out"
      :unmeasured(_, _) => "unmeasured"
    })
    .join(", ")
}

fn deciding(texts: Str, decision: Decision) -> Customer {
  var customer = saying(texts)
  customer.decide(order_of(customer, catalog).lines[0].latest().quote, decision)
  customer
}

test "each item is bought, or has a reason why not" {
  customer =
    saying("3 lb onions, some milk, bananas, 2 lb peaches, saffron, 2 limes, rice, no rice")
  expect contents(customer, [id_of("Limes")])
    == "2 Yellow onions, 1 Whole milk, unmeasured, unmeasured, unmatched, sold out, canceled"
}

test "two lines that come to one product are rounded together" {
  expect contents(saying("1 lb onions, 1 lb carrots | swap the carrots for onions"))
    == "1 Yellow onions, canceled"
  expect contents(deciding("1 lb carrots, 1 lb onions", :product(id_of("Yellow onions"))))
    == "1 Yellow onions"
}

test "the shopper's count stands until the customer corrects the amount" {
  var customer =
    deciding("2 lb peaches", :packages(Packages { product: id_of("Peaches"), count: 6 }))
  expect contents(customer) == "6 Peaches"
  customer = sending(customer, "make that 4 lb")
  expect contents(customer) == "unmeasured"
}

test "the shopper's count is added to the amounts that were clear" {
  var customer = saying("2 lb peaches | 3 more peaches")
  weight = order_of(customer, catalog).lines[0].first_quote()
  customer.decide(weight, :packages(Packages { product: id_of("Peaches"), count: 6 }))
  expect contents(customer) == "9 Peaches"
}

test "a count of one product isn't used for another" {
  expect contents(deciding("2 lb peaches", :packages(Packages {
    product: id_of("Limes"),
    count: 6,
  }))) == "unmeasured"
}

test "an item that was left off comes back if it's asked for again" {
  var customer = deciding("2 limes", :leave_off(["limes"]))
  expect contents(customer) == "canceled"
  customer = sending(customer, "3 limes")
  expect contents(customer) == "3 Limes"
}

test "an item that was left off in an earlier release stays off" {
  var customer = saying("2 limes")
  quote = order_of(customer, catalog).lines[0].first_quote()
  customer.answers.push(Answer { quote, is_left_off: true })
  expect contents(customer) == "canceled"
}

test "a substitute is added to what was ordered of it anyway" {
  expect contents(deciding("3 lemons, 2 limes", :product(id_of("Limes")))) == "5 Limes"
}
