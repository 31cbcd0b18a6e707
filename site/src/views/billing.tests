import test_tabs { BrowserTab, css, open_tab }
import ../sample { sample_store }
import ../steps {
  add_customer, add_message, after_message, after_messages, coupon_field, coupon_lines, empty_trip,
  go_to, totals,
}

with test_tabs

fn enter(tab: BrowserTab, field: Str, text: Str) {
  tab.type(field, text)
  tab.press("enter")
}

// Opens the bills of these customers, with 8.25% tax and a fee of $5 plus 10%.
fn billing(orders: [(Str, Str)]) -> BrowserTab {
  tab = empty_trip()
  for (name, message) in orders { add_customer(tab, name, message) }
  go_to(tab, "Bills")
  enter(tab, "Tax rate, %", "8.25")
  enter(tab, "Flat fee, $", "5")
  enter(tab, "+ % of goods", "10")
  tab
}

const ana = ("Ana", "3 lb onions, 6 limes, a pack of paper towels")
const ben = ("Ben", "1 lb onions, 3 lb ground beef, a bottle of dish soap")

test "each bill shows its customer's words, packages, costs and sums" {
  set_time_limit(120s)
  tab = billing([ana, ben])
  expect tab.texts(css(".bill:first-child .name")) == ["Yellow onions", "Limes", "Paper towels"]
  expect tab.texts(css(".bill:first-child q"))
    == ["3 lb onions", "6 limes", "a pack of paper towels"]
  expect tab.texts(css(".bill:first-child .packages"))
    == ["2 × 2 lb bag at $2.99", "6 loose at $0.35", "1 × 6 ct pack at $8.99, taxed"]
  expect tab.texts(css(".cost")) == ["$5.98", "$2.10", "$8.99", "$2.99", "$16.47", "$3.49"]
  expect tab.texts(css(".sums dd"))
    == ["$17.07", "$0.74", "$6.71", "$24.52", "$22.95", "$0.29", "$7.30", "$30.54"]
  expect tab.count(css(".reasons")) == 0
}

test "what's sold out waits, until its substitute is charged for" {
  set_time_limit(120s)
  tab = billing([("Ed", "2 lb chicken thighs, 3 limes"), ("Flo", "3 limes")])
  go_to(tab, "Messages")
  add_message(tab, "skip the limes")
  go_to(tab, "Walk")
  tab.click("Chicken thighs: sold out")
  go_to(tab, "Bills")
  expect tab.texts(css(".waiting p")) == ["Chicken thighs, sold out: 2 lb chicken thighs"]
  expect totals(tab) == ["$6.16 so far", "$0.00"]
  expect tab.texts(css(".reasons li")) == ["1 question is still open"]

  go_to(tab, "Questions")
  tab.click("Chicken breasts")
  go_to(tab, "Bills")
  expect tab.texts(css(".packages")) == ["1 × 2 lb pack at $7.49", "3 loose at $0.35"]
  expect totals(tab) == ["$14.39", "$0.00"] and tab.count(css(".waiting")) == 0
}

test "the tax and the fee start at zero, refuse nonsense, and can be undone" {
  set_time_limit(120s)
  tab = after_message("10 packs of paper towels", "Bills")
  expect totals(tab) == ["$89.90"]
  enter(tab, "Tax rate, %", "8.875")
  expect totals(tab) == ["$97.88"]
  for (field, text) in [
    ("Tax rate, %", "-1"), ("Tax rate, %", "1.2345"), ("Flat fee, $", "1.999"),
    ("+ % of goods", "lots"),
  ] {
    before = tab.value(field)
    enter(tab, field, text)
    expect tab.texts(css(".refusal")).any(it => it.starts_with("“{text}” wasn't saved. Write "))
    expect tab.value(field) == before
    expect totals(tab) == ["$97.88"]
  }

  enter(tab, "Tax rate, %", "")
  expect totals(tab) == ["$89.90"]
  tab.click("Undo")
  tab.reload()
  expect totals(tab) == ["$97.88"] and tab.value("Tax rate, %") == "8.875"
}

fn write(tab: BrowserTab, message: Str) {
  go_to(tab, "Messages")
  add_message(tab, message)
  go_to(tab, "Bills")
}

test "a weight is entered on the bill, and counts for that customer until the count changes" {
  set_time_limit(120s)
  tab = billing([("Bo", "6 apples"), ("Cy", "6 apples")])
  field = "Weight in lb of Honeycrisp apples for Cy"
  for text in ["0", "-1", "2.5001"] { enter(tab, field, text) }
  expect tab.texts(css(".cost")) == ["about $6.54", "about $6.54"]
  expect totals(tab) == ["$12.19 so far", "$12.19 so far"] and tab.is_disabled("Paid by Cy")

  enter(tab, field, "2.5")
  expect tab.texts(css(".cost")) == ["about $6.54", "$6.23"]
  expect totals(tab) == ["$12.19 so far", "$11.85"]
  enter(tab, field, "")
  expect totals(tab) == ["$12.19 so far", "$12.19 so far"]
  tab.click("Undo")
  expect tab.texts(css(".packages")) == ["6 loose at $2.49/lb", "6 loose, 2.5 lb at $2.49/lb"]

  write(tab, "make it 8 apples")
  expect tab.texts(css(".cost")) == ["about $6.54", "about $8.72"] and tab.value(field) == ""
  expect totals(tab) == ["$12.19 so far", "$14.59 so far"]
}

test "a line says whether it needs a price or a weight, and takes it there" {
  set_time_limit(120s)
  tab = billing([("Di", "4 peaches, 2 lemons, 3 limes")])
  expect tab.texts(css(".cost")) == ["needs a weight", "needs a price", "$1.05"]
  enter(tab, "Price of Lemons for Di", "1.999")
  expect tab.texts(css("form .danger")).size == 1 and totals(tab) == ["$6.16 so far"]

  enter(tab, "Weight in lb of Peaches for Di", "1.5")
  enter(tab, "Price of Lemons for Di", "0")
  tab.reload()
  expect tab.texts(css(".cost")) == ["$4.49", "$0.00", "$1.05"] and totals(tab) == ["$11.09"]
}

test "a price by the kilo that's entered on a bill goes on to ask for a weight" {
  tab = after_message("2 lemons", "Bills")
  tab.type("Price of Lemons for Cy", "4")
  tab.type("Unit of Lemons for Cy", "a kilo")
  tab.click("Save the price of Lemons for Cy")
  enter(tab, "Weight in kg of Lemons for Cy", ".305")
  expect totals(tab) == ["$1.22"]
}

test "a paid bill that changes shows what to give back, until it's ticked again" {
  set_time_limit(120s)
  tab = billing([ben, ana])
  tab.click("Paid by Ana")
  tab.click("Paid by Ben")
  write(tab, "actually 2 lb onions")
  for _ in 0..2 {
    expect totals(tab) == ["$30.54", "$21.23"]
    expect tab.texts(css(".standing")) == ["$30.54 paid.", "$24.52 paid, and $3.29 to give back."]
    expect tab.is_checked("Paid by Ben") and not tab.is_checked("Paid by Ana")
    tab.reload()
  }

  tab.click("Paid by Ana")
  expect tab.texts(css(".standing")) == ["$30.54 paid.", "$21.23 paid."]
    and tab.is_checked("Paid by Ana")
  tab.click("Paid by Ben")
  expect tab.texts(css(".standing")) == ["$21.23 paid."]
  tab.click("Undo")
  expect tab.is_checked("Paid by Ben")
}

test "a paid bill that's no longer final shows only what was paid, until it is" {
  set_time_limit(120s)
  tab = after_message("3 limes", "Bills")
  tab.click("Paid by Cy")
  write(tab, "6 apples")
  expect tab.texts(css(".standing"))
    == ["$1.05 paid. The bill has changed since, and isn't final yet."]
  expect tab.is_disabled("Paid by Cy") and not tab.is_checked("Paid by Cy")

  enter(tab, "Weight in lb of Honeycrisp apples for Cy", "2.5")
  expect tab.texts(css(".standing")) == ["$1.05 paid, and $6.23 still owed."]
  tab.click("Forget the payment by Cy")
  expect tab.count(css(".standing")) == 0
}

test "a paid bill that changes but comes to the same total stays ticked, and says so" {
  tab = after_message("1 lb onions", "Bills")
  tab.click("Paid by Cy")
  write(tab, "skip the onions, a pack of tortillas")
  expect tab.is_checked("Paid by Cy")
  expect tab.texts(css(".standing"))
    == ["$2.99 paid. The bill has changed since, but its total is the same."]
}

test "a payment that's ticked in one tab survives what another tab does next" {
  set_time_limit(120s)
  first = after_message("3 limes", "Bills")
  second = open_tab("/")
  second.type("New message", "make it 4")
  first.click("Paid by Cy")
  second.click("Add message")
  expect first.texts(css(".standing")) == ["$1.05 paid, and $0.35 still owed."]
}

test "the receipt is compared with everyone's goods and tax, and changes no bill" {
  set_time_limit(120s)
  tab = billing([ana, ben])
  expect tab.texts(css(".figures dd")) == ["$41.05", "$14.01"]
  enter(tab, "Receipt's total, $", "40.05")
  tab.reload()
  expect tab.texts(css(".verdict")) == ["The receipt is $1.00 under."]
  expect totals(tab) == ["$24.52", "$30.54"]

  write(tab, "2 lemons")
  expect tab.texts(css(".figures dd")) == ["$41.05 so far", "$14.01 so far"]
  expect tab.texts(css(".verdict")) == ["The receipt is $1.00 under so far."]
}

test "a new trip keeps the prices, tax and fee, and clears the weights, payments and receipt" {
  set_time_limit(120s)
  cy = ("Cy", "6 apples")
  tab = billing([ana, cy])
  enter(tab, "Weight in lb of Honeycrisp apples for Cy", "2.5")
  enter(tab, "Receipt's total, $", "40.05")
  tab.click("Paid by Ana")
  tab.click("More")
  tab.click("Start a new trip")
  tab.click("Clear this trip")
  expect tab.is_visible("No bills yet") and tab.value("Receipt's total, $") == ""

  go_to(tab, "Messages")
  for (name, message) in [ana, cy] { add_customer(tab, name, message) }
  go_to(tab, "Bills")
  expect totals(tab) == ["$24.52", "$12.19 so far"] and tab.count(css(".standing")) == 0
}

fn with_coupon(amount: Str, orders: [(Str, Str)] = [ana, ben]) -> BrowserTab {
  tab = billing(orders)
  enter(tab, coupon_field, amount)
  tab
}

test "a coupon comes off the bills and the register's figure, on screen, copied and printed" {
  set_time_limit(120s)
  tab = with_coupon("10")
  expect tab.texts(css(".bill:first-child .sums dt")) == ["Goods", "Coupon", "Tax", "Fee", "Total"]
  expect tab.texts(css(".sums dd")) == [
    "$17.07", "$4.27 off", "$0.74", "$6.71", "$20.25", "$22.95", "$5.73 off", "$0.29", "$7.30",
    "$24.81",
  ]
  expect tab.texts(css(".figures dd")) == ["$31.05", "$14.01"]
  enter(tab, "Receipt's total, $", "31.05")
  expect tab.texts(css(".verdict")) == ["The receipt matches."]

  tab.click("Copy Ana's bill")
  expect tab.copied() is some(text)
    and text.ends_with("Goods: $17.07\nCoupon: $4.27 off\nTax: $0.74\nFee: $6.71\nTotal: $20.25")
  tab.click("Print Ana's bill")
  tab.set_printing(true)
  expect coupon_lines(tab) == ["$4.27 off"] and tab.texts(css(".total dd")) == ["$20.25"]
}

test "a new coupon replaces the old one and is saved, and blank or zero is none" {
  set_time_limit(120s)
  tab = with_coupon("10")
  enter(tab, coupon_field, "$5")
  for _ in 0..2 {
    expect coupon_lines(tab) == ["$2.13 off", "$2.87 off"] and totals(tab) == ["$22.39", "$27.67"]
    expect tab.value(coupon_field) == "5.00"
    tab.reload()
  }

  for text in ["", "0"] {
    enter(tab, coupon_field, text)
    expect coupon_lines(tab).is_empty() and totals(tab) == ["$24.52", "$30.54"]
    expect tab.value(coupon_field) == ""
    tab.click("Undo")
    expect totals(tab) == ["$22.39", "$27.67"]
  }
}

test "a coupon on paid bills shows what to give back, until it's undone" {
  set_time_limit(120s)
  tab = billing([ana, ben])
  tab.click("Paid by Ana")
  tab.click("Paid by Ben")
  enter(tab, coupon_field, "10")
  expect tab.texts(css(".standing"))
    == ["$24.52 paid, and $4.27 to give back.", "$30.54 paid, and $5.73 to give back."]
  expect not tab.is_checked("Paid by Ana") and not tab.is_checked("Paid by Ben")

  tab.click("Undo")
  expect tab.value(coupon_field) == "" and coupon_lines(tab).is_empty()
  expect tab.is_checked("Paid by Ana") and tab.is_checked("Paid by Ben")
}

test "a coupon can be for all the goods, and more than that or nonsense is refused" {
  set_time_limit(120s)
  tab = with_coupon("40.02")
  for (text, reason) in [
    ("40.03", "It's more than everyone's goods together, which come to $40.02."),
    ("-1", sum_advice),
    ("1.999", sum_advice),
    ("ten", sum_advice),
  ] {
    enter(tab, coupon_field, text)
    expect tab.texts(css(".refusal")) == ["“{text}” wasn't saved. {reason}"]
    expect tab.value(coupon_field) == "40.02" and totals(tab) == ["$7.45", "$7.59"]
    expect tab.texts(css(".figures dd")) == ["$1.03", "$14.01"]
  }
}

test "a coupon's spare cent goes to the first customer who has goods" {
  set_time_limit(120s)
  tab = billing([("Flo", "3 limes")])
  write(tab, "skip the limes")
  go_to(tab, "Messages")
  for name in ["Zoe", "Max", "Cy"] { add_customer(tab, name, "3 limes") }
  go_to(tab, "Bills")
  enter(tab, coupon_field, "1")
  expect tab.texts(css(".bill h3")) == ["Flo", "Zoe", "Max", "Cy"]
  expect coupon_lines(tab) == ["$0.34 off", "$0.33 off", "$0.33 off"]
  expect totals(tab) == ["$0.00", "$5.82", "$5.83", "$5.83"]
  expect tab.texts(css(".figures dd"))[0] == "$2.15"
}

test "a coupon goes by the goods as they show just then, estimated or weighed" {
  set_time_limit(120s)
  tab = billing([("Bo", "6 apples"), ("Cy", "6 apples")])
  enter(tab, "Weight in lb of Honeycrisp apples for Cy", "2.5")
  enter(tab, coupon_field, "10")
  expect coupon_lines(tab) == ["$5.12 off", "$4.88 off"]
  expect totals(tab) == ["$7.07 so far", "$6.97"]

  enter(tab, "Weight in lb of Honeycrisp apples for Bo", "4")
  expect coupon_lines(tab) == ["$5.12 off", "$4.88 off"] and totals(tab) == ["$10.84", "$6.97"]
}

test "a later message leaves the shares alone, until the coupon is shared again" {
  set_time_limit(120s)
  tab = billing([ana, ben])
  expect tab.count(css(".notice")) == 0
  enter(tab, coupon_field, "10")
  expect tab.count(css(".notice")) == 0
  tab.click("Paid by Ana")
  write(tab, "skip the beef")
  tab.reload()
  expect coupon_lines(tab) == ["$4.27 off", "$5.73 off"] and totals(tab) == ["$20.25", "$6.69"]
  expect tab.texts(css(".standing")) == ["$20.25 paid."]
  expect tab.texts(css(".notice p")) == ["The goods have changed since the coupon was shared."]

  tab.click("Share it again")
  expect coupon_lines(tab) == ["$7.25 off", "$2.75 off"] and tab.count(css(".notice")) == 0
  expect tab.texts(css(".standing")) == ["$20.25 paid, and $2.98 to give back."]
  tab.click("Undo")
  expect coupon_lines(tab) == ["$4.27 off", "$5.73 off"]
}

test "what a bill can't take off goes to nobody, and the shopper is told" {
  set_time_limit(120s)
  (amount, anas_line, charge, unused, can_share_again) = each(
    ("10", "$4.27 off", "$13.54", "$2.74", true),
    ("40.02", "$17.07 off", "$0.74", "$19.96", false),
  )
  tab = with_coupon(amount)
  write(tab, "skip the beef, skip the dish soap")
  expect coupon_lines(tab) == [anas_line, "$2.99 off"]
    and tab.texts(css(".figures dd"))[0] == charge
  expect tab.texts(css(".notice p"))
    == ["The goods have changed since the coupon was shared. {unused} of it comes off no bill."]
  expect tab.is_visible("Share it again") == can_share_again
}

test "a new trip has no coupon" {
  set_time_limit(120s)
  tab = with_coupon("10")
  tab.click("More")
  tab.click("Start a new trip")
  tab.click("Clear this trip")
  go_to(tab, "Messages")
  add_customer(tab, ana.0, ana.1)
  go_to(tab, "Bills")
  expect tab.value(coupon_field) == "" and totals(tab) == ["$24.52"]
}

test "a coupon in one tab and a message in another both count" {
  set_time_limit(120s)
  first = after_message("3 limes", "Bills")
  second = open_tab("/")
  second.type("New message", "make it 4")
  enter(first, coupon_field, "1")
  second.click("Add message")
  expect coupon_lines(first) == ["$1.00 off"] and totals(first) == ["$0.40"]
}

test "a copied bill says that it's only so far, and why" {
  set_time_limit(120s)
  tab = billing([("Di", "4 peaches, 2 lemons, 3 limes")])
  tab.click("Copy Di's bill")
  expect tab.copied() == """
    Hi Di! Here's your bill.

    - Peaches (4 loose at $2.99/lb): needs a weight
      “4 peaches”
    - Lemons (2 loose): needs a price
      “2 lemons”
    - Limes (3 loose at $0.35): $1.05
      “3 limes”

    Goods: $1.05
    Tax: $0.00
    Fee: $5.11
    Total: $6.16 so far

    It isn't final yet:
    - Peaches: needs a weight
    - Lemons: needs a price
    """
}

test "a copied bill has what's waiting, and what was paid" {
  set_time_limit(120s)
  tab = after_message("2 lb chicken thighs", "Bills")
  tab.click("Paid by Cy")
  tab.click("Copy Cy's bill")
  expect tab.copied() is some(text) and text.ends_with("Total: $11.98\n\n$11.98 paid.")

  go_to(tab, "Walk")
  tab.click("Chicken thighs: sold out")
  go_to(tab, "Bills")
  tab.click("Copy Cy's bill")
  expect tab.copied() == """
    Hi Cy! Here's your bill.

    There's nothing in your bag.

    Waiting, and not charged:
    - Chicken thighs, sold out: “2 lb chicken thighs”

    Goods: $0.00
    Tax: $0.00
    Fee: $0.00
    Total: $0.00 so far

    It isn't final yet:
    - 1 question is still open

    $11.98 paid. The bill has changed since, and isn't final yet.
    """
}

test "words that haven't been applied wait on the bill, which still charges for the bag" {
  tab = after_message("3 limes, 2 avocados. Cancel the whole order", "Bills")
  expect tab.texts(css(".waiting p")) == ["Not applied yet: Cancel the whole order"]
  expect totals(tab) == ["$3.55 so far"]
  tab.click("Copy Cy's bill")
  expect tab.copied() is some(text) and text.contains("- Not applied yet: “Cancel the whole order”")
}

test "a printout has one customer's bill, with its reasons, and nothing of another's" {
  set_time_limit(120s)
  tab = billing([ana, ("Cy", "6 apples")])
  tab.click("Print Cy's bill")
  tab.set_printing(true)
  expect tab.texts(css("h3")) == ["Bill for Cy"]
  expect tab.texts(css(".cost")) == ["about $6.54"]
  expect tab.texts(css(".total dd")) == ["$12.19 so far"]
  expect tab.texts(css(".reasons li")) == ["Honeycrisp apples: estimated until weighed"]

  tab.set_printing(false)
  tab.click("Close")
  expect totals(tab) == ["$24.52", "$12.19 so far"]
}

test "a bill for the whole store is printed with every line" {
  set_time_limit(120s)
  names = sample_store().products.map(it => it.name)
  tab = after_message(names.map(it => "1 {it}").join("\n"), "Bills")
  tab.click("Print Cy's bill")
  tab.set_printing(true)
  expect tab.texts(css(".name, .waiting p")).size == names.size
  expect tab.texts(css(".name")).last() == names.last()
}

test "a bill fits a phone, with its fields and with a wild price" {
  set_time_limit(120s)
  tab = billing([("Wilhelmina Featherstonehaugh", "4 peaches, 6 apples, 2 lemons")])
  tab.resize(360, 740)
  for price in ["cheap", "999999999999"] {
    enter(tab, "Price of Lemons for Wilhelmina Featherstonehaugh", price)
    for part in ["html", ".bill", ".lines", ".receipt", ".screens"] {
      expect not tab.overflows_horizontally(css(part))
    }
  }
}

test "pieces that would become packages aren't billed until there's a count" {
  set_time_limit(120s)
  tab = after_message("18 eggs, 6 bagels", "Messages")
  add_message(tab, "bacon instead of eggs")
  go_to(tab, "Walk")
  tab.click("Plain bagels: sold out")
  go_to(tab, "Questions")
  tab.click("Another product")
  tab.type("Find a product", "sourdough")
  tab.press("enter")
  expect tab.texts(css(".question")) == [
    "You asked for 18, but that was of something else. How many 12 oz packs of bacon should I get?",
    "You asked for 6, but that was of something else. How many loaves of sourdough bread should I get?",
  ]
  go_to(tab, "Bills")
  expect totals(tab) == ["$0.00 so far"]

  go_to(tab, "Questions")
  enter(tab, "How many of Bacon", "2")
  enter(tab, "How many of Sourdough bread", "1")
  go_to(tab, "Bills")
  expect tab.texts(css(".cost")) == ["$11.98", "$4.99"] and totals(tab) == ["$16.97"]
}

test "a corrected unit leaves the bill open, and a corrected addition is billed once" {
  set_time_limit(120s)
  tab = after_message("3 kg 80/20 beef", "Bills")
  write(tab, "sorry, I meant lb not kg")
  expect totals(tab) == ["$38.43 so far"]

  go_to(tab, "Questions")
  expect tab.is_visible("The earlier amount for now")
  enter(tab, "How many of Ground beef", "2")
  write(tab, "1 more lb")
  write(tab, "sorry, I meant 2 more lb")
  tab.reload()
  expect totals(tab) == ["$21.96"]

  go_to(tab, "Walk")
  expect tab.texts(css("q.note")) == ["80/20"]
}

test "an addition on a late condition is billed once it's applied, and after a reload" {
  set_time_limit(120s)
  tab = after_messages(["2 bags of coffee", "one more, not decaf", "only if it's on sale"], "Bills")
  expect totals(tab) == ["$17.98 so far"]

  go_to(tab, "Questions")
  tab.click("Apply it")
  tab.reload()
  go_to(tab, "Bills")
  expect totals(tab) == ["$26.97"]
}

test "a corrected addition that's swapped and then added to is billed as one item" {
  set_time_limit(120s)
  tab = after_messages(
    ["6 limes", "2 more", "I meant 3 not 2", "avocados instead of limes", "actually 1 more"],
    "Bills",
  )
  expect tab.texts(css(".name")) == ["Avocados"]
  expect tab.texts(css(".packages")) == ["10 loose at $1.25"] and totals(tab) == ["$12.50"]
}
