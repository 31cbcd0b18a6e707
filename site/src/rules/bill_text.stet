// A bill as a message, ready to paste into a chat.
import ./bill { Bill, Charge }
import ./held_back { Held }
import ./line { words_of }
import ./money { dollars }
import ./payment { Standing }

pub fn bill_text(bill: Bill, standing: Standing) -> Text {
  var text = "Hi {bill.name}! Here's your bill.\n"
  if bill.charges.is_empty() { text += "\nThere's nothing in your bag." }
  for charge in bill.charges { text += "\n{charge_text(charge)}" }

  waiting = bill.waiting.map(waiting_text)
  if not waiting.is_empty() { text += "\n\nWaiting, and not charged:{bullets(waiting)}" }

  text += "\n\nGoods: {dollars(bill.goods)}"
  if bill.coupon_label() is some(label) { text += "\nCoupon: {label}" }
  text += "\nTax: {dollars(bill.tax)}\nFee: {dollars(bill.fee)}"
  text += "\nTotal: {bill.total_label()}"
  if not bill.is_final() { text += "\n\nIt isn't final yet:{bullets(bill.reasons())}" }
  if standing.label() is some(label) { text += "\n\n{label}" }
  text
}

fn charge_text(charge: Charge) -> Text {
  name = charge.pick.purchase.product.name
  "- {name} ({charge.details()}): {charge.cost.label()}\n  {words_of(charge.pick.history)}"
}

fn waiting_text(held: Held) -> Text {
  words = match held {
    :item(entry) => words_of(entry.history())
    :words(quote) => "“{quote.words}”"
  }

  if held.label() is some(label) { "{label}: {words}" } else { words }
}

fn bullets(items: [Text]) -> Text { items.map(it => "\n- {it}").join("") }
