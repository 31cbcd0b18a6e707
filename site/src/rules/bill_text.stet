// A bill as a message, ready to paste into a chat.
import ./bag { Entry }
import ./bill { Bill, Charge }
import ./line { Mention }
import ./money { dollars }
import ./payment { Standing }

pub fn bill_text(bill: Bill, standing: Standing) -> Text {
  var text = "Hi {bill.name}! Here's your bill.\n"
  if bill.charges.is_empty() { text += "\nThere's nothing in your bag." }
  for charge in bill.charges { text += "\n{charge_text(charge)}" }

  waiting = bill.waiting.map(waiting_text) + bill.doubts.map(it => "Not applied yet: “{it.words}”")
  if not waiting.is_empty() { text += "\n\nWaiting, and not charged:{bullets(waiting)}" }

  text += "\n\nGoods: {dollars(bill.goods)}"
  if bill.coupon_label() is some(label) { text += "\nCoupon: {label}" }
  text += "\nTax: {dollars(bill.tax)}\nFee: {dollars(bill.fee)}"
  text += "\nTotal: {bill.total_label()}"
  if not bill.is_final() { text += "\n\nIt isn't final yet:{bullets(bill.reasons())}" }
  if standing.label() is some(label) { text += "\n\n{label}" }
  text
}

fn charge_text(charge: Charge) -> Text {
  name = charge.pick.purchase.product.name
  "- {name} ({charge.details()}): {charge.cost.label()}\n  {words_of(charge.pick.history)}"
}

fn waiting_text(entry: Entry) -> Text {
  words = words_of(entry.history())
  if entry.outcome is :sold_out(product) { "{product.name}, sold out: {words}" } else { words }
}

fn words_of(history: [Mention]) -> Text { history.map(it => "“{it.words()}”").join(" → ") }

fn bullets(items: [Text]) -> Text { items.map(it => "\n- {it}").join("") }
