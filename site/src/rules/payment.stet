// Whether a bill has been paid. A tick remembers what it was for, so a later change can't hide
// behind it.
import json { Json }
import ./bill { Bill }
import ./money { dollars }

pub data PaidLine is Json { name: Text, count: i128, cents: i128 }

// The bill as it was when it was ticked. `amount` is its total, in cents.
pub data Payment is Json { amount: i128, tax: i128, lines: List<PaidLine> } where amount >= 0

pub fn Payment.of(bill: Bill) -> Payment {
  lines = bill.charges.map(it => PaidLine {
    name: it.pick.purchase.product.name,
    count: it.pick.purchase.count,
    cents: it.cents(),
  })

  Payment { amount: bill.total(), tax: bill.tax, lines }
}

pub type Standing =
  | unpaid
  | paid(i128)
  | even(paid: i128)     // It has changed since, but comes to the same total.
  | pending(paid: i128)  // It's no longer final.
  | short(paid: i128, owed: i128)
  | over(paid: i128, refund: i128)

pub fn standing_of(bill: Bill, payment: Payment?) -> Standing {
  made = payment else return :unpaid
  (paid, total) = (made.amount, bill.total())
  if not bill.is_final() { return :pending(paid) }
  if total > paid { return :short(paid, total - paid) }
  if total < paid { return :over(paid, paid - total) }
  if made == Payment.of(bill) { :paid(paid) } else { :even(paid) }
}

pub fn Standing.is_ticked(self) -> Bool { self is :paid(_) | :even(_) }

pub fn Standing.label(self) -> Text? {
  match self {
    :unpaid => none
    :paid(paid) => "{dollars(paid)} paid."
    :even(paid) => "{dollars(paid)} paid. The bill has changed since, but its total is the same."
    :pending(paid) => "{dollars(paid)} paid. The bill has changed since, and isn't final yet."
    :short(paid, owed) => "{dollars(paid)} paid, and {dollars(owed)} still owed."
    :over(paid, refund) => "{dollars(paid)} paid, and {dollars(refund)} to give back."
  }
}
