// Whether a bill has been paid. A tick remembers what it was for, so a later change can't hide
// behind it.
import json { Json }
import ./bill { Bill, Charge }
import ./money { dollars }

pub data PaidLine is Json { name: Text, count: i128, cents: i128 }

// The bill as it was when it was ticked. `amount` is its total, in cents.
pub data Payment is Json { amount: i128, coupon: i128 = 0, tax: i128, lines: List<PaidLine> }
  where amount >= 0

pub fn Payment.of(bill: Bill) -> Payment {
  lines = bill.charges.map(it => PaidLine {
    name: it.pick.purchase.product.name,
    count: it.pick.purchase.count,
    cents: it.cents(),
  })

  Payment { amount: bill.total(), coupon: bill.coupon, tax: bill.tax, lines }
}

pub type Standing =
  | unpaid
  | paid(i128)
  | even(paid: i128)     // It has changed since, but comes to the same total.
  | pending(paid: i128)  // It's no longer final.
  | short(paid: i128, owed: i128)
  | over(paid: i128, refund: i128)

pub fn standing_of(bill: Bill, payment: Payment?) -> Standing {
  claim (result == :unpaid) == (payment is none)

  // What was paid is always shown, and whatever's owed or to be given back makes up the total.
  claim if payment is some(made) {
    match result {
      :unpaid => false
      :pending(paid) => paid == made.amount and not bill.is_final()
      :paid(paid) | :even(paid) => paid == made.amount and bill.is_final() and paid == bill.total()
      :short(paid, owed) =>
        paid == made.amount and bill.is_final() and owed > 0 and paid + owed == bill.total()
      :over(paid, refund) =>
        paid == made.amount and bill.is_final() and refund > 0 and paid - refund == bill.total()
    }
  }

  made = payment else return :unpaid
  (paid, total) = (made.amount, bill.total())
  if not bill.is_final() { return :pending(paid) }
  if total > paid { return :short(paid, total - paid) }
  if total < paid { return :over(paid, paid - total) }
  if made == Payment.of(bill) { :paid(paid) } else { :even(paid) }
}

pub fn Standing.is_ticked(self) -> Bool { self is :paid(_) | :even(_) }

pub fn Standing.label(self) -> Text? {
  match self {
    :unpaid => none
    :paid(paid) => "{dollars(paid)} paid."
    :even(paid) => "{dollars(paid)} paid. The bill has changed since, but its total is the same."
    :pending(paid) => "{dollars(paid)} paid. The bill has changed since, and isn't final yet."
    :short(paid, owed) => "{dollars(paid)} paid, and {dollars(owed)} still owed."
    :over(paid, refund) => "{dollars(paid)} paid, and {dollars(refund)} to give back."
  }
}

// The harm to rule out is a change that hides behind a tick. Whatever has become of a bill since it
// was ticked, it's ticked only if it's final at the same total, and plainly paid only if it charges
// the same for the same things.
pub proof fn a_tick_hides_no_change(ticked: Bill, now: Bill) {
  require Payment.of(ticked) returns _ and standing_of(now, Payment.of(ticked)) returns _

  spec standing = standing_of(now, Payment.of(ticked))
  claim standing.is_ticked() == (now.is_final() and now.total() == ticked.total())
  claim if standing is :paid(_) {
    (now.tax, now.goods + now.fee) == (ticked.tax, ticked.goods + ticked.fee)
      and now.coupon == ticked.coupon
      and now.charges.size == ticked.charges.size
      and every at, charge in now.charges { is_same_line(charge, ticked.charges[at]) }
  }

  claim if now == ticked and now.is_final() { standing == :paid(now.total()) }
}

spec fn is_same_line(first: Charge, second: Charge) -> Bool {
  first.pick.purchase.product.name == second.pick.purchase.product.name
    and first.pick.purchase.count == second.pick.purchase.count
    and first.cents() == second.cents()
}
