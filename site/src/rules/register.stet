// What all the bills come to, to compare with the store's receipt.
import ./bill { Bill }
import ./money { Dollars, dollars }

// `charge` is what the register should ask for. It and the fees are in cents.
pub data Register { charge: i128, fees: i128, is_final: Bool }

pub fn register_of(bills: [Bill]) -> Register {
  claim if every bill in bills { bill.total() returns _ } {
    result.charge + result.fees == bills.sum(it => it.total())
  }

  claim result.charge == bills.sum(it => it.goods + it.tax) - bills.sum(it => it.coupon)
  claim result.fees == bills.sum(it => it.fee)
  claim result.is_final == every bill in bills { bill.is_final() }

  Register {
    charge: bills.sum(it => it.goods - it.coupon + it.tax),
    fees: bills.sum(it => it.fee),
    is_final: bills.all(it => it.is_final()),
  }
}

// Says how far over or under the receipt is.
pub fn Register.compare(self, receipt: Dollars) -> Text {
  excess = receipt.units - @charge
  verdict = match excess.sign() {
    1 => "is {dollars(excess)} over"
    -1 => "is {dollars(-excess)} under"
    else => "matches"
  }

  "The receipt {verdict}{if @is_final { "" } else { " so far" }}."
}
