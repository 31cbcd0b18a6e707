// The screen that splits the receipt between the customers.
import icons { Icon }
import widgets/dialog
import ../reading/prices { read_percent, read_price }
import ../rules/bill { Bill, Rates, so_far }
import ../rules/bill_text { bill_text }
import ../rules/coupon { Coupon }
import ../rules/money { dollars }
import ../rules/payment { Standing }
import ../state
import ./bill_slip { Slip }
import ./clipboard
import ./number_field { NumberField, Objection }
import ./person { Initials }

pub view Bills() {
  var printing: Int? = none
  live printed = state.bills.first_where(it => it.customer == @printing)

  // No customer's printout may have another's bill behind it.
  <div class="screen" class.no-print={@printed is not none}>
    <div class="screen-title no-print">
      <hgroup>
        <h2>"What each customer owes"</h2>
        <p>"You pay once for the cart, and each bill charges for just what's in its bag."</p>
      </hgroup>
    </div>
    <div class="top"><RatesPanel rates={state.ledger.rates}/><ReceiptPanel/></div>
    if state.bills.is_empty() {
      <div class="empty panel">
        <Icon name={icons.receipt}/>
        <h2>"No bills yet"</h2>
        <p>"Each customer that you add under Messages gets a bill here."</p>
      </div>
    }
    <div class="cards">
      for bill in state.bills {
        <BillCard bill={bill} on.print={@printing = bill.customer}/>
      }
    </div>
  </div>
  if @printed is some(bill) { <Printout bill={bill} on.close={@printing = none}/> }
}

const sum_advice = "Write dollars and whole cents, like 5.50. It can't be negative."

const percent_advice =
  "Write a percentage with up to three decimals, like 8.25. It can't be negative."

// A blank field is zero.
view RatesPanel(rates: Rates) {
  <section class="panel rates no-print">
    <h3>"Tax and fee, for everyone"</h3>
    <div class="fields">
      <NumberField
        label="Tax rate, %"
        saved={rates.tax.text().without_trailing_zeros()}
        read={read_percent}
        advice={percent_advice}
        on.enter={state.set_rates(Rates { ..state.ledger.rates, tax: value else 0 })}
      />
      <NumberField
        label="Flat fee, $"
        saved={rates.flat_fee.text()}
        read={read_price}
        advice={sum_advice}
        on.enter={state.set_rates(Rates { ..state.ledger.rates, flat_fee: value else 0 })}
      />
      <NumberField
        label="+ % of goods"
        saved={rates.fee_on_goods.text().without_trailing_zeros()}
        read={read_percent}
        advice={percent_advice}
        on.enter={state.set_rates(Rates { ..state.ledger.rates, fee_on_goods: value else 0 })}
      />
    </div>
  </section>
}

view ReceiptPanel() {
  <section class="panel receipt">
    <h3>"The receipt"</h3>
    <dl class="figures">
      <div>
        <dt>"The register should charge"</dt>
        <dd>{so_far(state.register.charge, state.register.is_final)}</dd>
      </div>
      <div><dt>"Your fees"</dt><dd>{so_far(state.register.fees, state.register.is_final)}</dd></div>
    </dl>
    <div class="check">
      <CouponField coupon={state.ledger.coupon}/>
      <NumberField
        label="Receipt's total, $"
        saved={state.ledger.receipt?.text() else ""}
        read={read_price}
        advice={sum_advice}
        on.enter={state.set_receipt(value)}
      />
      <p class="verdict" role="status">
        if state.ledger.receipt is some(total) { {state.register.compare(total)} }
      </p>
    </div>
    <CouponNotice coupon={state.ledger.coupon}/>
  </section>
}

fn read_coupon(text: Str, bills: [Bill]) -> Coupon? {
  Coupon.shared(try read_price(text), bills) catch refusal {
    fail Objection { reason: refusal.reason() }
  }
}

view CouponField(coupon: Coupon) {
  <NumberField
    label="Coupon, $"
    saved={if coupon.amount == 0 { "" } else { coupon.amount.text() }}
    read={read_coupon(_, state.bills)}
    advice={sum_advice}
    on.enter={state.set_coupon(value else Coupon())}
  />
}

// The shares don't follow the goods, so it's for the shopper to say when they should.
view CouponNotice(coupon: Coupon) {
  live unused = coupon.unused(state.bills)
  live again = coupon.shared_again(state.bills)

  if @unused > 0 or @again is not none {
    <div class="notice">
      <p class="warning">
        "The goods have changed since the coupon was shared."
        if @unused > 0 { " {dollars(@unused)} of it comes off no bill." }
      </p>
      if @again is some(fresh) {
        <button class="small no-print" on.click={state.set_coupon(fresh)}>"Share it again"</button>
      }
    </div>
  }
}

view BillCard(bill: Bill, on.print) {
  live standing = state.ledger.standing(bill)

  <article class="panel bill">
    <header>
      <Initials id={bill.customer}/>
      <h3>{bill.name}</h3>
      <button
        class="no-print"
        aria-label="Copy {bill.name}'s bill"
        on.click={clipboard.copy_text(bill_text(bill, @standing))}
      >
        <Icon name={icons.copy_icon}/>"Copy"
      </button>
      <button class="no-print" aria-label="Print {bill.name}'s bill" on.click={on.print()}>
        <Icon name={icons.printer}/>"Print"
      </button>
    </header>
    <Slip bill={bill} standing={@standing} has_fields={true}/>
    <PaidTick bill={bill} standing={@standing}/>
  </article>
}

// This stays until she closes it, since a phone may go on printing after `print` has returned.
view Printout(bill: Bill, on.close) {
  task print {
    await next_draw()
    Window.print()
  }

  <dialog.Dialog aria-label="{bill.name}'s printout" on.close={on.close()}>
    <div class="printout">
      <header>
        <h3>"Bill for {bill.name}"</h3>
        <button class="no-print" on.click={on.close()}>"Close"</button>
      </header>
      <Slip bill={bill} standing={state.ledger.standing(bill)} has_fields={false}/>
    </div>
  </dialog.Dialog>
}

view PaidTick(bill: Bill, standing: Standing) {
  <footer class="no-print">
    <label class.muted={not bill.is_final()}>
      <input
        type="checkbox"
        aria-label="Paid by {bill.name}"
        checked={standing.is_ticked()}
        disabled={not bill.is_final()}
        on.change={if checked { state.pay(bill) } else { state.forget_payment(bill.customer) }}
      />
      if bill.is_final() { "Paid in full" } else { "Paid in full (once it's final)" }
    </label>
    // There's no tick to take back, once the bill has changed.
    if standing != :unpaid and not standing.is_ticked() {
      <button
        class="ghost small"
        aria-label="Forget the payment by {bill.name}"
        on.click={state.forget_payment(bill.customer)}
      >
        "Forget the payment"
      </button>
    }
  </footer>
}
