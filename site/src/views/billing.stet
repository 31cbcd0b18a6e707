// The screen that splits the receipt between the customers.
import icons { Icon }
import ../rules/bill { Bill, Percent, Rates }
import ../rules/money { Dollars }
import ../state
import ./bill_slip { Slip }
import ./person { Initials }

pub view Bills() {
  <div class="screen">
    <div class="screen-title no-print">
      <hgroup>
        <h2>"What each customer owes"</h2>
        <p>"You pay once for the cart, and each bill charges for just what's in its bag."</p>
      </hgroup>
    </div>
    <div class="cards"><RatesPanel rates={state.ledger.rates}/></div>
    if state.bills.is_empty() {
      <div class="empty panel">
        <Icon name={icons.receipt}/>
        <h2>"No bills yet"</h2>
        <p>"Each customer that you add under Messages gets a bill here."</p>
      </div>
    }
    <div class="cards">
      for bill in state.bills { <BillCard bill={bill}/> }
    </div>
  </div>
}

// A blank field is zero.
view RatesPanel(rates: Rates) {
  live tax: Percent? = rates.tax
  live flat_fee: Dollars? = rates.flat_fee
  live fee_on_goods: Percent? = rates.fee_on_goods

  <section class="panel rates no-print">
    <h3>"Tax and fee, for everyone"</h3>
    <div class="fields">
      <label>
        "Tax rate, %"
        <input
          inputmode="decimal"
          value={@tax}
          on.change={state.set_rates(Rates { ..state.ledger.rates, tax: value else 0 })}
        />
      </label>
      <label>
        "Flat fee, $"
        <input
          inputmode="decimal"
          value={@flat_fee}
          on.change={state.set_rates(Rates { ..state.ledger.rates, flat_fee: value else 0 })}
        />
      </label>
      <label>
        "Plus % of goods"
        <input
          inputmode="decimal"
          value={@fee_on_goods}
          on.change={state.set_rates(Rates { ..state.ledger.rates, fee_on_goods: value else 0 })}
        />
      </label>
    </div>
  </section>
}

view BillCard(bill: Bill) {
  <article class="panel bill">
    <header>
      <Initials id={bill.customer}/>
      <h3>{bill.name}</h3>
    </header>
    <Slip bill={bill}/>
  </article>
}
