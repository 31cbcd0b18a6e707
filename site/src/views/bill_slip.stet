// A bill's lines and sums.
import fields
import extra/data_table
import ../rules/bill { Bill, Charge }
import ../rules/money { dollars }
import ../rules/payment { Standing }
import ./charge_fields { ChargeFields }
import ./quotes { HeldWords, Quotes }

// A row is a line's position in the bill.
data Row { at: Size, product: Int }
Row is fields.Fields

pub view Slip(bill: Bill, standing: Standing, has_fields: Bool) {
  if bill.charges.is_empty() {
    <p class="muted">"There's nothing in this bag."</p>
  } else {
    <Lines bill={bill} has_fields={has_fields}/>
  }
  if not bill.waiting.is_empty() { <Waiting bill={bill}/> }
  <dl class="sums">
    <div><dt>"Goods"</dt><dd>{dollars(bill.goods)}</dd></div>
    if bill.coupon_label() is some(label) { <div><dt>"Coupon"</dt><dd>{label}</dd></div> }
    <div><dt>"Tax"</dt><dd>{dollars(bill.tax)}</dd></div>
    <div><dt>"Fee"</dt><dd>{dollars(bill.fee)}</dd></div>
    <div class="total"><dt>"Total"</dt><dd>{bill.total_label()}</dd></div>
  </dl>
  if not bill.is_final() {
    <ul class="reasons warning" aria-label="Why it isn't final">
      for at, reason in bill.reasons() key at { <li>{reason}</li> }
    </ul>
  }
  if standing.label() is some(label) {
    <p class="standing" class.changed-since={standing is not :paid(_)}>{label}</p>
  }
}

view Lines(bill: Bill, has_fields: Bool) {
  live columns = [
    data_table.column("item", "In the bag", cell_class: "wrap", has_data: false),
    data_table.column("cost", "Cost", width: 120, numeric: true, has_data: false),
  ]
  live rows = List.filled_by(bill.charges.size, at => Row {
    at,
    product: bill.charges[at].pick.purchase.product.id,
  })

  live table = data_table.table(@rows, row => "{row.product}", @columns, is_paged: false)

  <data_table.Table table={@table} label="{bill.name}'s bill" cards={false} class="lines">
    view cell(row, field) {
      charge = bill.charges.get(row.at) else return
      match field {
        "item" => <Item charge={charge} has_fields={has_fields}/>
        else => <b class="cost" class.warning={charge.cost is not :exact(_)}>
          {charge.cost.label()}
        </b>
      }
    }
  </data_table.Table>
}

view Item(charge: Charge, has_fields: Bool) {
  <div class="item">
    <b class="name">{charge.pick.purchase.product.name}</b>
    <span class="packages">{charge.details()}</span>
    <Quotes history={charge.pick.history}/>
    if has_fields { <ChargeFields charge={charge}/> }
  </div>
}

view Waiting(bill: Bill) {
  <div class="waiting">
    <h4 class="warning">"Waiting, and not charged"</h4>
    for at, held in bill.waiting key at {
      <p>
        if held.label() is some(label) { "{label}: " }
        <HeldWords held={held}/>
      </p>
    }
  </div>
}
