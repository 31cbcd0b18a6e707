// A table that follows each item from the customer's words to whole packages.
import fields
import icons { Icon }
import extra/data_table
import widgets/menus
import ../rules/bag { Bag, Entry }
import ../rules/customer { Customer }
import ../rules/order { Order }
import ../rules/questions { leave_off }
import ../rules/trace { fate_of, replaced_amounts, working }
import ../state
import ./product_picker { ProductPicker }

// A row is an entry's position in the bag.
data Row { at: Size }
Row is fields.Fields

// `lit` is the entry that the pointer is on, here or in the messages.
pub view Stages(bag: Bag, edit lit: Size?) {
  live columns = [
    stage("words", "Their words"), stage("corrected", "After corrections"),
    stage("product", "Product"), stage("packages", "Packages"), data_table.actions_column("Change"),
  ]
  live rows = List.filled_by(bag.entries.size, at => Row { at })
  live table = data_table.table(@rows, row => "{row.at}", @columns, is_paged: false)

  <data_table.Table
    table={@table}
    label="{bag.customer.name}'s order"
    empty="Items will appear here as you add messages."
    class="stages"
    on.pointerleave={@lit = none}
  >
    view row(index, row) {
      <data_table.TableRow
        table={@table}
        index={index}
        row={row}
        class.lit={@lit == row.record.at}
        on.pointerenter={@lit = row.record.at}
      >
        view cell(record, field) {
          entry = bag.entries.get(record.at) else return
          match field {
            "words" => <Words entry={entry}/>
            "corrected" => <Corrected entry={entry}/>
            "product" => <Matched entry={entry}/>
            "packages" => <Rounded entry={entry}/>
            else => <ItemMenu customer={bag.customer} entry={entry}/>
          }
        }
      </data_table.TableRow>
    }
  </data_table.Table>
  <Leftovers order={bag.order}/>
}

fn stage(field: Str, label: Str) -> data_table.Column {
  data_table.column(field, label, cell_class: "wrap", has_data: false)
}

view Words(entry: Entry) {
  <div class="cell words">
    for at, mention in entry.history() key at {
      <q class.muted={fate_of(mention, entry) == :superseded}>{mention.words()}</q>
    }
  </div>
}

view Corrected(entry: Entry) {
  <div class="cell corrected">
    <span>
      for at, replaced in replaced_amounts(entry) key at { <del>{replaced.label()}</del>" → " }
      amount = entry.lines().map(it => it.amount_label()).join(" + ")
      if entry.line.is_canceled { <del>{amount}</del> } else { <b>{amount}</b> }
    </span>
    <small>
      first = entry.line.history[0].label
      latest = entry.line.item.name.label
      if first != latest { <del>{first}</del>" → " }
      {latest}
    </small>
  </div>
}

view Matched(entry: Entry) {
  <div class="cell matched">
    if entry.product() is some(product) {
      <span>{product.name}</span>
      <small>{product.package_label()}</small>
    } else {
      <span class="muted">"—"</span>
    }
  </div>
}

view Rounded(entry: Entry) {
  <div class="cell rounded">
    match entry.outcome {
      :buy(purchase) => {
        <b class="bought">{purchase.product.packages_label(purchase.count)}</b>
        <small>{working(purchase)}</small>
      }
      :canceled => <span class="badge">"Taken off"</span>
      :unmatched => <span class="badge warning">"Which product?"</span>
      :sold_out(_) => <span class="badge danger">"Sold out"</span>
      :unmeasured(_, _) => <span class="badge warning">"How many?"</span>
    }
  </div>
}

// Lets the shopper overrule the page, or herself.
view ItemMenu(customer: Customer, entry: Entry) {
  var is_picking = false
  live quotes = entry.history().map(it => it.quote)

  <menus.Menu class="ghost icon small" aria-label="Change {entry.line.item.name.label}">
    view label() { <Icon name={icons.ellipsis}/> }
    <menus.MenuItem disabled={entry.line.is_canceled} on.click={@is_picking = true}>
      "Choose the product"
    </menus.MenuItem>
    <menus.MenuItem
      disabled={entry.line.is_canceled}
      on.click={state.decide(customer.id, leave_off(entry).quotes, leave_off(entry).decision)}
    >
      "Leave it off"
    </menus.MenuItem>
    <menus.MenuItem
      disabled={not customer.answers.any(it => @quotes.has(it.quote))}
      on.click={state.forget_answers(customer.id, @quotes)}
    >
      "Forget my answers"
    </menus.MenuItem>
  </menus.Menu>
  if @is_picking {
    <ProductPicker customer={customer.id} item={entry.line.item} on.close={@is_picking = false}/>
  }
}

// The words that have no row in the table.
view Leftovers(order: Order) {
  for at, doubt in order.doubts key at {
    <p class="leftover">
      <q>{doubt.request.quote.words}</q>
      <span class="badge warning">"Not applied: see Questions"</span>
    </p>
  }
  for at, note in order.notes key at {
    <p class="leftover"><q>{note.words}</q><span class="badge">"Kept as a note"</span></p>
  }
}
