// The fields on a bill's line, for its weight and for a price that's missing.
import ../reading/prices { read_price, read_weight }
import ../reading/product_row { Mistake }
import ../rules/bill { Charge }
import ../rules/cost { Weighing, Weight }
import ../rules/measure { Unit }
import ../rules/money { Basis, Tag }
import ../rules/product { Product }
import ../state
import ./number_field { NumberField }

pub view ChargeFields(charge: Charge) {
  if charge.cost == :needs_price {
    <PriceForm
      key={charge.pick.purchase.product.id}
      product={charge.pick.purchase.product}
      customer={charge.pick.name}
      first={charge.tag.per}
    />
  } else if charge.tag.per.unit is some(unit) {
    <WeightField charge={charge} unit={unit}/>
  }
}

view WeightField(charge: Charge, unit: Unit) {
  fn save(entered: Weight?) {
    (product, count) = (charge.pick.purchase.product.id, charge.pick.purchase.count)
    state.weigh(charge.pick.customer, product, entered.map(weight => Weighing {
      count,
      weight,
      unit,
    }))
  }

  <div class="weight no-print">
    <NumberField
      label="Weight in {unit.singular}"
      aria-label="Weight in {unit.singular} of {charge.pick.purchase.product.name} for {charge.pick.name}"
      saved={charge.weighed?.number_in(unit) else ""}
      read={read_weight}
      advice="Write a weight above zero with up to three decimals, like 2.5."
      on.enter={save(value)}
    />
  </div>
}

view PriceForm(product: Product, customer: Str, first: Basis) {
  var typed = ""
  var per = first
  var problem = ""

  fn save() {
    price = read_price(@typed) else {
      @problem = Mistake.bad_price.advice
      return
    }

    state.set_tag(product.id, Tag { ..state.trip.store.tag_of(product.id), price, per: @per })
  }

  <form class="no-print" on.submit={save()}>
    <input
      inputmode="decimal"
      aria-label="Price of {product.name} for {customer}"
      placeholder="Price, $"
      value={edit @typed}
    />
    <select aria-label="Unit of {product.name} for {customer}" value={edit @per}>
      for basis in Basis.all { <option value={basis.name}>"a {basis.name}"</option> }
    </select>
    <button
      aria-label="Save the price of {product.name} for {customer}"
      disabled={@typed.is_blank()}
    >
      "Save"
    </button>
    if not @problem.is_empty() { <p class="danger" role="alert">{@problem}</p> }
  </form>
}
