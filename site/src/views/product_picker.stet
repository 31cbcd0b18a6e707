// Lets the shopper say which of the store's products some words mean.
import text_search
import widgets/combobox
import widgets/dialog
import ../rules/line { Item }
import ../state

pub view ProductPicker(customer: Int, item: Item, on.close) {
  var query = ""
  var remembers = false
  live likely = state.catalog.similar_to(item.name)
  live products = state.trip.store.products.sorted_by(it => (not @likely.has(it.id), copy it.name))
  live matches = @products.filter(
    it => text_search.contains("{it.name} {it.nicknames.join(" ")}", @query.trim())
  )

  fn pick(id: Int) {
    state.choose_product(
      customer,
      item.quote,
      id,
      if @remembers { item.name.full_label() } else { none },
    )
    on.close()
  }

  <dialog.Dialog aria-label="Choose a product" on.close={on.close()}>
    <div class="stack">
      <h2>"Which product is this?"</h2>
      <q>{item.quote.words}</q>
      // A name that already means something can't be given to a second product.
      if state.catalog.find(item.name) is not :certain(_) {
        <label>
          <input type="checkbox" checked={edit @remembers}/>
          "Remember what “{item.name.full_label()}” means, for every customer"
        </label>
      }
      <combobox.Combobox
        aria-label="Find a product"
        placeholder="Find a product"
        autofocus
        mode={:always_open}
        text={@query}
        options={@matches}
        no_options="Nothing matches. You can add it under Store."
        on.input={@query = value}
        on.pick={pick(value.id)}
      >
        view row(product) {
          <span>{product.name}</span><small class="muted">{product.package_label()}</small>
        }
      </combobox.Combobox>
      <button type="button" on.click={on.close()}>"Cancel"</button>
    </div>
  </dialog.Dialog>
}
