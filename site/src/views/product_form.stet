// The dialog for adding a product, or changing one.
import widgets/dialog
import ../reading/product_row { ProductRow }
import ../rules/amount { Container }
import ../rules/money { Basis }
import ../state

// `id` is none for a new product.
pub view ProductForm(id: Int?, first: ProductRow, on.close) {
  var row = first
  var problem = ""

  fn save() {
    (product, tag) = (@row.to_product(id else 0), @row.to_tag()) catch mistake {
      @problem = mistake.advice
      return
    }

    if state.trip.store.product_named(product.name) is some(other) and other.id != id {
      @problem = "The store already has {other.name}."
      return
    }

    state.save_product(product, tag)
    on.close()
  }

  // A stray click outside mustn't throw away a half-filled form.
  <dialog.AlertDialog aria-label="Product" on.close={on.close()}>
    <form on.submit={save()}>
      <h2>
        if id is none { "A new product" } else { {first.name} }
      </h2>
      <div class="pairs">
        <label>"Product name" <input autofocus value={edit @row.name}/></label>
        <label>"In aisle" <input list="aisles" value={edit @row.aisle}/></label>
        <label>
          "Package size" <input placeholder="2 lb, 500 ml, 12 ct" value={edit @row.size}/>
        </label>
        <label>
          "Comes in"
          <select value={edit @row.container}>
            <option value="">"nothing, it's loose"</option>
            for container in Container.all {
              <option value={container.name}>"a {container.name}"</option>
            }
          </select>
        </label>
        <label>
          "Size of one piece"
          <input
            aria-label="Size of one piece"
            placeholder="Not known"
            value={edit @row.piece_size}
          />
          <small>"Such as 6 oz. Without it, a weight is never turned into a count."</small>
        </label>
        <label>
          "“Two of them” means"
          <select value={edit @row.counted_by}>
            <option value="pieces">"two pieces, like eggs"</option>
            <option value="packages">"two packages, like milk"</option>
          </select>
        </label>
        <label>
          "Price in dollars"
          <input inputmode="decimal" placeholder="None yet" value={edit @row.price}/>
        </label>
        <label>
          "Priced by the"
          <select value={edit @row.priced_by}>
            for basis in Basis.all { <option value={basis.name}>{basis.name}</option> }
          </select>
        </label>
      </div>
      <label>
        <input
          type="checkbox"
          checked={@row.taxed == "yes"}
          on.change={@row.taxed = if checked { "yes" } else { "no" }}
        />
        "Taxed"
      </label>
      <datalist id="aisles">
        for aisle in state.trip.store.aisles { <option value={aisle}></option> }
      </datalist>
      <label>
        "Customers also call it" <input placeholder="spuds, taters" value={edit @row.nicknames}/>
      </label>
      if not @problem.is_empty() { <p class="danger" role="alert">{@problem}</p> }
      <footer>
        <button type="button" on.click={on.close()}>"Cancel"</button>
        <button class="primary">"Save"</button>
      </footer>
    </form>
  </dialog.AlertDialog>
}
