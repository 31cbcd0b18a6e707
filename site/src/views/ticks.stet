// What the walk and the bags say when an order has changed since its tick.
import ../rules/checklist { Progress }
import ../state

// Speaks up if the order has changed since the item was ticked off.
pub view Changed(progress: Progress) {
  match progress {
    :short(count) => <span class="badge danger changed">"Changed: {count} more"</span>
    :over(count) => <span class="badge danger changed">"Changed: take {count} out"</span>
    :waiting => <span class="badge warning changed">"Changed: waiting for an answer"</span>
    :not_yet | :done => {}
  }
}

// Things that were ticked off and then dropped from the order.
pub view Strays(strays: [(Int, i128)], on.remove: Int) {
  for (id, count) in strays key id {
    product = state.trip.store.product(id)
    name = product?.name else "a deleted product"
    <div class="stray">
      <span>
        if product is some(known) {
          "{name}: no longer wanted. Take out {known.packages_label(count)}."
        } else {
          "You ticked off {count} of {name}. Check that it's still wanted."
        }
      </span>
      <button class="small" aria-label="Took out {name}" on.click={on.remove(id)}>"Done"</button>
    </div>
  }
}
