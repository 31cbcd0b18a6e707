// Parts that the walk and the bags share.
import ../rules/checklist { Progress }
import ../rules/line { Mention }
import ../state

pub view Quotes(history: [Mention]) {
  <span class="muted quotes">
    for at, mention in history key at {
      if mention.change is :add(_) { " + " } else if at > 0 { " → " }
      <q>{mention.words()}</q>
    }
  </span>
}

// Speaks up if the order has changed since the item was ticked off.
pub view Changed(progress: Progress) {
  match progress {
    :short(count) => <span class="badge danger changed">"Changed: {count} more"</span>
    :over(count) => <span class="badge danger changed">"Changed: take {count} out"</span>
    :not_yet | :done => {}
  }
}

// Things that were ticked off and then dropped from the order.
pub view Strays(strays: [(Int, i128)], on.remove: Int) {
  for (id, count) in strays key id {
    product = state.trip.store.product(id) else continue
    <div class="stray">
      <span>"{product.name}: no longer wanted. Take out {product.packages_label(count)}."</span>
      <button class="small" aria-label="Took out {product.name}" on.click={on.remove(id)}>
        "Done"
      </button>
    </div>
  }
}
