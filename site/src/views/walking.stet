// The screen that the shopper carries through the store.
import icons { Icon }
import ../rules/checklist { Progress }
import ../rules/notes { notes_beside, notices_of }
import ../rules/walk { Aisle, Stop, by_aisle, walk_text }
import ../state
import ./clipboard
import ./person { Initials }
import ./quotes { Quotes }
import ./ticks { Changed, Strays }

fn progress_at(stop: Stop) -> Progress { state.cart.at_stop(stop, state.held) }
fn is_picked(stop: Stop) -> Bool { progress_at(stop) == :done }

pub view Walk(on.questions) {
  live picked = state.stops.count(stop => is_picked(stop))

  <div class="screen">
    if not state.stops.is_empty() or not state.notes.is_empty() { <Heading picked={@picked}/> }
    <Notices/>
    if state.stops.is_empty() {
      <div class="empty panel">
        <Icon name={icons.footprints}/>
        <h2>"Nothing to pick up yet"</h2>
        <p>"Once there are messages, everything in them is listed here, aisle by aisle."</p>
      </div>
    }
    if state.question_count > 0 {
      <p class="pending">
        <span>
          "{state.question_count.with_noun("question", "questions")} could still change this list."
        </span>
        <button class="small no-print" on.click={on.questions()}>"See questions"</button>
      </p>
    }
    <Strays
      strays={state.cart.strays(state.picks, state.held)}
      on.remove={state.set_in_cart(value, none)}
    />
    <ol class="route">
      for aisle in by_aisle(state.stops) { <AisleStops aisle={aisle}/> }
    </ol>
    if @picked > 0 and @picked == state.stops.size {
      <p class="finish">
        <Icon name={icons.party_popper}/>"That's the whole list. On to the bags!"
      </p>
    }
    <SoldOut/>
  </div>
}

view Heading(picked: Int) {
  <div class="screen-title">
    <hgroup>
      <h2>"One walk for everyone"</h2>
      <p class="tally">"{picked} of {state.stops.size} in the cart"</p>
    </hgroup>
    <button class="no-print" on.click={clipboard.copy_text(walk_text(state.stops, state.notes))}>
      <Icon name={icons.copy_icon}/>"Copy"
    </button>
    <button class="no-print" on.click={Window.print()}><Icon name={icons.printer}/>"Print"</button>
  </div>
  <progress
    class="no-print"
    aria-label="In the cart"
    value={picked}
    max={state.stops.size}
  ></progress>
}

view Notices() {
  live notices = notices_of(state.notes)

  if not @notices.is_empty() {
    <aside class="notes panel" aria-label="Notes">
      for notice in @notices {
        <section>
          <Initials id={notice.customer} is_small={true}/>
          <h4>{notice.name}</h4>
          for at, quote in notice.quotes key at { <q>{quote.words}</q> }
        </section>
      }
    </aside>
  }
}

view AisleStops(aisle: Aisle) {
  <li class="aisle" class.passed={aisle.stops.all(stop => is_picked(stop))}>
    <h3>{aisle.name}</h3>
    <ul class="panel">
      for stop in aisle.stops key stop.product.id { <StopRow stop={stop}/> }
    </ul>
  </li>
}

view StopRow(stop: Stop) {
  <li class="stop" class.picked={is_picked(stop)}>
    <label>
      <input
        type="checkbox"
        aria-label="Picked {stop.product.name}"
        checked={is_picked(stop)}
        on.change={state.set_in_cart(stop.product.id, if checked { stop.total() } else { none })}
      />
      <span class="name">{stop.product.name}</span>
      <Changed progress={progress_at(stop)}/>
      <b class="total">{stop.product.packages_label(stop.total())}</b>
    </label>
    <div class="shares">
      for at, pick in stop.picks key at {
        <p>
          <Initials id={pick.customer} is_small={true}/>
          <span>
            <span class="share">"{pick.purchase.count} for {pick.name}"</span>" "
            <Quotes history={pick.history}/>
            for index, note in notes_beside(state.notes, pick) key index {
              " " <q class="note">{note.quote.words}</q>
            }
          </span>
        </p>
      }
    </div>
    <button
      class="ghost small no-print"
      aria-label="{stop.product.name}: sold out"
      disabled={progress_at(stop) != :not_yet}
      on.click={state.set_sold_out(stop.product.id, true)}
    >
      "Sold out?"
    </button>
  </li>
}

view SoldOut() {
  for id in state.trip.sold_out {
    product = state.trip.store.product(id) else continue
    <p class="row">
      <span class="badge danger">"Sold out"</span>
      {product.name}
      <button
        class="small end no-print"
        aria-label="Found {product.name}"
        on.click={state.set_sold_out(id, false)}
      >
        "Found it"
      </button>
    </p>
  }
}
