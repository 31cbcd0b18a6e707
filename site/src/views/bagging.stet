// The screen for sorting the cart into one bag for each customer.
import icons { Icon }
import ../rules/bag { Bag, Pick }
import ../rules/checklist { Checklist, Progress }
import ../rules/held_back { held_back }
import ../state
import ./person { Initials }
import ./quotes { HeldWords, Quotes }
import ./ticks { Changed, Strays }

pub view Bags() {
  <div class="screen">
    if state.bags.is_empty() {
      <div class="empty panel">
        <Icon name={icons.shopping_bag}/>
        <h2>"No bags yet"</h2>
        <p>"Each customer that you add under Messages gets a bag here."</p>
      </div>
    } else {
      <div class="screen-title no-print">
        <hgroup>
          <h2>"A bag for each"</h2>
          <p>"Every package goes in just one bag, so nothing has to be split."</p>
        </hgroup>
        <button on.click={Window.print()}><Icon name={icons.printer}/>"Print"</button>
      </div>
      <div class="bags">
        for filled in state.bags key filled.customer.id { <PaperBag bag={filled}/> }
      </div>
    }
  </div>
}

view PaperBag(bag: Bag) {
  live picks = bag.picks()
  live packed: Checklist = state.packed.get(bag.customer.id) else Checklist {}
  live done = @picks.count(pick => @packed.of_pick(pick) == :done)
  live strays = @packed.strays(@picks, bag.held_products())
  live waiting = held_back(bag)

  <article class="bag">
    <header>
      <Initials id={bag.customer.id}/>
      <h3>{bag.customer.name}</h3>
      if @done > 0 and @done == @picks.size and @strays.is_empty() and @waiting.is_empty() {
        <span class="tally stamp">"Ready"</span>
      } else {
        <span class="tally">"{@done} of {@picks.size} packed"</span>
      }
    </header>
    <div class="slip">
      <Strays strays={@strays} on.remove={state.set_packed(bag.customer.id, value, none)}/>
      if @picks.is_empty() { <p class="muted">"Nothing to pack yet."</p> }
      for pick in @picks key pick.purchase.product.id {
        <PickRow pick={pick} progress={@packed.of_pick(pick)}/>
      }
      if not @waiting.is_empty() {
        <div class="extra waiting">
          <h4 class="warning">"Waiting for an answer"</h4>
          for at, held in @waiting key at { <HeldWords held={held}/> }
        </div>
      }
      if not bag.order.notes.is_empty() {
        <div class="extra notes">
          <h4>"Also said"</h4>
          for at, note in bag.order.notes key at { <q>{note.words}</q> }
        </div>
      }
    </div>
  </article>
}

view PickRow(pick: Pick, progress: Progress) {
  live product = pick.purchase.product

  <label class.packed={progress == :done}>
    <input
      type="checkbox"
      aria-label="Packed {@product.name} for {pick.name}"
      checked={progress == :done}
      on.change={state.set_packed(
        pick.customer,
        @product.id,
        if checked { pick.purchase.count } else { none },
      )}
    />
    <span class="name">{@product.name}</span>
    <b class="total">{@product.packages_label(pick.purchase.count)}</b>
    <span class="words"><Quotes history={pick.history}/><Changed progress={progress}/></span>
  </label>
}
