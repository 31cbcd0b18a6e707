// One customer's messages, and the box to paste another into.
import icons { Icon }
import ../rules/bag { Bag }
import ../rules/customer { Customer, Message }
import ../rules/trace { pieces_of }
import ../state

// What's been typed for each customer is kept while the shopper looks at something else.
var drafts = Map<Int, Text>()

pub fn forget_draft(customer: Int) { _ = @drafts.swap_remove(customer) }

pub view Chat(bag: Bag, edit lit: Size?) {
  <div class="chat">
    <ol aria-label="Messages so far" tabindex="-1">
      for at, message in bag.customer.messages {
        <Bubble bag={bag} message={message} number={at + 1} lit={edit @lit}/>
      }
    </ol>
    if not bag.customer.messages.is_empty() { <Legend/> }
    <Composer customer={bag.customer}/>
  </div>
}

view Bubble(bag: Bag, message: Message, number: Int, edit lit: Size?) {
  var rewording: Text? = none

  fn save() {
    text = @rewording.take() else return
    state.reword_message(bag.customer.id, message.id, text.trim())
  }

  <li>
    if @rewording is some(text) {
      <form on.submit={save()} on.keydown.escape={@rewording = none}>
        <textarea aria-label="Message {number}" autofocus value={edit text}></textarea>
        <footer>
          <button type="button" on.click={@rewording = none}>"Cancel"</button>
          <button disabled={text.is_blank()}>"Save"</button>
        </footer>
      </form>
    } else {
      <p class="bubble">
        for at, piece in pieces_of(message, bag) key at {
          if piece.fate is some(fate) {
            <mark
              class={fate.name}
              class.lit={@lit is not none and @lit == piece.entry}
              on.pointerenter={@lit = piece.entry}
              on.pointerleave={@lit = none}
            >
              {piece.text}
            </mark>
          } else {
            {piece.text}
          }
        }
      </p>
      <div class="buttons">
        <button
          class="ghost icon small"
          aria-label="Edit message {number}"
          on.click={@rewording = message.text}
        >
          <Icon name={icons.pencil}/>
        </button>
        <button
          class="ghost icon small"
          aria-label="Delete message {number}"
          on.click={state.remove_message(bag.customer.id, message.id)}
        >
          <Icon name={icons.trash_2}/>
        </button>
      </div>
    }
  </li>
}

view Legend() {
  <p class="legend" aria-hidden="true">
    <mark class="stands">"item"</mark>
    <mark class="correction">"correction"</mark>
    <mark class="superseded">"replaced"</mark>
    <mark class="unclear">"to ask about"</mark>
    <mark class="note">"note"</mark>
  </p>
}

view Composer(customer: Customer) {
  live draft: Text = @drafts.get(customer.id) else ""

  fn add() {
    if @draft.is_blank() { return }
    state.add_message(customer.id, @draft.trim())
    forget_draft(customer.id)
  }

  <form on.submit={add()}>
    <textarea
      aria-label="New message"
      placeholder="Paste a message from {customer.name}"
      value={@draft}
      on.input={@drafts[customer.id] = value}
      on.keydown.enter.prevent={add()}
    ></textarea>
    <footer><button class="primary" disabled={@draft.is_blank()}>"Add message"</button></footer>
  </form>
}
