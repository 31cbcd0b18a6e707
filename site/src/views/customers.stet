// The screen where each customer's messages are pasted.
import icons { Icon }
import text_search
import unicode
import widgets/dialog
import widgets/menus
import widgets/tabs
import widgets/toasts
import ../rules/bag { Bag }
import ../state
import ./chat { Chat, forget_draft }
import ./person { Initials }
import ./stages { Stages }
import ./tools

var chosen: Int? = none

live shown: Bag? = state.bags.first_where(it => it.customer.id == @chosen) else state.bags.first()

fn add_and_show(name: Str) {
  state.add_customer(name)
  id = state.trip.customers.last()?.id else return
  @chosen = id

  // After an Undo, the id may have been someone else's.
  forget_draft(id)
}

pub view Customers() {
  var is_adding = false

  <div class="screen">
    if state.is_sample { <Welcome/> }
    if @shown is some(bag) {
      <div class="people">
        <tabs.Tabs
          id="customers"
          aria-label="Customers"
          items={state.trip.customers.map(it => it.id)}
          selected={bag.customer.id}
          on.select={@chosen = value}
        >
          view label(id) {
            name = state.trip.customers.first_where(it => it.id == id)?.name else ""
            <Initials id={id}/>{name}
          }
        </tabs.Tabs>
        <button class="ghost" on.click={@is_adding = true}>
          <Icon name={icons.user_plus}/>"Add a customer"
        </button>
      </div>
      <tabs.Panel id="customers"><Desk key={bag.customer.id} bag={bag}/></tabs.Panel>
    } else {
      <div class="empty panel">
        <Icon name={icons.messages_square}/>
        <h2>"Who are you shopping for?"</h2>
        <p>"Add a customer, and paste their messages just as they wrote them."</p>
        <button class="primary" on.click={@is_adding = true}>"Add a customer"</button>
      </div>
    }
  </div>
  if @is_adding {
    <NameDialog
      key="new"
      id={none}
      former=""
      on.save={add_and_show(value)}
      on.close={@is_adding = false}
    />
  }
}

view Welcome() {
  <div class="screen-title">
    <hgroup>
      <h2>"Chatty messages in, one tidy list out"</h2>
      <p>
        "This is an example trip. Add “actually 5 lb of onions” to Ana's messages, and see what changes."
      </p>
    </hgroup>
    <button on.click={tools.ask_to_start_over()}>"Start my own trip"</button>
  </div>
}

view Desk(bag: Bag) {
  var is_renaming = false
  var lit: Size? = none

  fn remove() {
    toasts.show("{bag.customer.name} was removed. Undo brings them back.")
    state.remove_customer(bag.customer.id)
  }

  <div class="desk">
    <section class="panel">
      <header>
        <h2>"What {bag.customer.name} said"</h2>
        <menus.Menu class="ghost icon" aria-label="More for {bag.customer.name}">
          view label() { <Icon name={icons.ellipsis}/> }
          <menus.MenuItem on.click={@is_renaming = true}>"Rename"</menus.MenuItem>
          <menus.MenuItem on.click={remove()}>"Remove customer"</menus.MenuItem>
        </menus.Menu>
      </header>
      <Chat bag={bag} lit={edit @lit}/>
    </section>
    <section class="panel">
      <header><h2>"What that comes to"</h2></header>
      <Stages bag={bag} lit={edit @lit}/>
    </section>
  </div>
  if @is_renaming {
    <NameDialog
      key={bag.customer.id}
      id={bag.customer.id}
      former={bag.customer.name}
      on.save={state.rename_customer(bag.customer.id, value)}
      on.close={@is_renaming = false}
    />
  }
}

// Two customers can't share a name, or their bags could be mixed up.
view NameDialog(id: Int?, former: Str, on.save: Text, on.close) {
  var typed: Text = former
  live name: Text = unicode.trim(@typed)
  live is_taken =
    state.trip.customers.any(it => it.id != id and text_search.equals_no_case(it.name, @name))

  <dialog.Dialog aria-label="Customer" on.close={on.close()}>
    <form
      on.submit={
        on.save(@name)
        on.close()
      }
    >
      <h2>
        if id is none { "A new customer" } else { "Rename this customer" }
      </h2>
      <label>"Name" <input autofocus maxlength="40" value={edit @typed}/></label>
      if @is_taken {
        <p class="danger" role="alert">
          "You already have a {@name}. Add an initial to tell their bags apart."
        </p>
      }
      <footer>
        <button type="button" on.click={on.close()}>"Cancel"</button>
        <button class="primary" disabled={@name.is_empty() or @is_taken}>"Save"</button>
      </footer>
    </form>
  </dialog.Dialog>
}
