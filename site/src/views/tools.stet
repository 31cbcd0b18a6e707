// The buttons in the page's header.
import icons { Icon }
import widgets/dialog
import widgets/menus
import ../state

pub action ask_to_start_over() {
  skip if running

  detail = "This clears the customers, their messages, their bills and your ticks. Your store, prices, tax rate and fee are kept."
  if await dialog.confirm(
    "Start a new trip?",
    detail,
    accept: "Clear this trip",
    is_destructive: true,
  ) {
    state.start_new_trip()
  }
}

action ask_to_empty_store() {
  skip if running

  detail = "You can then add or import your own."
  if await dialog.confirm(
    "Remove every product?",
    detail,
    accept: "Remove them",
    is_destructive: true,
  ) {
    state.remove_all_products()
  }
}

pub view Tools() {
  <button
    class="ghost icon"
    aria-label="Undo"
    data-tip="Undo"
    disabled={not state.can_undo}
    on.click={state.undo_change()}
  >
    <Icon name={icons.undo_2}/>
  </button>
  <button
    class="ghost icon"
    aria-label="Redo"
    data-tip="Redo"
    disabled={not state.can_redo}
    on.click={state.redo_change()}
  >
    <Icon name={icons.redo_2}/>
  </button>
  <menus.Menu class="ghost icon" aria-label="More">
    view label() { <Icon name={icons.ellipsis_vertical}/> }
    <menus.MenuItem on.click={ask_to_start_over()}>"Start a new trip"</menus.MenuItem>
    <menus.MenuItem on.click={ask_to_empty_store()}>"Empty the store"</menus.MenuItem>
  </menus.Menu>
}
