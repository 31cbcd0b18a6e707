// The frame of the page.
import icons { Icon }
import site
import widgets/toasts
import widgets/tooltips
import ./state
import ./views/customers { Customers }

const config = site.Config { base: "./" }

view Page() {
  <header class="awning no-print">
    <h1><Icon name={icons.shopping_basket}/>"Picklist"</h1>
    <div class="tools">
      <button
        class="ghost icon"
        aria-label="Undo"
        data-tip="Undo"
        disabled={not state.can_undo}
        on.click={state.undo_change()}
      >
        <Icon name={icons.undo_2}/>
      </button>
      <button
        class="ghost icon"
        aria-label="Redo"
        data-tip="Redo"
        disabled={not state.can_redo}
        on.click={state.redo_change()}
      >
        <Icon name={icons.redo_2}/>
      </button>
    </div>
  </header>
  <main><Customers/></main>
  <toasts.ToastList/>
  <tooltips.Tooltips/>
}
