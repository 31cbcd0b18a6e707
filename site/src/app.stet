// The frame of the page.
import icons { Icon }
import json { Json }
import site
import storage
import widgets/dialog
import widgets/tabs
import widgets/toasts
import widgets/tooltips
import ./state
import ./views/asking { Questions }
import ./views/bagging { Bags }
import ./views/billing { Bills }
import ./views/customers { Customers }
import ./views/products { Products }
import ./views/tools { Tools }
import ./views/walking { Walk }

const config = site.Config { base: "./" }

table Screen | title: Str  | icon: icons.Drawing {
  messages   | "Messages"  | icons.messages_square
  questions  | "Questions" | icons.circle_question_mark
  walk       | "Walk"      | icons.footprints
  bags       | "Bags"      | icons.shopping_bag
  bills      | "Bills"     | icons.receipt
  store      | "Store"     | icons.store
}

Screen is Json

// A phone may reload the page in the middle of the store, so each tab remembers its screen.
live screen = storage.slot("screen", Screen.messages, area: :session)

fn show(next: Screen) {
  @screen.set(next)
  Window.scroll_to("top")
}

view Page() {
  <div id="top"></div>
  <header class="awning no-print">
    <h1><Icon name={icons.shopping_basket}/>"Picklist"</h1>
    <tabs.Tabs
      id="screens"
      class="screens"
      aria-label="Steps"
      items={Screen.all}
      selected={@screen.value}
      on.select={show(value)}
    >
      view label(it) {
        <Icon name={it.icon}/>
        <span>{it.title}</span>
        if it == :questions and state.question_count > 0 {
          <span class="count">"{state.question_count}"</span>
        }
      }
    </tabs.Tabs>
    <div class="tools"><Tools/></div>
  </header>
  <main>
    if state.is_unreadable {
      <p class="unreadable danger" role="alert">
        "What you saved here couldn't be read, so this is the example trip and its store."
      </p>
    }
    <tabs.Panel id="screens">
      match @screen.value {
        :messages => <Customers/>
        :questions => <Questions/>
        :walk => <Walk on.questions={show(:questions)}/>
        :bags => <Bags/>
        :bills => <Bills/>
        :store => <Products/>
      }
    </tabs.Panel>
  </main>
  <dialog.ConfirmDialog/>
  <toasts.ToastList/>
  <tooltips.Tooltips/>
}
