// Steps that the page tests share.
import test_tabs { BrowserTab, open_tab }

// Opens the page with the sample store, and no customers.
pub fn empty_trip() -> BrowserTab {
  tab = open_tab("/")
  for name in ["Ana", "Ben", "Priya"] {
    tab.click("More for {name}")
    tab.click("Remove customer")
  }

  tab
}

pub fn add_customer(tab: BrowserTab, name: Str, message: Str) {
  tab.click("Add a customer")
  tab.type("Name", name)
  tab.click("Save")
  add_message(tab, message)
}

pub fn add_message(tab: BrowserTab, message: Str) {
  tab.type("New message", message)
  tab.click("Add message")
}
