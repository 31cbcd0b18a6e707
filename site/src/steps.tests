// Steps that the page tests share.
import test_tabs { BrowserTab, css, open_tab }

// Opens the page with the sample store, and no customers.
pub fn empty_trip() -> BrowserTab {
  tab = open_tab("/")
  tab.click("Start my own trip")
  tab.click("Clear this trip")
  tab
}

pub fn add_customer(tab: BrowserTab, name: Str, message: Str) {
  tab.click("Add a customer")
  tab.type("Name", name)
  tab.click("Save")
  add_message(tab, message)
}

pub fn add_message(tab: BrowserTab, message: Str) {
  tab.type("New message", message)
  tab.click("Add message")
}

pub fn go_to(tab: BrowserTab, screen: Str) { tab.click(css(".screens span", text: screen)) }

// Opens a screen of a trip that has one customer, called Cy.
pub fn after_message(message: Str, screen: Str) -> BrowserTab {
  tab = empty_trip()
  add_customer(tab, "Cy", message)
  go_to(tab, screen)
  tab
}

pub fn after_messages(messages: [Str], screen: Str) -> BrowserTab {
  tab = after_message(messages[0], "Messages")
  for message in messages[1..] { add_message(tab, message) }
  go_to(tab, screen)
  tab
}

// Reads the last stage of the order that's showing under Messages.
pub fn packages(tab: BrowserTab) -> List<Text> {
  go_to(tab, "Messages")
  tab.texts(css(".rounded > :first-child"))
}

pub fn totals(tab: BrowserTab) -> List<Text> { tab.texts(css(".bill .total dd")) }

pub const coupon_field = "Coupon, $"

// Reads the Coupon line of each bill that has one.
pub fn coupon_lines(tab: BrowserTab) -> List<Text> {
  figures = tab.texts(css(".sums dd"))
  var lines = List<Text>()
  for at, title in tab.texts(css(".sums dt")) {
    if title == "Coupon" { lines.push(figures[at]) }
  }

  lines
}
