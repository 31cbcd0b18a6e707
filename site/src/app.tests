import test_tabs { css, open_tab }
import ./steps { add_customer, add_message, empty_trip }

with test_tabs

test "changes can be undone and redone, and outlast a reload" {
  tab = empty_trip()
  add_customer(tab, "Cy", "2 limes")
  add_message(tab, "rice")
  tab.click("Undo")
  expect tab.texts(css(".bubble")) == ["2 limes"]
  tab.click("Redo")
  tab.reload()
  expect tab.texts(css(".bubble")) == ["2 limes", "rice"]
}

test "two tabs keep each other's work, and neither can undo past it" {
  first = empty_trip()
  add_customer(first, "Cy", "2 limes")
  second = open_tab("/")
  first.type("New message", "eggs")
  add_message(second, "rice")
  expect first.is_disabled("Undo")
  first.click("Add message")
  expect second.texts(css(".bubble")) == ["2 limes", "rice", "eggs"]
}
