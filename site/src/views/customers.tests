import test_tabs { css, open_tab, role }
import ../steps { add_customer, add_message, empty_trip, packages }

with test_tabs

test "messages can be added, edited and deleted" {
  tab = empty_trip()
  expect tab.is_visible("Who are you shopping for?")
  add_customer(tab, "Cy", "2 limes")
  add_message(tab, "rice")
  tab.click("Edit message 1")
  tab.type("Message 1", "9 limes")
  tab.press("escape")
  expect tab.texts(css(".bubble")) == ["2 limes", "rice"]

  tab.click("Edit message 1")
  tab.type("Message 1", "3 limes")
  tab.click("Save")
  tab.click("Delete message 2")
  expect tab.texts(css(".bubble")) == ["3 limes"]
}

test "an edit, a deletion and an answer each go to their own customer" {
  tab = empty_trip()
  for name in ["Cy", "Di"] {
    add_customer(tab, name, "2 limes")
    add_message(tab, "3 lemons")
    add_message(tab, "some rice")
  }

  tab.click("Edit message 1")
  tab.type("Message 1", "9 limes")
  tab.click("Save")
  tab.click("Delete message 2")
  tab.click("Change rice")
  tab.click("Leave it off")
  expect packages(tab) == ["9 loose", "Taken off"]
  tab.click(role(:tab, "Cy"))
  expect packages(tab) == ["2 loose", "3 loose", "1 × 2 lb bag"]
}

test "Enter adds a message once, and never a blank one" {
  tab = empty_trip()
  add_customer(tab, "Cy", "2 limes")
  tab.type("New message", "rice")
  tab.press_in("New message", "enter")
  tab.press_in("New message", "enter")
  expect tab.texts(css(".bubble")) == ["2 limes", "rice"]
}

test "a half-typed message stays with its own customer" {
  tab = empty_trip()
  add_customer(tab, "Cy", "2 limes")
  add_customer(tab, "Di", "rice")
  tab.type("New message", "make that")
  tab.click(role(:tab, "Cy"))
  expect tab.value("New message") == ""
  tab.click(role(:tab, "Di"))
  expect tab.value("New message") == "make that"
}

test "removing a customer leaves the others, and can be undone" {
  tab = open_tab("/")
  tab.click("More for Ana")
  tab.click("Remove customer")
  expect tab.is_visible("What Ben said")
  tab.click("Undo")
  expect tab.is_visible("What Ana said")
}

test "a name can't be blank or someone else's" {
  tab = empty_trip()
  add_customer(tab, "Cy", "2 limes")
  add_customer(tab, "Di", "rice")
  tab.click("More for Di")
  tab.click("Rename")
  for name in [" ", " cy"] {
    tab.type("Name", name)
    expect tab.is_disabled("Save")
  }

  tab.type("Name", "Dinah")
  tab.click("Save")
  expect tab.is_visible("What Dinah said")
}
