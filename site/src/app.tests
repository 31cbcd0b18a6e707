import test_tabs { css, open_tab }
import ./steps { add_customer, add_message, empty_trip, go_to, totals }

with test_tabs

test "the trip in README.md runs as shown" {
  set_time_limit(120s)
  tab = empty_trip()
  add_customer(tab, "Ana", "Two pounds of onions, some milk, actually make that three pounds")
  add_customer(tab, "Ben", "1 lb onions and 6 limes")
  add_message(tab, "2 more limes")

  go_to(tab, "Questions")
  expect tab.texts(css(".question")) == ["For the whole milk, is one ½ gal jug enough?"]
  tab.click("One is enough")

  go_to(tab, "Walk")
  expect tab.texts(css(".name")) == ["Yellow onions", "Limes", "Whole milk"]
  expect tab.texts(css(".total")) == ["3 × 2 lb bag", "8 loose", "1 × ½ gal jug"]

  go_to(tab, "Bags")
  expect tab.texts(css(".bag:first-child .total")) == ["2 × 2 lb bag", "1 × ½ gal jug"]
  expect tab.texts(css(".bag:last-child .total")) == ["1 × 2 lb bag", "8 loose"]

  go_to(tab, "Bills")
  expect totals(tab) == ["$8.67", "$5.79"]
  expect tab.texts(css(".figures dd")) == ["$14.46", "$0.00"]
}

test "changes can be undone and redone, and outlast a reload" {
  tab = empty_trip()
  add_customer(tab, "Cy", "2 limes")
  add_message(tab, "rice")
  tab.click("Undo")
  expect tab.texts(css(".bubble")) == ["2 limes"]
  tab.click("Redo")
  tab.reload()
  expect tab.texts(css(".bubble")) == ["2 limes", "rice"]
}

test "two tabs keep each other's work, and neither can undo past it" {
  first = empty_trip()
  add_customer(first, "Cy", "2 limes")
  second = open_tab("/")
  first.type("New message", "eggs")
  add_message(second, "rice")
  expect first.is_disabled("Undo")
  first.click("Add message")
  expect second.texts(css(".bubble")) == ["2 limes", "rice", "eggs"]
}

test "the shopper is told if what she saved can't be read" {
  tab = open_tab("/")
  expect tab.count(css(".unreadable")) == 0
  tab.store(:local, "picklist", "\{\"trip\": 3}")
  tab.reload()
  expect tab.count(css(".unreadable")) == 1
}

test "a new trip keeps the store, and drops the ticks" {
  tab = open_tab("/")
  go_to(tab, "Store")
  tab.click("Delete Bacon")
  go_to(tab, "Walk")
  tab.click("Picked Limes")
  tab.click("More")
  tab.click("Start a new trip")
  tab.click("Clear this trip")
  go_to(tab, "Messages")
  add_customer(tab, "Cy", "3 limes, bacon")
  go_to(tab, "Walk")
  expect tab.texts(css(".tally")) == ["0 of 1 in the cart"]
}

test "every screen fits a phone" {
  tab = open_tab("/")
  tab.resize(360, 740)
  for it in Screen.all {
    go_to(tab, it.title)
    expect not tab.overflows_horizontally(css("html"))
  }
}

test "random clicking and typing never panics" {
  set_time_limit(120s)
  open_tab("/").run_random_steps(60)
}
