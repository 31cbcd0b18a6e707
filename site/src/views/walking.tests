import test_tabs { css, open_tab }
import ../steps { add_customer, add_message, after_message, after_messages, empty_trip, go_to }

with test_tabs

test "the sample's walk has everything once, aisle by aisle" {
  tab = open_tab("/")
  go_to(tab, "Walk")
  expect tab.texts(css("h3"))
    == ["Produce", "Bakery", "Meat & fish", "Aisle 3 · Pantry", "Dairy", "Frozen"]

  expected: List<(Text, Text)> = [
    ("Yellow onions", "3 × 2 lb bag"), ("Avocados", "4 loose"), ("Honeycrisp apples", "6 loose"),
    ("Limes", "3 loose"), ("Plain bagels", "2 × 6 ct bag"), ("Ground beef", "2 × 1 lb pack"),
    ("Spaghetti", "2 × 1 lb box"), ("Diced tomatoes", "2 × 14½ oz can"),
    ("Whole milk", "1 × ½ gal jug"), ("Oat milk", "2 × ½ gal carton"),
    ("Half and half", "1 × 1 pint carton"), ("Large eggs", "2 × 12 ct carton"),
    ("Frozen peas", "3 × 12 oz bag"),
  ]

  expect tab.texts(css(".name")) == expected.map(it => it.0)
  expect tab.texts(css(".total")) == expected.map(it => it.1)
  expect tab.texts(css(".share"))[..2] == ["2 for Ana", "1 for Ben"]
  expect tab.is_visible("3 questions could still change this list.")
}

test "ticks are counted, and outlast a reload" {
  tab = after_message("2 limes, 1 lb beef", "Walk")
  tab.click("Picked Limes")
  tab.reload()
  expect tab.texts(css(".tally")) == ["1 of 2 in the cart"] and tab.count(css(".finish")) == 0
  tab.click("Picked Ground beef")
  expect tab.count(css(".finish")) == 1
}

test "a correction that comes after the tick isn't missed" {
  (correction, notice) = each(
    ("make that 5", "Changed: 2 more"),
    ("make that 2", "Changed: take 1 out"),
    ("no limes", "Limes: no longer wanted. Take out 3 loose."),
  )
  tab = after_message("3 limes", "Walk")
  tab.click("Picked Limes")
  go_to(tab, "Messages")
  add_message(tab, correction)
  go_to(tab, "Walk")
  expect tab.is_visible(notice) and tab.count(css(".picked")) == 0
}

test "a tick waits while another customer's amount is unclear, and then says what to add" {
  tab = after_message("3 limes", "Messages")
  add_customer(tab, "Di", "2 limes")
  go_to(tab, "Walk")
  tab.click("Picked Limes")
  go_to(tab, "Messages")
  add_message(tab, "a few more limes")
  go_to(tab, "Walk")
  expect tab.texts(css(".changed")) == ["Changed: waiting for an answer"]

  go_to(tab, "Questions")
  tab.type("How many of Limes", "4")
  tab.press("enter")
  go_to(tab, "Walk")
  expect tab.texts(css(".total")) == ["9 loose"]
  expect tab.texts(css(".changed")) == ["Changed: 4 more"]
}

test "a product that's sold out becomes a question, and its substitute is rounded afresh" {
  tab = after_message("3 lb onions", "Walk")
  tab.click("Yellow onions: sold out")
  tab.click("See questions")
  tab.click("Red onions")
  go_to(tab, "Walk")
  tab.click("Copy")

  // It takes six onions of 9 oz to cover 48 oz.
  expect tab.copied() == "Produce\n- Red onions: 6 loose\n  Cy 6: “3 lb onions”"
}

test "an empty walk says so" {
  tab = empty_trip()
  go_to(tab, "Walk")
  expect tab.is_visible("Nothing to pick up yet")
}

test "a tick or a 'sold out' can be taken back" {
  tab = after_message("3 limes", "Walk")
  tab.click("Limes: sold out")
  expect tab.count(css(".stop")) == 0
  tab.click("Found Limes")
  tab.click("Picked Limes")
  tab.click("Picked Limes")
  expect tab.texts(css(".tally")) == ["0 of 1 in the cart"]
}

test "an addition is quoted after a plus on screen, and after an arrow when it's copied" {
  tab = after_messages(["6 limes", "2 more limes", "no wait, 3 more"], "Walk")
  expect tab.texts(css(".total")) == ["9 loose"]
  expect tab.texts(css(".quotes")) == ["6 limes + 2 more limes → 3 more"]
  tab.click("Copy")
  expect tab.copied() == "Produce\n- Limes: 9 loose\n  Cy 9: “6 limes” → “2 more limes” → “3 more”"
}

test "items that share a condition each show the whole request" {
  request = "skip the lemons and limes if they're hard"
  tab = after_message("4 lemons, 3 limes, {request}", "Walk")
  expect tab.texts(css(".stop q")) == ["4 lemons", request, "3 limes", request]
}

test "an item that's only waiting for an answer isn't to be taken out of the cart" {
  tab = after_message("6 apples", "Walk")
  tab.click("Picked Honeycrisp apples")
  go_to(tab, "Messages")
  add_message(tab, "a few more apples")
  go_to(tab, "Walk")
  expect tab.texts(css(".stray")) == []
  expect tab.is_visible("1 question could still change this list.")
}

test "notes show beside their item, or else above the aisles" {
  tab = after_message("6 bananas, not too ripe. 3 limes", "Messages")
  add_message(tab, "My son is allergic to nuts")
  add_message(tab, "for the party 3 mangoes")
  go_to(tab, "Walk")
  expect tab.texts(css(".stop:first-child q")) == ["6 bananas", "not too ripe"]
  expect tab.texts(css(".stop:last-child q")) == ["3 limes"]
  expect tab.texts(css(".notes h4")) == ["Cy"]
  expect tab.texts(css(".notes q")) == ["My son is allergic to nuts", "for the party"]
  expect tab.is_visible("1 question could still change this list.")

  tab.click("Copy")
  expect tab.copied() == """
    Notes from Cy
    - “My son is allergic to nuts”
    - “for the party”

    Produce
    - Bananas: 6 loose
      Cy 6: “6 bananas” (note: “not too ripe”)
    - Limes: 3 loose
      Cy 3: “3 limes”
    """
}

test "a note is on the walk once, with its customer's name, whatever becomes of its item" {
  set_time_limit(120s)
  (order, is_sold_out) = each(
    ("3 limes, not too ripe", false),
    ("3 limes, not too ripe", true),
    ("3 limes. Not too ripe", false),
    ("3 limes, not too ripe. Skip the limes", false),
    ("a few limes, not too ripe", false),
    ("3 mangoes, not too ripe", false),
    ("not too ripe", false),
  )
  tab = after_message(order, "Walk")
  if is_sold_out { tab.click("Limes: sold out") }
  [shown] = tab.texts(css(".shares p, .notes section")).filter(it => it.contains("ot too ripe"))
    else panic("the note isn't there once")
  expect shown.contains("Cy")

  tab.click("Copy")
  expect tab.copied() is some(text) and text.count("ot too ripe") == 1 and text.contains("Cy")
}

test "what an addition rules out shows beside its item, and the bill has both amounts" {
  tab = after_message("2 bags of coffee", "Messages")
  add_message(tab, "one more bag of coffee, not decaf")
  go_to(tab, "Walk")
  expect tab.texts(css(".total")) == ["3 × 12 oz bag"] and tab.count(css(".pending")) == 0
  expect tab.texts(css(".stop q")) == ["2 bags of coffee", "one more bag of coffee, not decaf"]

  go_to(tab, "Bills")
  expect tab.texts(css(".bill .total dd")) == ["$26.97"] and tab.count(css(".reasons")) == 0
}
