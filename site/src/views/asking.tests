import test_tabs { css, open_tab }
import ../steps { add_customer, add_message, after_message, go_to, packages }

with test_tabs

test "each customer's questions are copied by themselves" {
  tab = open_tab("/")
  expect tab.texts(css(".count")) == ["3"]
  go_to(tab, "Questions")
  tab.click("Copy for Ben")
  expect tab.copied()
    == "Hi Ben! One quick question. Which bread would you like: sourdough bread or whole wheat bread?"
}

test "a weight of something that's sold singly waits for a count" {
  tab = after_message("2 lb of peaches", "Questions")
  for mistake in ["", "0", "1.5", "lots"] {
    tab.type("How many of Peaches", mistake)
    expect tab.is_disabled("Get")
  }

  tab.type("How many of Peaches", "6")
  tab.click("Get 6 loose")
  expect tab.is_visible("Nothing to ask")
  expect packages(tab) == ["6 loose"]
}

test "a doubtful correction is applied to the item that's chosen" {
  tab = after_message("2 lb onions, 4 apples, make that 5 lb", "Questions")
  tab.click("The onions")
  expect packages(tab) == ["3 × 2 lb bag", "4 loose"]
}

test "a repeated item replaces the first, unless it's on top" {
  tab = after_message("2 limes, rice, 3 limes", "Messages")
  expect packages(tab)[0] == "3 loose"
  go_to(tab, "Questions")
  tab.click("On top")
  expect packages(tab)[0] == "5 loose"
}

test "a chosen product is remembered only if the shopper says so" {
  remembers = each(true, false)
  tab = after_message("6 lb of spuds", "Questions")
  tab.click("Another product")
  if remembers { tab.click("Remember what “spuds” means, for every customer") }
  tab.type("Find a product", "russ")
  tab.press("enter")
  expect packages(tab) == ["2 × 5 lb bag"]
  add_customer(tab, "Di", "1 lb spuds")
  expect packages(tab) == [if remembers { "1 × 5 lb bag" } else { "Which product?" }]
}

test "an answer is only for the customer whose question it is" {
  tab = after_message("2 lb of peaches", "Messages")
  add_customer(tab, "Di", "2 lb of peaches")
  go_to(tab, "Questions")
  tab.click(css("section:nth-of-type(2) button", text: "Leave it off"))
  expect tab.texts(css("section h3")) == ["Cy"]
}

test "a double click answers only one question" {
  tab = after_message("saffron, sumac", "Questions")
  tab.double_click(css("li:first-child button", text: "Leave it off"))
  expect packages(tab) == ["Taken off", "Which product?"]
}

test "an unknown item can be added to the store from its question" {
  tab = after_message("3 mangoes", "Questions")
  tab.click("Add to the store")
  tab.type("In aisle", "Produce")
  tab.type("Package size", "1")
  tab.click("Save")
  expect packages(tab) == ["3 loose"]
}

test "a remark can turn out to be a cancellation" {
  tab = after_message("6 eggs, 2 limes. Oh, we have eggs", "Questions")
  tab.click("Take off the eggs")
  expect packages(tab) == ["Taken off", "2 loose"]
}

test "an item that's skipped on a condition stays on the walk until it's taken off" {
  tab = after_message("4 avocados", "Messages")
  add_message(tab, "skip the avocados if they aren't ripe")
  go_to(tab, "Walk")
  expect tab.texts(css(".total")) == ["4 loose"]
  expect tab.texts(css(".stop q")) == ["4 avocados", "skip the avocados if they aren't ripe"]
  expect tab.is_visible("1 question could still change this list.")

  tab.click("See questions")
  expect tab.is_visible("On the list for now")
  tab.click("Take off the avocados")
  expect tab.is_visible("Nothing to ask")
  go_to(tab, "Walk")
  expect tab.is_visible("Nothing to pick up yet")
}

test "a count that's added to other amounts says so" {
  tab = after_message("6 apples, a few more apples", "Questions")
  tab.type("How many of Honeycrisp apples", "2")
  tab.click("Get 2 loose, on top of the 6")
  expect packages(tab) == ["8 loose"]
}

test "a reply that could answer either of two questions is asked about" {
  tab = after_message("milk, 2 lb peaches", "Messages")
  add_message(tab, "6")
  expect packages(tab) == ["1 × ½ gal jug", "How many?"]
}

test "the button for a count gives the whole of what's bought, or names the rest" {
  (message, product, rest) = each(
    ("2 lb peaches, 3 more peaches", "Peaches", "3"),
    ("milk, another gallon", "Whole milk", "1 gal"),
  )
  tab = after_message(message, "Questions")
  tab.type("How many of {product}", "2")
  expect tab.texts(css(".answers form button")) is [label] and label.ends_with("of the {rest}")
}

test "a canceled order comes off with one answer, and no other customer's does" {
  tab = after_message("6 apples, 3 limes, a dozen eggs", "Messages")
  add_message(tab, "never mind, cancel the whole order")
  add_message(tab, "2 lemons")
  add_customer(tab, "Di", "4 apples")
  go_to(tab, "Walk")
  expect tab.texts(css(".total")) == ["10 loose", "2 loose", "3 loose", "1 × 12 ct carton"]
  expect tab.is_visible("1 question could still change this list.")

  tab.click("See questions")
  expect tab.texts(css("section h3")) == ["Cy"]
  expect tab.texts(css(".removable label")) == ["Apples", "Limes", "Eggs"]
  tab.click("Take them all off")
  expect tab.is_visible("Nothing to ask")
  go_to(tab, "Walk")
  expect tab.texts(css(".name")) == ["Honeycrisp apples", "Lemons"]
  expect tab.texts(css(".share")) == ["4 for Di", "2 for Cy"]
}

test "the items that are ticked come off together" {
  tab = after_message("6 apples", "Messages")
  add_message(tab, "3 limes, 4 lemons")
  add_message(tab, "skip those")
  go_to(tab, "Questions")
  expect tab.is_disabled("Take off what's ticked")
  for label in ["Apples", "Limes", "Lemons", "Apples"] { tab.click(label) }
  tab.click("Take off what's ticked")
  tab.reload()
  expect tab.is_visible("Nothing to ask")
  expect packages(tab) == ["6 loose", "Taken off", "Taken off"]
}

test "an amount on a condition shows on the walk, and waits until it's applied" {
  tab = after_message("2 lb ground beef", "Messages")
  add_message(tab, "make it 4 lb if it's on sale")
  go_to(tab, "Walk")
  expect tab.texts(css(".total")) == ["2 × 1 lb pack"]
  expect tab.texts(css(".stop q")) == ["2 lb ground beef", "make it 4 lb if it's on sale"]

  tab.click("See questions")
  expect tab.is_visible("The earlier amount for now")
  tab.click("Apply it")
  expect tab.is_visible("Nothing to ask")
  expect packages(tab) == ["4 × 1 lb pack"]
}

test "'skip the citrus' can take off several items" {
  tab = after_message("3 lemons, 3 limes, 6 apples", "Messages")
  add_message(tab, "skip the citrus")
  expect packages(tab) == ["3 loose", "3 loose", "6 loose"]
  go_to(tab, "Questions")
  expect tab.count(css(".question")) == 1 and tab.is_visible("It's just a note")
  expect tab.texts(css(".removable label")) == ["Lemons", "Limes", "Apples"]

  for label in ["Lemons", "Limes", "Take off what's ticked"] { tab.click(label) }
  expect tab.is_visible("Nothing to ask")
  expect packages(tab) == ["Taken off", "Taken off", "6 loose"]
}

test "a 'never mind' shows beside the item that stayed, and its answer is for one customer" {
  (label, shares) = each(
    ("Take off the eggs", "3 for Cy, 3 for Di, 1 for Di"),
    ("Keep the eggs", "3 for Cy, 3 for Di, 1 for Cy, 1 for Di"),
  )
  tab = after_message("6 apples, 3 limes, a dozen eggs", "Messages")
  add_message(tab, "never mind, I don't need the apples")
  expect packages(tab) == ["Taken off", "3 loose", "1 × 12 ct carton"]
  add_customer(tab, "Di", "6 apples, 3 limes, a dozen eggs, never mind, I don't need the apples")
  go_to(tab, "Walk")
  expect tab.texts(css(".stop q"))
    == ["3 limes", "3 limes", "a dozen eggs", "never mind", "a dozen eggs", "never mind"]

  tab.click("See questions")
  tab.click(css("section:nth-of-type(1) button", text: label))
  tab.reload()
  expect tab.texts(css("section h3")) == ["Di"]
  expect tab.texts(css(".question")) == ["You said “never mind”. Should I still get the eggs?"]
  go_to(tab, "Walk")
  expect tab.texts(css(".share")).join(", ") == shares
}

test "a reply that opens with 'no' goes to the item that's chosen" {
  tab = after_message("some milk, 6 limes", "Messages")
  add_message(tab, "no, 2 please")
  expect packages(tab) == ["1 × ½ gal jug", "6 loose"]
  go_to(tab, "Questions")
  expect tab.is_visible("When you said “no, 2 please”, was that about the milk or the limes?")
  tab.click("The milk")
  expect tab.is_visible("Nothing to ask")
  expect packages(tab) == ["2 × ½ gal jug", "6 loose"]
}
