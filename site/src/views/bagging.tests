import test_tabs { css, open_tab }
import ../steps { add_message, after_message, go_to }

with test_tabs

test "a correction changes only its own customer's bag" {
  tab = open_tab("/")
  add_message(tab, "actually 5 lb of onions")
  go_to(tab, "Bags")
  expect tab.texts(css(".bag:nth-child(1) .total"))
    == ["3 × 2 lb bag", "1 × ½ gal jug", "4 loose", "2 × 14½ oz can"]
  expect tab.texts(css(".bag:nth-child(2) .name"))
    == ["Yellow onions", "Limes", "Ground beef", "Large eggs"]
  expect tab.texts(css(".bag:nth-child(2) .total"))
    == ["1 × 2 lb bag", "3 loose", "2 × 1 lb pack", "2 × 12 ct carton"]
  expect tab.texts(css(".bag:nth-child(2) .waiting q")) == ["a loaf of bread"]
  expect tab.texts(css(".notes q")) == ["Leave it by the side door"]

  tab.click("Packed Yellow onions for Ben")
  expect tab.texts(css(".tally")) == ["0 of 4 packed", "1 of 4 packed", "0 of 6 packed"]
}

test "a bag is ready only until something else is asked for" {
  tab = after_message("3 limes", "Bags")
  tab.click("Packed Limes for Cy")
  expect tab.texts(css(".tally")) == ["Ready"]
  go_to(tab, "Messages")
  add_message(tab, "and saffron")
  go_to(tab, "Bags")
  expect tab.texts(css(".tally")) == ["1 of 1 packed"]
}

test "a bag lists the items that are held back, and then the words that aren't applied" {
  tab = after_message("3 limes, 2 avocados. Cancel the whole order. A few lemons", "Bags")
  expect tab.texts(css(".waiting q")) == ["A few lemons", "Cancel the whole order"]
}

test "a packed bag says what to take out after a correction" {
  tab = after_message("3 limes, 2 lemons", "Bags")
  tab.click("Packed Limes for Cy")
  tab.click("Packed Lemons for Cy")
  go_to(tab, "Messages")
  add_message(tab, "no lemons, and only 1 lime")
  go_to(tab, "Bags")
  expect tab.texts(css(".changed")) == ["Changed: take 2 out"]
  tab.click("Packed Limes for Cy")
  expect tab.texts(css(".tally")) == ["1 of 1 packed"]
  tab.click("Took out Lemons")
  expect tab.texts(css(".tally")) == ["Ready"]
}

test "a tick for a product that has since been deleted can still be cleared" {
  tab = after_message("3 limes, 2 avocados", "Bags")
  tab.click("Packed Limes for Cy")
  tab.click("Packed Avocados for Cy")
  go_to(tab, "Store")
  tab.click("Delete Avocados")
  go_to(tab, "Messages")
  add_message(tab, "skip the avocados")
  go_to(tab, "Bags")
  tab.click(css(".stray button"))
  expect tab.texts(css(".tally")) == ["Ready"]
}
