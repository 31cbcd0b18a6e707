import test_tabs { css, open_tab, role }
import ../steps { after_message, packages }

with test_tabs

test "each stage of the brief's example is shown beside the words" {
  tab = open_tab("/")
  expect tab.texts(css(".words q"))[..3]
    == ["Two pounds of onions", "actually make that three pounds", "some milk"]
  expect tab.texts(css(".corrected > span"))
    == ["2 lb → 3 lb", "some", "1 dozen", "4", "2 cans", "2 lb"]
  expect tab.texts(css(".matched > :first-child"))
    == ["Yellow onions", "Whole milk", "—", "Avocados", "Diced tomatoes", "Peaches"]
  expect tab.texts(css(".rounded > :first-child"))
    == ["2 × 2 lb bag", "1 × ½ gal jug", "Taken off", "4 loose", "2 × 14½ oz can", "How many?"]
  expect tab.texts(css(".rounded small"))[0] == "4 lb in all"
}

test "a weight that becomes a count says which size it went by" {
  tab = open_tab("/")
  tab.click(role(:tab, "Priya"))

  // A kilogram is 35.3 oz, which is just over five apples.
  expect tab.texts(css(".rounded > *"))[..2] == ["6 loose", "at 7 oz each"]
}

test "the messages are marked with what became of each phrase" {
  tab = open_tab("/")
  expect tab.texts(css(".bubble .superseded")) == ["Two pounds of onions", "Also a dozen eggs"]
  expect tab.texts(css(".bubble .correction"))
    == ["actually make that three pounds", "Skip the eggs"]
  expect tab.texts(css(".bubble .unclear")) == ["2 lb of peaches if they look good"]
  tab.hover(css("mark", text: "Skip the eggs"))
  expect tab.texts(css("tr.lit q")) == ["Also a dozen eggs", "Skip the eggs"]
}

test "the shopper can overrule a match, and take that back" {
  tab = after_message("a gallon of milk", "Messages")
  tab.click("Change milk")
  tab.click("Choose the product")
  tab.type("Find a product", "2%")
  tab.press("enter")
  expect packages(tab) == ["1 × 1 gal jug"]
  tab.click("Change milk")
  tab.click("Leave it off")
  expect packages(tab) == ["Taken off"]
  tab.click("Change milk")
  tab.click("Forget my answers")
  expect packages(tab) == ["2 × ½ gal jug"]
}

test "words that come to no item are still shown" {
  tab = after_message("Make that 3 lb. Leave it on the porch", "Messages")
  expect tab.texts(css(".leftover q")) == ["Make that 3 lb", "Leave it on the porch"]
}
