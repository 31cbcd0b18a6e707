import test_tabs { BrowserTab, css, role }
import ../steps { after_message, go_to, packages, totals }

with test_tabs

test "a weight becomes a count once the size of a piece is known" {
  tab = after_message("2 lb of limes", "Store")
  tab.type(css("input[type=search]"), "limes")
  tab.click("Edit Limes")
  tab.type("Size of one piece", "3")
  tab.click("Save")
  expect tab.is_visible("Write the size of one piece like 6 oz or 330 ml, or leave it blank.")
  tab.click("Cancel")
  expect packages(tab) == ["How many?"]

  go_to(tab, "Store")
  tab.type(css("input[type=search]"), "limes")
  tab.click("Edit Limes")
  tab.type("Size of one piece", "3 oz")
  tab.click("Save")
  expect packages(tab) == ["11 loose"]
}

test "a new product is matched at once, but can't take another's name" {
  tab = after_message("1 lb tofu", "Store")
  tab.click("Add a product")
  tab.type("Product name", "limes")
  tab.type("In aisle", "Chilled")
  tab.type("Package size", "14 oz")
  tab.type("Comes in", "a block")
  tab.click("Save")
  expect tab.is_visible("The store already has Limes.")
  tab.type("Product name", "Tofu")
  tab.click("Save")
  expect packages(tab) == ["2 × 14 oz block"]
}

test "deleting a product turns its orders into questions" {
  tab = after_message("2 avocados", "Store")
  tab.click("Delete Avocados")
  expect packages(tab) == ["Which product?"]
}

test "dragging an aisle changes the walk" {
  tab = after_message("2 limes, 2 bagels", "Store")
  tab.resize(1300, 900)
  tab.drag(css(".aisle", text: "Produce"), css(".aisle", text: "Meat & fish"))
  go_to(tab, "Walk")
  expect tab.texts(css("h3")) == ["Bakery", "Produce"]
}

test "a spreadsheet is imported whole or not at all" {
  (last_size, outcome) = each(("1 lb", "2 × 14 oz loose"), ("big", "Which product?"))
  tab = after_message("1 lb tofu", "Store")
  tab.add_file(
    "mine.csv",
    "text/csv",
    "name,aisle,size\nTofu,Chilled,14 oz\nMiso,Chilled,{last_size}".bytes,
  )
  tab.type(css("input[type=file]"), "mine.csv")
  expect packages(tab) == [outcome]
}

// Imports a file after an order of 6 limes, and goes to the bill.
fn importing(file: [u8]) -> BrowserTab {
  tab = after_message("6 limes", "Store")
  tab.add_file("mine.csv", "text/csv", file)
  tab.type(css("input[type=file]"), "mine.csv")
  go_to(tab, "Bills")
  tab
}

test "a sheet's prices reach the bill under any capitals, and an ignored column is named" {
  tab = importing("Name,Aisle,Size,Price,SKU\nLimes,Produce,1 ct,0.50,4048".bytes)
  expect tab.is_visible("The products were imported. The column “SKU” was ignored.")
  expect totals(tab) == ["$3.00"]
}

test "each of a sheet's ignored columns is named" {
  tab = importing("name,aisle,size,price,SKU,Brand\nLimes,Produce,1 ct,0.50,4048,Sol".bytes)
  expect tab.is_visible("The products were imported. The columns “SKU”, “Brand” were ignored.")
  expect totals(tab) == ["$3.00"]
}

test "a file that isn't text changes nothing" {
  tab = importing([110, 255, 128])
  expect tab.is_visible("That file isn't text. Save it as CSV in UTF-8.")
  expect totals(tab) == ["$2.10"]
}

test "the table shows each size, and can be exported and emptied" {
  tab = after_message("2 limes", "Store")
  tab.type(css("input[type=search]"), "yellow")
  expect tab.texts(css("tbody tr > *"))[1..4] == ["Produce", "2 lb bag", "8 oz"]
  tab.click("Export")
  expect tab.downloads().size == 1
  tab.click("More")
  tab.click("Empty the store")
  tab.click("Remove them")
  expect packages(tab) == ["Which product?"]
}

test "a price is kept in the product's form, and a bad one changes nothing" {
  set_time_limit(120s)
  tab = after_message("2 limes", "Store")
  tab.type(css("input[type=search]"), "limes")
  tab.click("Edit Limes")
  expect tab.value("Price in dollars") == "0.35"
  for price in ["-1", "1.999", "cheap"] {
    tab.type("Price in dollars", price)
    tab.click("Save")
    expect tab.texts(css("dialog .danger"))
      == ["Write the price in dollars and whole cents, like 2.99. It can't be negative."]
    expect tab.texts(css("tbody tr > *"))[4] == "$0.35"
  }

  tab.type("Price in dollars", "4.5")
  tab.type("Priced by the", "kilo")
  tab.click("Taxed")
  tab.click("Save")
  expect tab.texts(css("tbody tr > *"))[4] == "$4.50/kg + tax"

  tab.click("Edit Limes")
  tab.type("Price in dollars", "")
  tab.click("Save")
  expect tab.texts(css("tbody tr > *"))[4] == "No price + tax"
}
