import ../rules/money { Tag }
import ../sample { sample_store }

test "an exported store reads back the same" {
  expect with_csv(Store(), to_csv(sample_store())) == sample_store()
}

test "a sheet needs only three columns, and updates products by name" {
  before = sample_store()
  after = with_csv(before, "name\taisle\tsize\ncarrots\tProduce\t3 lb\nTofu\tChilled\t14 oz\n")
  expect after.products.size == before.products.size + 1
  expect after.product_named("Carrots")?.id == before.product_named("Carrots")?.id
  expect after.product_named("Carrots")?.size.label() == "3 lb"
  expect after.aisles.last() == "Chilled"
}

test "a bad row is named" {
  expect with_csv(Store(), "name,aisle,size\nTofu,Chilled,big\n") fails BadSheet {
    reason: "Product 1 (Tofu): Write the package size like 2 lb, 500 ml or 12 ct.",
  }
}

test "a sheet that makes no sense is refused" {
  text = each(
    "",
    "hello",
    "a,b\n1,2\n",
    "name,aisle\n\"",
    "name,aisle,size\nTofu,,1 lb",
    "name,aisle,size,piece_size\nTofu,A,1 lb,3",
    "name,aisle,size,piece_size\nTofu,A,1 lb,1 cup",
    "name,aisle,size,container\nTofu,A,1 lb,barrel",
    "name,aisle,size,counted_by\nTofu,A,1 lb,eye",
    "name,aisle,size,priced_by\nTofu,A,1 lb,ounce",
    "name,aisle,size,taxed\nTofu,A,1 lb,maybe",
  )
  expect with_csv(Store(), text) fails BadSheet { .. }
}

test "a sheet with only three columns doesn't wipe a product's other details" {
  after = with_csv(sample_store(), "name,aisle,size\nWhole milk,Dairy,1 gal\n")
  milk = after.product_named("Whole milk") else panic("it was imported")
  expect milk.nicknames == ["milk", "regular milk"] and milk.counting == :packages
}

test "importing any of a store's own columns changes nothing" (
  is_kept: [Bool; 7],
  is_padded: Bool,
) {
  var text = ""
  for at, row in csv.rows(to_csv(sample_store()), ',') {
    cells = row[..3] + [3, 4, 5, 6, 7, 8, 9].filter(it => is_kept[it - 3]).map(it => row[it])

    // A name that's copied from a web page may end in a no-break space.
    padding = if is_padded and at > 0 { "\u{a0}" } else { "" }
    text += "{cells[0]}{padding}\t{cells[1..].join("\t")}\n"
  }

  expect with_csv(sample_store(), text) == sample_store()
}

test "a blank cell clears its detail" {
  after = with_csv(sample_store(), "name,aisle,size,nicknames\nWhole milk,Dairy,1 gal,\n")
  expect after.product_named("Whole milk")?.nicknames.size == 0
}

test "a spreadsheet's byte order mark doesn't hide its first column" {
  after =
    with_csv(sample_store(), "\u{feff}nicknames,name,aisle,size\nmoo,Whole milk,Dairy,1 gal\n")
  expect after.product_named("Whole milk")?.nicknames.join("") == "moo"
}

fn tag_named(store: Store, name: Str) -> Tag {
  store.tag_of(store.product_named(name)?.id else panic("no such product"))
}

test "exporting, emptying and importing gives the same prices, units and tax marks" (
  tags: [Tag; 4],
) {
  var store = sample_store()
  for at, tag in tags { store.set_tag(store.products[at].id, tag) }

  var emptied = store
  emptied.clear()
  imported = with_csv(emptied, to_csv(store))
  for product in store.products {
    expect tag_named(imported, product.name) == store.tag_of(product.id)
  }
}

test "a price is exported as a plain number" {
  rows = csv.rows(to_csv(sample_store()), ',')
  prices = Map.of(rows, row => (row[0], row[7]))
  expect [prices["name"], prices["Yellow onions"], prices["Limes"], prices["Lemons"]]
    == ["price", "2.99", "0.35", ""]
  expect rows.all(row => not row[7].has('\''))
}

test "a name that a spreadsheet would run or change is still exported as words" {
  name = each("=1+1", "1.50", "007")
  store = with_csv(Store(), "name,aisle,size,price\n{name},Produce,1 ct,1.50")
  row = csv.rows(to_csv(store), ',')[1]
  expect (row[0], row[7]) == ("'{name}", "1.50")
  expect with_csv(Store(), to_csv(store)) == store
}

test "a price that was exported with an apostrophe still imports" {
  header = "name,aisle,size,container,counted_by,piece_size,nicknames,price,priced_by,taxed"
  row = `"Limes","Produce","1 ct","","pieces","","","'0.50","package","no"`
  text = each("{header}\r\n{row}\r\n", "name,aisle,size,price\nLimes,Produce,1 ct,'0.50")
  expect tag_named(with_csv(sample_store(), text), "Limes") == Tag { price: 0.50 }
}

test "a sheet changes just the parts of a price tag that it has columns for" {
  (column, cell, tag) = each(
    ("price", "3", Tag { price: 3, per: :pound }),
    ("price", "0", Tag { price: 0, per: :pound }),
    ("price", "", Tag { per: :pound }),
    ("priced_by", "KG", Tag { price: 2.49, per: :kilo }),
    ("taxed", "Yes", Tag { price: 2.49, per: :pound, is_taxed: true }),
    ("nicknames", "", Tag { price: 2.49, per: :pound }),
  )
  after =
    with_csv(sample_store(), "name,aisle,size,{column}\nHoneycrisp apples,Produce,1 ct,{cell}")
  expect tag_named(after, "Honeycrisp apples") == tag
}

test "a sheet with a bad price is refused, with the reason" {
  text = "name,aisle,size,price\nLimes,Produce,1 ct,{each("-1", "1.999", "cheap")}"
  expect with_csv(sample_store(), text) fails BadSheet {
    reason: "Product 1 (Limes): Write the price in dollars and whole cents, like 2.99. It can't be negative.",
  }
}

test "a column headed 'Price' or 'priced by' counts" {
  limes = with_csv(sample_store(), "name,aisle,size,Price\nLimes,Produce,1 ct,0.50")
  expect tag_named(limes, "Limes") == Tag { price: 0.50 }

  carrots =
    with_csv(sample_store(), "name,aisle,size,price,priced by\nCarrots,Produce,1 lb,2.50,pound")
  expect tag_named(carrots, "Carrots") == Tag { price: 2.50, per: :pound }
}

test "however its headings are spelled, a sheet brings in every detail" (spellings: [u8; 10]) {
  (header, some(rows)) = to_csv(sample_store()).cut('\n') else panic("it has rows")
  var headings = List<Text>()
  for at, name in csv.rows(header.trim(), ',')[0] {
    spaced = name.replace("_", " ")
    title = spaced[..1].upper_ascii() + spaced[1..]
    headings.push([name, spaced, title, name.upper_ascii(), " {title} "][Int(spellings[at]) % 5])
  }

  expect with_csv(Store(), "{headings.join(",")}\r\n{rows}") == sample_store()
}

test "each column that's ignored is named" {
  (extra, ignored) = each(
    ("Price,Taxed", ""),
    ("Price,SKU", "SKU"),
    ("prise,cost", "prise/cost"),
    ("price,Price", "Price"),
    ("SKU,sku", "SKU/sku"),
    ("price,", "(no heading)"),
  )
  expect ignored_columns("Name,Aisle,Size,{extra}\nLimes,Produce,1 ct,,").join("/") == ignored
}
