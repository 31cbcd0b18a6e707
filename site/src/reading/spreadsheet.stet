// Moves the table of products to and from a spreadsheet.
import csv
import ../rules/store { Store }
import ./product_row { ProductRow }

pub data BadSheet { reason: Text }

pub fn to_csv(store: Store) -> Text {
  var writer = csv.Writer.for_people(',')
  writer.write_header<ProductRow>()

  // Aisles are added as they're met, so this order keeps the route.
  for product in store.products.sorted_by(it => store.position_of(it.aisle)) {
    writer.write_record(ProductRow.of(product)) catch _ { panic("a row is only text") }
  }

  writer.take_text()
}

// Returns the store with the sheet's products in it. Each replaces the one of the same name.
pub fn with_csv(take store: Store, text: Str) -> Store {
  for at, row in read_rows(text) {
    id = store.product_named(row.name.trim())?.id else 0
    product = row.to_product(id) catch mistake {
      fail BadSheet { reason: "Product {at + 1} ({row.name}): {mistake.advice}" }
    }

    store.save(product)
  }

  store
}

fn read_rows(text: Str) -> List<ProductRow> {
  optional: [Str] = ["container", "counted_by", "piece_size", "nicknames"]
  options = csv.RecordOptions { allow_missing: optional, unescape_formulas: true }
  rows = csv.decode<ProductRow>(text, csv.guess_separator(text), options) catch error {
    fail BadSheet { reason: "That isn't a table of products ({error})." }
  }

  if rows.is_empty() {
    fail BadSheet { reason: "That file has no products under its header." }
  }

  rows
}
