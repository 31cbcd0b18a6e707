// Moves the table of products to and from a spreadsheet.
import csv
import unicode
import ../rules/store { Store }
import ./product_row { ProductRow }

pub data BadSheet { reason: Text }

pub fn to_csv(store: Store) -> Text {
  var writer = csv.Writer.for_people(',', csv.column_names<ProductRow>().map(format_of))
  writer.write_header<ProductRow>()

  // Aisles are added as they're met, so this order keeps the route.
  for product in store.products.sorted_by(it => store.position_of(it.aisle)) {
    row = ProductRow.of(product, store.tag_of(product.id))
    writer.write_record(row) catch _ { panic("a row is only text") }
  }

  writer.take_text()
}

// Words that look like a number get an apostrophe, so that a spreadsheet leaves them alone.
fn format_of(column: Str) -> csv.ColumnFormat {
  if column == "price" { :general } else { :words }
}

// Returns the store with the sheet's products in it. Each updates the one of the same name.
pub fn with_csv(take store: Store, text: Str) -> Store {
  (columns, rows) = read_sheet(text)
  for at, row in rows {
    former = store.product_named(unicode.trim(row.name))
    whole = if former is some(known) {
      filled_in(row, ProductRow.of(known, store.tag_of(known.id)), columns)
    } else {
      row
    }

    (product, tag) = (whole.to_product(former?.id else 0), whole.to_tag()) catch mistake {
      fail BadSheet { reason: "Product {at + 1} ({row.name}): {mistake.advice}" }
    }

    id = store.save(product)
    store.set_tag(id, tag)
  }

  store
}

// A column that the sheet lacks keeps what the shopper had entered.
fn filled_in(take row: ProductRow, former: ProductRow, columns: [Text]) -> ProductRow {
  if not columns.has("container") { row.container = former.container }
  if not columns.has("counted_by") { row.counted_by = former.counted_by }
  if not columns.has("piece_size") { row.piece_size = former.piece_size }
  if not columns.has("nicknames") { row.nicknames = former.nicknames }
  if not columns.has("price") { row.price = former.price }
  if not columns.has("priced_by") { row.priced_by = former.priced_by }
  if not columns.has("taxed") { row.taxed = former.taxed }
  row
}

// Returns the names of the columns, and the rows.
fn read_sheet(text: Str) -> (List<Text>, List<ProductRow>) {
  optional: [Str] = [
    "container", "counted_by", "piece_size", "nicknames", "price", "priced_by", "taxed",
  ]
  options = csv.RecordOptions { allow_missing: optional, unescape_formulas: true }
  separator = csv.guess_separator(text)
  (columns, rows) = (
    csv.named_reader(text, separator).names,
    csv.decode<ProductRow>(text, separator, options),
  ) catch error {
    fail BadSheet { reason: "That isn't a table of products ({error})." }
  }

  if rows.is_empty() {
    fail BadSheet { reason: "That file has no products under its header." }
  }

  (columns, rows)
}
