// Moves the table of products to and from a spreadsheet.
import csv
import unicode
import ../rules/store { Store }
import ./product_row { ProductRow }

pub data BadSheet { reason: Text }

pub fn to_csv(store: Store) -> Text {
  var writer = csv.Writer.for_people(',', csv.column_names<ProductRow>().map(format_of))
  writer.write_header<ProductRow>()

  // Aisles are added as they're met, so this order keeps the route.
  for product in store.products.sorted_by(it => store.position_of(it.aisle)) {
    row = ProductRow.of(product, store.tag_of(product.id))
    writer.write_record(row) catch _ { panic("a row is only text") }
  }

  writer.take_text()
}

// Words that look like a number get an apostrophe, so that a spreadsheet leaves them alone.
fn format_of(column: Str) -> csv.ColumnFormat {
  if column == "price" { :general } else { :words }
}

// Returns the store with the sheet's products in it. Each updates the one of the same name.
pub fn with_csv(take store: Store, text: Str) -> Store {
  (columns, rows) = read_sheet(text)
  for at, row in rows {
    former = store.product_named(unicode.trim(row.name))
    whole = if former is some(known) {
      filled_in(row, ProductRow.of(known, store.tag_of(known.id)), columns)
    } else {
      row
    }

    (product, tag) = (whole.to_product(former?.id else 0), whole.to_tag()) catch mistake {
      fail BadSheet { reason: "Product {at + 1} ({row.name}): {mistake.advice}" }
    }

    id = store.save(product)
    store.set_tag(id, tag)
  }

  store
}

// A column that the sheet lacks keeps what the shopper had entered.
fn filled_in(take row: ProductRow, former: ProductRow, columns: [Text]) -> ProductRow {
  if not columns.has("container") { row.container = former.container }
  if not columns.has("counted_by") { row.counted_by = former.counted_by }
  if not columns.has("piece_size") { row.piece_size = former.piece_size }
  if not columns.has("nicknames") { row.nicknames = former.nicknames }
  if not columns.has("price") { row.price = former.price }
  if not columns.has("priced_by") { row.priced_by = former.priced_by }
  if not columns.has("taxed") { row.taxed = former.taxed }
  row
}

// The headings of the columns that an import makes no use of.
pub fn ignored_columns(text: Str) -> List<Text> {
  known = csv.column_names<ProductRow>()
  read_sheet(text).0
    .filter(it => not known.has(it))
    .map(it => if it.is_blank() { "(no heading)" } else { it })
}

// "Priced By" is the column priced_by, unless the sheet has that one too.
fn column_under(heading: Str, headings: [Text]) -> Text {
  name = unicode.trim(heading).lower_ascii().replace(" ", "_")
  if csv.column_names<ProductRow>().has(name) and not headings.has(name) { name } else { heading }
}

// Returns the names of the columns, and the rows.
fn read_sheet(text: Str) -> (List<Text>, List<ProductRow>) {
  optional: [Str] = [
    "container", "counted_by", "piece_size", "nicknames", "price", "priced_by", "taxed",
  ]
  options = csv.RecordOptions { allow_missing: optional, unescape_formulas: true }
  var rows = List<ProductRow>()
  columns = {
    var reader = csv.named_reader(text, csv.guess_separator(text))
    headings = copy reader.names
    reader.rename_columns(heading => column_under(heading, headings))
    while reader.next() { rows.push(reader.decode<ProductRow>(options)) }
    copy reader.names
  } catch error {
    fail BadSheet { reason: "That isn't a table of products ({error})." }
  }

  if rows.is_empty() {
    fail BadSheet { reason: "That file has no products under its header." }
  }

  (columns, rows)
}
