// A product as text, which is how the form and a spreadsheet both have it.
import csv
import fields
import unicode
import ../rules/money { Tag }
import ../rules/product { Counting, Product }
import ./amounts { container_named, read_size }
import ./prices { read_basis, read_price, read_yes_or_no }

pub data ProductRow {
  name: Text = "",
  aisle: Text = "",
  size: Text = "",
  container: Text = "",
  counted_by: Text = "pieces",
  piece_size: Text = "",
  nicknames: Text = "",
  price: Text = "",
  priced_by: Text = "package",
  taxed: Text = "no",
}

pub ProductRow is csv.Csv
pub ProductRow is fields.Fields

pub table Mistake | advice: Str {
  no_name         | "Give the product a name."
  no_aisle        | "Say which aisle it's in."
  bad_size        | "Write the package size like 2 lb, 500 ml or 12 ct."
  bad_container   | "The container has to be a word such as bag, box or can, or be left blank."
  bad_counting    | "It has to be counted by packages or by pieces."
  bad_piece_size  | "Write the size of one piece like 6 oz or 330 ml, or leave it blank."
  unlike_sizes    | "A piece and its package can't be one in weight and the other in volume."
  bad_price       | "Write the price in dollars and whole cents, like 2.99. It can't be negative."
  bad_basis       | "It has to be priced by the package, the pound or the kilo."
  bad_tax_mark    | "Say yes or no to whether it's taxed."
}

pub fn ProductRow.of(product: Product, tag: Tag) -> ProductRow {
  ProductRow {
    name: product.name,
    aisle: product.aisle,
    size: product.size.label(),
    container: product.container?.name else "",
    counted_by: product.counting.name,
    piece_size: product.piece?.label() else "",
    nicknames: product.nicknames.join(", "),
    price: tag.price?.text() else "",
    priced_by: tag.per.name,
    taxed: if tag.is_taxed { "yes" } else { "no" },
  }
}

pub fn ProductRow.to_product(self, id: Int) -> Product {
  (name, aisle) = (unicode.trim(@name), unicode.trim(@aisle))
  if name.is_empty() { fail Mistake.no_name }
  if aisle.is_empty() { fail Mistake.no_aisle }

  size = read_size(@size) else fail Mistake.bad_size
  var product = Product { id, name, aisle, size }
  for nickname in @nicknames.split(',') {
    if not nickname.is_blank() { product.nicknames.push(nickname.trim()) }
  }

  if not @container.is_blank() {
    product.container =
      container_named(@container.trim().lower_ascii()) else fail Mistake.bad_container
  }

  if not @counted_by.is_blank() {
    product.counting =
      Counting.from_name(@counted_by.trim().lower_ascii()) else fail Mistake.bad_counting
  }

  if not @piece_size.is_blank() {
    piece = read_size(@piece_size) else fail Mistake.bad_piece_size
    if piece.unit.dimension == :count { fail Mistake.bad_piece_size }
    if size.unit.dimension != :count and size.unit.dimension != piece.unit.dimension {
      fail Mistake.unlike_sizes
    }

    product.piece = piece
  }

  product
}

pub fn ProductRow.to_tag(self) -> Tag {
  var tag = Tag {}
  if not unicode.trim(@price).is_empty() {
    tag.price = read_price(@price) else fail Mistake.bad_price
  }

  tag.per = read_basis(@priced_by) else fail Mistake.bad_basis
  tag.is_taxed = read_yes_or_no(@taxed) else fail Mistake.bad_tax_mark
  tag
}
