// One row of the shopper's table of products.
import json { Json }
import ./amount { Container }
import ./measure { Measure, one }

// What a bare number counts. "Two milks" are two packages, but "two onions" aren't two bags.
pub type Counting = packages | pieces

pub data Product is Json {
  key id: Int,
  name: Text,
  // What else customers call it.
  nicknames: List<Text> = [],
  aisle: Text,
  // What one package holds. For something that's sold loose, it's the step that it's bought in.
  size: Measure,
  // This is none for something that's sold loose.
  container: Container? = none,
  counting: Counting = :pieces,
  // The weight or volume of one piece, if the shopper knows it.
  piece: Measure? = none,
}

pub fn Product.is_sold_singly(self) -> Bool { @size == Measure { number: one, unit: :piece } }

// "Eggs x2" may be two eggs or two cartons.
pub fn Product.packs_pieces(self) -> Bool { @counting == :pieces and not @is_sold_singly() }

// A case may hold cans, and a spreadsheet needn't say what a product comes in.
pub fn Product.may_come_in_cans(self) -> Bool {
  match @container {
    none => not @is_sold_singly()
    some(:can | :case) => true
    some(:pack) => @size.unit.dimension == :count
    else => false
  }
}

// Says how it's sold, as in "2 lb bag".
pub fn Product.package_label(self) -> Text {
  match @container {
    some(container) if @is_sold_singly() => "by the {container.name}"
    some(container) => "{@size.label()} {container.name}"
    none if @is_sold_singly() => "loose"
    none => "loose, by the {@size.label()}"
  }
}

// Describes some packages of it, as in "3 × 2 lb bag".
pub fn Product.packages_label(self, count: i128) -> Text {
  match @container {
    some(container) if @is_sold_singly() =>
      "{count} {if count == 1 { container.name } else { container.plural }}"
    some(_) => "{count} × {@package_label()}"
    none if @is_sold_singly() => "{count} loose"
    none => "{count} × {@size.label()} loose"
  }
}
