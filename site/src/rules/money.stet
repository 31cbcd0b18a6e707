// Sums of money, and the price tag on a product.
import json { Json }
import ./measure { Unit }

pub type Usd = Decimal(2)

// A sum that the shopper enters.
pub type Dollars = Usd where it >= 0

// What a price is for.
pub table Basis | label: Str | unit: Unit? {
  package       | "package"  | none
  pound         | "lb"       | :pound
  kilo          | "kg"       | :kilogram
}

pub data Tag is Json { price: Dollars? = none, per: Basis = :package, is_taxed: Bool = false }

// Writes a sum of cents, as in "$1,041.05".
pub fn dollars(cents: i128) -> Text {
  require cents >= 0

  "${"{cents / 100}".with_commas()}.{Int(cents % 100).zero_pad(2)}"
}

// Gives the price, as in "$2.49/lb".
pub fn Tag.label(self) -> Text? {
  price = dollars((try @price).units)
  if @per == :package { price } else { "{price}/{@per.label}" }
}
