// Reads prices and the other figures for a bill, as they're typed or as a spreadsheet has them.
import unicode
import ../rules/bill { Percent }
import ../rules/cost { Thousandths, Weight }
import ../rules/money { Basis, Dollars, Usd }

// Reads "2.99" or "$1,041.05".
pub fn read_price(text: Str) -> Dollars? {
  trimmed = unicode.trim(text)
  Dollars.of(try read_decimal<Usd>(trimmed.strip_prefix("$") else trimmed))
}

// Reads "8.25" or "8.25%".
pub fn read_percent(text: Str) -> Percent? {
  trimmed = unicode.trim(text)
  Percent.of(try read_decimal<Thousandths>(trimmed.strip_suffix("%") else trimmed))
}

pub fn read_weight(text: Str) -> Weight? { Weight.of(try read_decimal<Thousandths>(text)) }

// A comma with no point is refused, since "1,999" could be either of two numbers.
fn read_decimal<D: Decimal>(text: Str) -> D? {
  written = unicode.trim(text)
  digits = written.replace(",", "")
  if written != digits and not (digits.has('.') and written == digits.with_commas()) { return none }
  if not digits.bytes.all(byte => byte is '0'..='9' | '.') { return none }
  D.read(digits)
}

pub fn read_basis(text: Str) -> Basis? {
  match unicode.trim(text).lower_ascii() {
    "" | "package" | "each" => :package
    "pound" | "lb" => :pound
    "kilo" | "kilogram" | "kg" => :kilo
    else => none
  }
}

pub fn read_yes_or_no(text: Str) -> Bool? {
  match unicode.trim(text).lower_ascii() {
    "yes" | "y" | "true" | "1" => true
    "" | "no" | "n" | "false" | "0" => false
    else => none
  }
}
