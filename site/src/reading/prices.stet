// Reads the parts of a price tag, as they're typed or as a spreadsheet has them.
import unicode
import ../rules/money { Basis, Dollars, Usd }

// Reads "2.99" or "$1,041.05". A comma with no point is refused, since "1,999" could be two sums.
pub fn read_price(text: Str) -> Dollars? {
  trimmed = unicode.trim(text)
  written = unicode.trim(trimmed.strip_prefix("$") else trimmed)
  digits = written.replace(",", "")
  if written != digits and not (digits.has('.') and written == digits.with_commas()) { return none }
  if not digits.bytes.all(byte => byte is '0'..='9' | '.') { return none }
  Dollars.of(try Usd.read(digits))
}

pub fn read_basis(text: Str) -> Basis? {
  match unicode.trim(text).lower_ascii() {
    "" | "package" | "each" => :package
    "pound" | "lb" => :pound
    "kilo" | "kilogram" | "kg" => :kilo
    else => none
  }
}

pub fn read_yes_or_no(text: Str) -> Bool? {
  match unicode.trim(text).lower_ascii() {
    "yes" | "y" | "true" | "1" => true
    "" | "no" | "n" | "false" | "0" => false
    else => none
  }
}
