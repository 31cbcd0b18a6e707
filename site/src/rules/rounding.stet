// Turns amounts into whole packages. Two of the brief's rules are kept here: packages always cover
// what was asked for, and a weight never becomes a count without a known size.
import ./amount { Amount, Container }
import ./measure { Dimension, Measure, Number, one }
import ./product { Counting, Product }

// An amount of one product, in the terms that its package is compared in. If the size of a piece is
// known, a count is put in that size's terms.
pub data Bulk { dimension: Dimension, size: i128 }

pub fn bulk(product: Product, of: Measure) -> Bulk {
  claim result.size > 0

  if of.unit.dimension == :count
      and product.piece is some(piece)
      and piece.unit.dimension != :count {
    return Bulk { dimension: piece.unit.dimension, size: of.size() * piece.size() }
  }

  Bulk { dimension: of.unit.dimension, size: of.size() * one }
}

// What one package holds, on the scale that `need` uses.
pub fn capacity(product: Product) -> i128 {
  claim result > 0
  claim need(product, :measured(product.size)) == result

  bulk(product, product.size).size * one
}

// How much of the product an amount is, or none if that would be a guess.
pub fn need(product: Product, asked: Amount) -> i128? {
  claim if result is some(size) { size > 0 }
  claim if not asked.is_definite() { result is none }

  // Without a piece's size, a measure is only used if the package is measured in the same way.
  claim if asked is :measured(wanted) and product.piece is none {
    (result is not none) == (wanted.unit.dimension == product.size.unit.dimension)
  }

  // Nothing ever turns a weight into a volume, or a volume into a weight.
  claim if asked is :measured(wanted) and result is not none {
    (wanted.unit.dimension, product.size.unit.dimension) is not ((:weight, :volume)
      | (:volume, :weight))
  }

  match asked {
    :measured(wanted) => measured(product, wanted)
    :times(number, :unclear) if number > one and product.packs_pieces() => none
    :bare(number) | :times(number, _) => counted(product, number, product.counting)
    :packed(number, container) => counted(product, number, try meaning(product, container))
    :packages(number) => counted(product, number, :packages)
    :unstated | :vague => none
  }
}

fn measured(product: Product, wanted: Measure) -> i128? {
  asked = bulk(product, wanted)
  if asked.dimension == bulk(product, product.size).dimension { asked.size * one } else { none }
}

fn counted(product: Product, number: Number, counting: Counting) -> i128? {
  match counting {
    :packages => bulk(product, product.size).size * number
    :pieces => measured(product, Measure { number, unit: :piece })
  }
}

// Says whether "two cans" are two packages of the product, two pieces of it, or neither.
fn meaning(product: Product, said: Container) -> Counting? {
  sold = try product.container
  if said == sold or said == :pack { return :packages }
  if said.role == :single and product.size.unit.dimension == :count { return :pieces }
  if [said, sold].all(it => it.role == :wrapper or it == :bottle) { return :packages }
  none
}

// Says whether a count of several is one of the product's packages or of its pieces. "A dozen" are
// packages if each piece is one, as a loaf is.
pub fn counting_of(product: Product, asked: Amount) -> Counting? {
  if not asked.is_several() { return none }

  counting: Counting = match asked {
    :measured(_) => :pieces
    :packed(_, container) => try meaning(product, container)
    :packages(_) => :packages
    else => product.counting
  }

  is_piece_a_package =
    product.counting == :packages and counted(product, one, :pieces) == capacity(product)
  if is_piece_a_package { :packages } else { counting }
}

// Adds up the amounts, or returns none if any of them would be a guess.
pub fn total_need(product: Product, amounts: [Amount]) -> i128? {
  claim (result is none) == any asked in amounts { need(product, asked) is none }
  claim if result is some(total) { total == amounts.sum(asked => need(product, asked) else 0) }
  claim if result is some(total) { total >= amounts.size }

  var total: i128 = 0
  for asked in amounts { total += try need(product, asked) }
  total
}

// The fewest whole packages that cover all of one customer's amounts.
pub fn packages_for(product: Product, amounts: [Amount]) -> i128? {
  claim (result is none) == (total_need(product, amounts) is none)
  claim if result is some(count) and total_need(product, amounts) is some(total) {
    (count - 1) * capacity(product) < total <= count * capacity(product)
  }

  claim if result is some(count) and not amounts.is_empty() { count >= 1 }

  total = try total_need(product, amounts)
  (total + capacity(product) - 1) / capacity(product)
}

// The harm to rule out is a customer who gets too little. This says so in plain sizes, without the
// helpers above, so that a slip in one of those can't hide.
pub proof fn a_measure_is_never_short(product: Product, wanted: Measure) {
  spec (asked_by, sold_by) = (wanted.unit.dimension, product.size.unit.dimension)
  spec bought = packages_for(product, [:measured(wanted)])
  claim if asked_by == sold_by {
    bought is some(count) and count * product.size.size() >= wanted.size()
  }

  // Nor does anyone pay for a package that they don't need.
  claim if asked_by == sold_by and bought is some(count) {
    (count - 1) * product.size.size() < wanted.size()
  }

  claim if asked_by != sold_by and bought is some(count) {
    product.piece is some(piece)
      and if sold_by == :count {
        piece.unit.dimension == asked_by
          and count * product.size.size() * piece.size() >= wanted.size() * one
      } else {
        piece.unit.dimension == sold_by
          and count * product.size.size() * one >= wanted.size() * piece.size()
      }
  }
}

// Someone who asks for two and a half of the product's own bags gets three.
pub proof fn packages_are_never_short(product: Product, number: Number, container: Container) {
  require product.container == container
  claim packages_for(product, [:packed(number, container)]) is some(count)
    and (count - 1) * one < number <= count * one
}

// A bare number is that many packages, or else a count of pieces like any other.
pub proof fn a_count_is_never_short(product: Product, number: Number) {
  spec bought = packages_for(product, [:bare(number)])
  claim packages_for(product, [:times(number, :plain)]) == bought
  claim if product.counting == :packages {
    bought is some(count) and (count - 1) * one < number <= count * one
  } else {
    bought == packages_for(product, [:measured(Measure { number, unit: :piece })])
  }
}

// "X2" is bought only if it comes to that many packages, and is otherwise left for the shopper.
pub proof fn a_multiple_is_never_short(product: Product, number: Number) {
  require number > one

  spec bought = packages_for(product, [:times(number, :unclear)])
  spec is_one_piece = product.size.number == one and product.size.unit == :piece
  claim if product.counting == :pieces and not is_one_piece {
    bought is none
  } else {
    bought is some(count) and (count - 1) * one < number <= count * one
  }
}
