// Remembers which amounts are counts of pieces, since a swap or a substitute mustn't make packages
// of them.
import ./amount { Amount }
import ./line { Line, Want }
import ./matching { Catalog, Match }
import ./request { Request }
import ./rounding { counting_of }

// The line has just been changed by the request. Its words may name the substitute, or the item
// that it stands in for.
pub fn mark_pieces(edit line: Line, request: Request, catalog: Catalog) {
  claim line == Line { ..old line, wants: line.wants }

  // No amount changes, and one that has counted pieces always does.
  claim line.wants.size == old line.wants.size and every at, want in old line.wants {
    line.wants[at] == want or line.wants[at] == Want { ..want, counts_pieces: true }
  }

  is_swap = request.name is not none and request.intent is :swap(_) | :redo
  name = request.name else copy line.item.name
  found = copy line.item.found

  // The dozens in "make that two" are left over from the eggs, if those have been swapped.
  may_carry_dozens = request.amount is not :measured(_) and line.item.quote != line.first_quote()
  for edit want in line.wants {
    if want.quote != request.quote and not is_swap { continue }

    want.counts_pieces = want.counts_pieces
      or (may_carry_dozens and want.amount is :measured(asked) and asked.unit == :dozen)
      or may_be_pieces(want.amount, catalog.kinds_of(name), found, catalog)
  }
}

// `kinds` are the products that the item may be, and the shopper may have `found` one of them.
fn may_be_pieces(amount: Amount, kinds: [Int], found: Match, catalog: Catalog) -> Bool {
  if kinds.is_empty() { return amount.is_several() and amount is not :packed(_, _) }

  chosen = kinds.filter(id => found == :certain(id))
  (if chosen.is_empty() { kinds } else { chosen[..] })
    .filter_map(id => catalog.product(id))
    .any(it => counting_of(it, amount) == :pieces)
}
