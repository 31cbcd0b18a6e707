// What the shopper has ticked off. A tick remembers how many packages it was for, so a correction
// that comes afterward can't hide behind it.
import json { Json }
import ./bag { Pick }
import ./walk { Stop }

// The packages of each product that are in the cart, or in one customer's bag.
pub data Checklist is Json { counts: Map<Int, i128> = Map() }

pub type Progress = not_yet | done | short(i128) | over(i128) | waiting

// `held` has the products that someone wants, in an amount that's still to be settled.
pub fn Checklist.progress(self, product: Int, needed: i128, held: [Int]) -> Progress {
  claim (result == :done) == (@counts.get(product) == needed)
  claim (result == :not_yet) == not @counts.has(product)

  // Adding or taking out what it says leaves just what's needed.
  claim if result is :short(more) { more > 0 and @counts.get(product) == needed - more }
  claim if result is :over(extra) { extra > 0 and @counts.get(product) == needed + extra }

  // Nothing is taken out that may turn out to be wanted, and only that hides a change.
  claim if result is :over(_) { not held.has(product) }
  claim if result == :waiting {
    held.has(product) and @counts.get(product) is some(had) and had > needed
  }

  have = @counts.get(product) else return :not_yet
  if have == needed {
    :done
  } else if have < needed {
    :short(needed - have)
  } else if held.has(product) {
    :waiting
  } else {
    :over(have - needed)
  }
}

pub fn Checklist.at_stop(self, stop: Stop, held: [Int]) -> Progress {
  @progress(stop.product.id, stop.total(), held)
}

// A bag has each product once, so one that's picked for it isn't held back too.
pub fn Checklist.of_pick(self, pick: Pick) -> Progress {
  @progress(pick.purchase.product.id, pick.purchase.count, [])
}

// Ticks a product off, or with a count of none takes its tick away.
pub fn Checklist.set(edit self, product: Int, count: i128?) {
  if count is some(packages) {
    @counts[product] = packages
  } else {
    _ = @counts.swap_remove(product)
  }
}

// What's been ticked off that's neither picked nor held back, as products and counts.
pub fn Checklist.strays(self, picks: [Pick], held: [Int]) -> List<(Int, i128)> {
  claim every id, count in @counts {
    result.has((id, count))
      == (not held.has(id) and every pick in picks { pick.purchase.product.id != id })
  }

  @counts
    .map((id, count) => (id, count))
    .filter(((id, _)) => not held.has(id) and not picks.any(it => it.purchase.product.id == id))
}
