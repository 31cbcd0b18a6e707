import ./bag { Bag, bag_of, picks_of }
import ./helpers { catalog, id_of, saying, shop }
import ./walk { walk_of }

// How many limes the shopper is told to take out of a cart that has these.
fn to_take_out(count: i128, bags: [Bag]) -> i128 {
  (cart, picks) =
    (Checklist { counts: Map.of([count], it => (id_of("Limes"), it)) }, picks_of(bags))
  held = bags.flat_map(it => it.held_products())
  strays = cart.strays(picks, held).sum(it => it.1)
  stop = walk_of(picks, shop).first() else return strays
  strays + if cart.at_stop(stop, held) is :over(extra) { extra } else { 0 }
}

test "limes are taken out of the cart only once it's known that nobody wants them" {
  later: List<(Text, i128?)> = [
    ("thanks", 4), ("make that 1", 1), ("skip the limes", 0), ("a few more limes", none),
    ("double the limes", none), ("make that 2 lb", none),
  ]

  (first, second) = (each(later), each(later))
  bags = [first, second].map(it => bag_of(saying("4 limes | {it.0}"), catalog, []))
  expected = if first.1 is some(ana) and second.1 is some(ben) { 8 - ana - ben } else { 0 }
  expect to_take_out(8, bags) == expected
}
