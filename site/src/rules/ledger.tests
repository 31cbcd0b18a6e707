import ./helpers { catalog, id_of, shop }
import ./money { Tag }

fn first_bill(trip: Trip, ledger: Ledger) -> Bill { ledger.bill_for(trip.bags()[0], trip, catalog) }

fn standing(trip: Trip, ledger: Ledger) -> Standing { ledger.standing(first_bill(trip, ledger)) }

// A trip whose one customer has been ticked as paid, if her bill allows it.
fn paid_for(message: Str) -> (Trip, Ledger) {
  var trip = Trip(shop), ledger = Ledger()
  trip.add_message(trip.add_customer("Ana"), message)
  ledger.pay(first_bill(trip, ledger))
  (trip, ledger)
}

test "a bill that isn't final can't be ticked as paid" {
  (trip, ledger) = paid_for(each("6 apples", "2 lemons", "4 peaches", "some milk"))
  expect standing(trip, ledger) == :unpaid
}

test "a later message shows on a paid bill, even if the total stays the same" {
  (message, expected) = each(
    ("thanks!", Standing.paid(299)),
    ("actually 2 lb onions", Standing.paid(299)),
    ("actually 3 lb onions", Standing.short(299, 299)),
    ("skip the onions", Standing.over(299, 299)),
    ("skip the onions, a pack of tortillas", Standing.even(299)),
    ("skip the onions if they're soft", Standing.pending(299)),
    ("2 lemons", Standing.pending(299)),
  )
  var (trip, ledger) = paid_for("1 lb onions")
  trip.add_message(trip.customers[0].id, message)
  expect standing(trip, ledger) == expected
}

test "a later price, fee or empty shelf shows on a paid bill" {
  var (trip, ledger) = paid_for("1 lb onions")
  trip.store.set_tag(id_of("Yellow onions"), Tag { price: 2 })
  expect standing(trip, ledger) == :over(299, 99)
  ledger.rates.flat_fee = 1
  expect standing(trip, ledger) == :short(299, 1)
  trip.sold_out.push(id_of("Yellow onions"))
  expect standing(trip, ledger) == :pending(299)
}
