// What the page shows on a first visit, so that there's something to try.
import ./reading/spreadsheet
import ./rules/store { Store }
import ./rules/trip { Trip }

const products_csv: Str = embed "sample_store.csv"

pub fn sample_store() -> Store {
  spreadsheet.with_csv(Store(), products_csv) catch _ { panic("the sample store is valid") }
}

pub fn sample_trip() -> Trip {
  var trip = Trip(sample_store())

  ana = trip.add_customer("Ana")
  trip.add_message(ana, "Hi Dana! Two pounds of onions, some milk, actually make that three pounds")
  trip.add_message(ana, "Also a dozen eggs, 4 ripe avocados and 2 cans of tomatoes for the chili")
  trip.add_message(ana, "Oh and 2 lb of peaches if they look good. Skip the eggs, sorry!")

  ben = trip.add_customer("Ben")
  trip.add_message(
    ben,
    "hey can you grab 1 lb onions 3 lemons a loaf of bread and a pound and a half of ground beef",
  )
  trip.add_message(ben, "limes instead of lemons\nand 18 eggs")
  trip.add_message(ben, "Leave it by the side door, thanks!")

  priya = trip.add_customer("Priya")
  trip.add_message(
    priya,
    "Good morning! This week:\n- 1 kg of apples\n- 500g spaghetti\n- oat milk x2\n- a pint of half & half\n- 2 bags of frozen peas",
  )
  trip.add_message(priya, "Could you add another bag of peas? And 6 bagels, no wait, 8")

  trip
}
