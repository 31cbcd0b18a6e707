// The single list that the shopper walks through the store with.
import ./bag { Pick }
import ./line { words_of }
import ./notes { Note, Notice, notes_beside, notices_of }
import ./product { Product }
import ./store { Store }

// One product to take off the shelf, and everyone that it's for.
pub data Stop { product: Product, picks: List<Pick> }

// Each customer's packages were rounded already, so nobody has to share one.
pub fn Stop.total(self) -> i128 { @picks.sum(it => it.purchase.count) }

pub fn walk_of(picks: [Pick], store: Store) -> List<Stop> {
  // Every pick has a stop, and a stop has all of its product's picks and no others.
  claim every pick in picks {
    any stop in result { stop.product.id == pick.purchase.product.id }
  }

  claim every stop in result {
    stop.picks == picks.filter(it => it.purchase.product.id == stop.product.id)
  }

  // Every stop is for something that was bought, and its total is what's bought of that in all.
  claim every stop in result {
    any pick in picks { pick.purchase.product == stop.product }
  }

  claim every stop in result {
    stop.total() == picks.sum(it => if it.purchase.product.id == stop.product.id {
      it.purchase.count
    } else {
      0
    })
  }

  // No product comes up twice, and the walk never goes back to an earlier aisle.
  claim every later in 0..result.size {
    every earlier in 0..later {
      result[earlier].product.id != result[later].product.id
        and store.position_of(result[earlier].product.aisle)
          <= store.position_of(result[later].product.aisle)
    }
  }

  var products = products_in(picks)
  products.sort_by(it => (store.position_of(it.aisle), it.id))
  products.map(product => Stop {
    product,
    picks: picks.filter(it => it.purchase.product.id == product.id),
  })
}

fn products_in(picks: [Pick]) -> List<Product> {
  claim every pick in picks {
    any product in result { product.id == pick.purchase.product.id }
  }

  claim every product in result {
    any pick in picks { pick.purchase.product == product }
  }

  claim every later in 0..result.size {
    every earlier in 0..later { result[earlier].id != result[later].id }
  }

  var products = List<Product>()
  for pick in picks {
    if not products.any(it => it.id == pick.purchase.product.id) {
      products.push(pick.purchase.product)
    }
  }

  products
}

pub data Aisle { key name: Text, stops: List<Stop> }

spec fn first_in(stops: [Stop], aisle: Text) -> Int {
  stops.find_where(it => it.product.aisle == aisle) else stops.size
}

pub fn by_aisle(stops: [Stop]) -> List<Aisle> {
  // Each stop is under its own aisle's heading, once and in its turn, and no heading is empty.
  claim every stop in stops {
    any aisle in result { aisle.name == stop.product.aisle }
  }

  claim every aisle in result {
    aisle.stops == stops.filter(it => it.product.aisle == aisle.name) and aisle.stops.size > 0
  }

  // No heading comes twice, and they're in the order in which the stops reach them.
  claim every later in 0..result.size {
    every earlier in 0..later {
      first_in(stops, result[earlier].name) < first_in(stops, result[later].name)
    }
  }

  var aisles = Map<Text, List<Stop>>()
  for stop in stops { aisles.get_or_insert(stop.product.aisle, []).push(stop) }
  aisles.map((name, within) => Aisle { name, stops: within })
}

// The headings that are shown follow the shopper's route, and never turn back.
pub proof fn headings_follow_the_route(picks: [Pick], store: Store) {
  require every pick in picks { store.products.has(pick.purchase.product) }

  spec stops = walk_of(picks, store)
  spec aisles = by_aisle(stops)
  claim every later in 0..aisles.size {
    every earlier in 0..later {
      store.aisles.find(aisles[earlier].name) is some(first)
        and store.aisles.find(aisles[later].name) is some(second)
        and first < second
    }
  }

  prove every stop in stops { store.aisles.has(stop.product.aisle) }
  prove every aisle in aisles {
    stops.get(first_in(stops, aisle.name))?.product.aisle == aisle.name
  }

  prove every aisle in aisles {
    store.aisles.find(aisle.name) is some(at) and at == store.position_of(aisle.name)
  }
}

// The walk as plain text, to paste into a note or a chat.
pub fn walk_text(stops: [Stop], notes: [Note]) -> Text {
  aisles = by_aisle(stops)
    .map(aisle => "{aisle.name}\n{aisle.stops.map(it => stop_text(it, notes)).join("\n")}")
  (notices_of(notes).map(notice_text) + aisles).join("\n\n")
}

fn notice_text(notice: Notice) -> Text {
  "Notes from {notice.name}{notice.quotes.map(it => "\n- “{it.words}”").join("")}"
}

fn stop_text(stop: Stop, notes: [Note]) -> Text {
  shares = stop.picks.map(pick => {
    noted = notes_beside(notes, pick).map(it => " (note: “{it.quote.words}”)").join("")
    "\n  {pick.name} {pick.purchase.count}: {words_of(pick.history)}{noted}"
  })

  "- {stop.product.name}: {stop.product.packages_label(stop.total())}{shares.join("")}"
}
