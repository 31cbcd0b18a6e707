import ./helpers { catalog, id_of, saying }

// Lists what stands, and then each phrase that's in doubt with the items that it may be about.
fn summary(customer: Customer) -> Text {
  order = order_of(customer, catalog)
  standing = order.lines
    .filter(it => not it.is_canceled)
    .map(it => "{it.amount_label()} {it.item.name.label}")
  doubts =
    order.doubts.map(it => "? {it.lines.map(at => order.lines[at].item.name.label).join("/")}")
  (standing + doubts).join(", ").trim()
}

fn ordered(texts: Str) -> Text { summary(saying(texts)) }

test "the brief's correction passes over the milk" {
  expect ordered("two pounds of onions, some milk, actually make that three pounds")
    == "3 lb onions, some milk"
  expect ordered("two pounds of onions, some milk | make that three pounds")
    == "3 lb onions, some milk"
  expect ordered("two pounds of onions, some milk, make that a gallon") == "2 lb onions, 1 gal milk"
}

test "'that' is the latest item that was asked for in the same way" {
  expect ordered("2 lb onions, 1 lb beef, make that 3 lb") == "2 lb onions, 3 lb beef"
  expect ordered("2 lb onions, 4 lemons, no 6, sorry 5") == "2 lb onions, 5 lemons"
  expect ordered("a dozen eggs. Make it two") == "2 dozen eggs"
}

test "a correction that could mean two things changes neither" {
  expect ordered("2 lb onions, some cheddar, make that 3 lb")
    == "2 lb onions, some cheddar, ? cheddar/onions"
  expect ordered("2 yellow onions, 1 red onion, skip the onions")
    == "2 yellow onions, 1 red onion, ? red onion/yellow onions"
  expect ordered("4 lemons. I'll be home at 5, make that 6") == "4 lemons, ? lemons"
  expect ordered("make that three pounds") == "?"
}

test "a correction that names its item finds it anywhere" {
  expect ordered("2 lb yellow onions, 1 lb beef | make the onions 3")
    == "3 lb yellow onions, 1 lb beef"
  expect ordered("2 lb onions, rice | actually 6 onions") == "6 onions, some rice"
  expect ordered("sourdough, rice | skip the bread") == "some rice"
  expect ordered("2 jars of saffron | actually 1 jar of saffron") == "1 jar saffron"
}

test "a correction doesn't land on a different product with a similar name" {
  expect ordered("peanut butter | no butter") == "some peanut butter, ? peanut butter"
  expect ordered("peanut butter, butter | no butter") == "some peanut butter"
  expect ordered("rice | actually 3 lb of carrots") == "some rice, 3 lb carrots"
  expect ordered("rice, avocados, not ripe") == "some rice, some avocados"
}

test "more is added, and a later correction replaces all of it" {
  expect ordered("1 lb beef, rice | another pound of beef") == "1 lb + 1 lb beef, some rice"
  expect ordered("1 lb beef | 2 more | actually just 1 kg of beef") == "1 kg beef"
}

test "an item can be swapped for another, which keeps its amount" {
  expect ordered("3 lemons, rice | limes instead of lemons") == "3 limes, some rice"
  expect ordered("rice, 3 lemons, make that limes") == "some rice, 3 limes"
  expect ordered("2 gallons of milk | oat milk instead") == "2 gal oat milk"
  expect ordered("3 lemons, rice | limes instead") == "3 lemons, some rice, ? rice/lemons"
}

test "a canceled item can be asked for again" {
  expect ordered("rice, 3 lemons, scratch that") == "some rice"
  expect ordered("rice, 3 lemons, scratch that, make it 4") == "some rice, 4 lemons"
  expect ordered("3 lemons | no lemons | get the lemons after all") == "3 lemons"
  expect ordered("eggs, rice | found the eggs, skip them") == "some rice"
}

test "a reply fills in what was missing" {
  expect ordered("2 loaves of bread, rice | sourdough is fine") == "2 loaves sourdough, some rice"
  expect ordered("2 loaves of bread | the sourdough one") == "2 loaves sourdough"
  expect ordered("milk, rice | 2 gallons please") == "2 gal milk, some rice"
  expect ordered("rice: 4 lb") == "4 lb rice"
}

test "a new item doesn't swallow an earlier one" {
  expect ordered("bread and sourdough") == "some bread, some sourdough"
  expect ordered("chicken | chicken broth") == "some chicken, some chicken broth"
  expect ordered("4 tomatoes and 2 cans of tomatoes") == "4 tomatoes, 2 cans tomatoes"
}

test "the shopper can say what a doubtful correction was about" {
  var customer = saying("2 lb onions, some cheddar, make that 3 lb")
  order = order_of(customer, catalog)
  customer.decide(order.doubts[0].request.quote, :placement(:about(order.lines[0].first_quote())))
  expect summary(customer) == "3 lb onions, some cheddar"
}

test "once a misspelled item is matched, a correction replaces it" {
  var customer = saying("2 lb unyuns | actually 3 lb of onions")
  customer.decide(
    order_of(customer, catalog).lines[0].first_quote(),
    :product(id_of("Yellow onions")),
  )
  expect summary(customer) == "3 lb unyuns"
}
