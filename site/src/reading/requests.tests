import ../sample { sample_store }

const catalog = Catalog(sample_store().products)

fn requests_in(message: Str) -> List<Request> {
  read_messages([Message { id: 1, text: message }], "Ana Ruiz", catalog)
}

fn heard(message: Str) -> Text { requests_in(message).map(describe).join("; ") }

fn describe(request: Request) -> Text {
  item = "{request.amount.label()} {request.name?.label else "_"}"
  match request.intent {
    :chat => "chat"
    :note => "note"
    :want => item
    :also => "also {item}"
    :more => "more {item}"
    :change => "change {item}"
    :redo => "redo {item}"
    :swap(from) => "swap {from.label} for {item}"
    :cancel => "cancel {request.name?.label else "_"}"
    :cancel_if_listed => "cancel or want {request.name?.label else "_"}"
    :keep => "keep {request.name?.label else "_"}"
    :as_is => "leave {request.name?.label else "_"} as is"
    :mention => "mention {item}"
  }
}

test "the brief's message" {
  message = "two pounds of onions, some milk, actually make that three pounds"
  expect heard(message) == "2 lb onions; some milk; redo 3 lb _"
  expect requests_in(message).map(it => it.quote.words).join(", ") == message
}

test "small talk is told from items" {
  expect heard("Hi Dana! Could you grab a dozen eggs please? Thanks, Ana")
    == "chat; 1 dozen eggs; chat; chat"
  expect heard("we're out of coffee, don't forget bananas x6") == "some coffee; 6 bananas"
  expect heard("3 avocados, ripe ones, for the party") == "3 avocados; note; note"
  expect heard("Leave it on the porch. I'll be home at 5") == "note; note"
  expect heard("the last bananas were green") == "mention some bananas"
}

test "corrections" {
  expect heard("Sorry, 3 lb of onions") == "change 3 lb onions"
  expect requests_in("6 bagels, no wait, 8")[1].quote.words == "no wait, 8"
  expect heard("actually 4 lemons and 5 limes") == "change 4 lemons; change 5 limes"
  expect heard("no wait 4") == "change 4 _"
  expect heard("3 lb, not 2") == "change 3 lb _"
  expect heard("change the onions to 3 lb") == "change 3 lb onions"
  expect heard("limes instead of lemons") == "swap lemons for some limes"
  expect heard("swap the lemons for 3 limes") == "swap lemons for 3 limes"
}

test "some words only look like corrections" {
  expect heard("make sure to get bananas") == "some bananas"
  expect heard("I meant to add bananas") == "some bananas"
  expect heard("I'll make spaghetti") == "mention some spaghetti"
}

test "additions" {
  expect heard("another pound of beef") == "more 1 lb beef"
  expect heard("another 2 lb") == "more 2 lb _"
  expect heard("2 more cans of beans") == "more 2 cans beans"
  expect heard("an extra lemon") == "more 1 lemon"
  expect heard("extra virgin olive oil") == "some extra virgin olive oil"
}

test "there are many ways to cancel" {
  message = each(
    "skip the milk",
    "no milk",
    "I don't need milk anymore",
    "take the milk off",
    "actually no milk",
    "never mind the milk",
    "cancel the 2 gallons of milk",
    "we already have milk",
  )
  expect heard(message) == "cancel milk"
}

test "only a clear 'scratch that' cancels the last item" {
  expect heard("scratch that") == "cancel _"
  expect heard("make that 0") == "cancel _"
  expect heard("can you drop them off") == "note"
  expect requests_in("cancel my order").map(it => it.extent) == [:several]
  expect requests_in("cancel everything").map(it => it.extent) == [:several]
}

test "a product that may not be wanted is asked about" {
  expect heard("I have eggs") == "mention some eggs"
  expect heard("for breakfast bagels") == "mention some bagels"
  expect heard("we have no eggs") == "some eggs"
}

test "a cancellation may cover several items" {
  expect heard("no milk or eggs") == "cancel milk; cancel eggs"
  expect heard("skip the milk, eggs") == "cancel milk; cancel or want eggs"
  expect heard("skip the milk and get eggs") == "cancel milk; some eggs"
  expect heard("skip the milk. Eggs") == "cancel milk; some eggs"
}

test "a change that doesn't give the new amount is unclear" {
  message = each("remove 2 lemons", "fewer lemons", "double the lemons")
  expect heard(message) == "change unclear amount lemons"
}

test "a second choice isn't an order" {
  expect heard("lemons, if they're out, get 3 limes") == "some lemons; note; mention 3 limes"
}

test "each quote is the message's own words" (message: Text) {
  for request in requests_in(message) {
    expect message[request.quote.start..].starts_with(request.quote.words)
  }
}

test "a condition may run on from a message's opening words" {
  expect heard("actually when if they have limes") == "change some limes"
}
