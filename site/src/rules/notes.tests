import ./bag { bag_of }
import ./helpers { catalog, noted, saying }

test "a note goes beside the item that it follows in the same sentence" {
  expect noted("3 limes, 6 bananas, not too ripe, for the kids, 2 lemons")
    == "not too ripe: Bananas; for the kids: Bananas"
  expect noted("2 lbs. onions (small ones)") == "small ones: Yellow onions"
  expect noted("6 bananas | make it 8, not too ripe") == "not too ripe: Bananas"
  expect noted("3 lemons, 2 limes | limes instead of lemons, juicy ones") == "juicy ones: Limes"
}

test "any other note goes above the aisles" {
  texts = each(
    "6 bananas. _",
    "6 bananas\n_",
    "6 bananas | _",
    "_, 6 bananas",
    "3 limes, 6 mangoes, _",
    "3 limes, 6 bananas, _ | skip the bananas",
    "3 limes, the last bananas were green, _",
  )
  expect noted(texts.replace("_", "for the kids")) == "for the kids: above"
}

test "a note is only for its own customer's share" {
  bags = [("3 limes, big ones. Call me", 1), ("2 limes. Ring twice", 2)].map(
    ((text, id)) => bag_of(saying(text, id), catalog, [])
  )
  notes = notes_of(bags)
  expect bags.map(bag => notes_beside(notes, bag.picks()[0]).map(it => it.quote.words).join(""))
    == ["big ones", ""]
  expect notices_of(notes).map(it => "{it.name}: {it.quotes.map(quote => quote.words).join(", ")}")
    == ["Customer 1: Call me", "Customer 2: Ring twice"]
}
