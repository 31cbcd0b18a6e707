// Numbers that aren't amounts: ratios, prices and a list's numbering.
import ./bag { bag_of }
import ./helpers { asked, catalog, outcome, saying }
import ./notes { notes_of }

// Lists each note, and the product that it's beside.
fn noted(texts: Str) -> Text {
  notes_of([bag_of(saying(texts), catalog, [])])
    .map(note => "{note.quote.words}: {catalog.product(note.product else -1)?.name else "above"}")
    .join("; ")
}

test "a ratio or a price isn't the count" {
  (said, plain, note) = each(
    ("ground beef 80/20", "ground beef", "80/20: Ground beef"),
    ("90/10 ground beef", "ground beef", "90/10: Ground beef"),
    ("coffee (8.99)", "coffee", "8.99: Ground coffee"),
    ("2 lb 80/20 ground beef", "2 lb ground beef", "80/20: Ground beef"),
  )
  expect outcome(said) == outcome(plain) and asked(said) == asked(plain)
  expect noted(said) == note
}

test "'2 %' is '2%'" {
  expect outcome("1 gallon of 2 % milk") == "1 2% milk"
  expect outcome("2 % milk") == "1 2% milk, ?"
}

test "a fraction, a range and a weight with two decimals are still amounts" {
  expect outcome("1/2 lb beef, 2 - 3 limes") == "1 Ground beef, 3 Limes"
  expect outcome("1.25 lb beef") == "2 Ground beef"
}
