import ../rules/matching { Catalog }
import ../sample { sample_store }
import ./terms { read_terms }

fn split(message: Str) -> Text {
  phrases = split_phrases(read_terms(message, Catalog(sample_store().products)))
  phrases.map(phrase => phrase.terms.map(it => it.text).join(" ")).join(" | ")
}

test "punctuation and 'and' separate items" {
  expect split("Milk, eggs and bread.\n- rice") == "milk | eggs | bread | rice"
  expect split(" ,.! ") == ""
}

test "an 'and' inside a name or an amount doesn't" {
  expect split("mac & cheese and half and half") == "mac and cheese | half and half"
  expect split("a pound and a half of beef and rice") == "a pound and a half of beef | rice"
}

test "a message with no commas is still split" {
  expect split("2 lb onions some milk 3 lemons actually 4")
    == "2 lb onions | some milk | 3 lemons | actually 4"
  expect split("onions for the soup 3 lemons") == "onions for the soup | 3 lemons"
  expect split("for the soup I need carrots") == "for the soup i | need carrots"
}

test "what belongs together stays together" {
  message = each(
    "onions 2 lb",
    "3 more lemons",
    "beef for 4 people",
    "take the milk off",
    "swap the lemons for 3 limes",
  )
  expect split(message) == message
  expect split("limes, not lemons") == "limes not lemons"
}
