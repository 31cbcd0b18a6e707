fn cut(message: Str) -> Text { tokenize(message).map(token => token.text).join(" ") }

expect cut("Don’t forget JALAPEÑOS!") == "dont forget jalapenos ."
expect cut("2lbs. onions & 1½ gal 2% milk 🙏") == "2 lbs onions and 1 ½ gal 2% milk"
expect cut("onions 2 lb. Milk") == "onions 2 lb . milk"
expect cut("2-3 apples - a 6-pack, .5 kg") == "2 to 3 apples , a 6 pack , .5 kg"
expect cut("1. eggs\n2) 4 🥑") == "eggs . 4 🥑"
expect cut("[10:32, 1/8/2027] Ana Ruiz: 3 limes") == "3 limes"
expect cut("") == ""

test "tokens are pieces of the message, in order" (message: Text) {
  var done = 0
  for token in tokenize(message) {
    expect done <= token.start < token.end
    expect message.slice(token.start, token.end) is not none
    done = token.end
  }
}

test "a line with a time but no sender keeps its words" {
  expect cut("[10:32] 3 limes, and one more thing: rice") == "3 limes , and one more thing , rice"
}

test "a time stamp and a sender make no difference to the words after them" {
  stamp = each("[10:32]", "[10:32, 1/8/2027]", "[1/8/27, 10:32:15 AM]")
  sender = each("", " Ana:", " mom:", " Maria de la Cruz:", " +1 (555) 010-0199:")
  said = each(
    "3 limes",
    "3 limes: ripe ones",
    "Skip the limes: too dear",
    "Limes, Lemons: 3 each",
    "rice by 5:30",
    "Rice at 5:30",
  )
  expect cut("{stamp}{sender} {said}") == cut(said)
}

test "a remark in brackets isn't a time stamp" {
  expect cut("[note: ripe] Limes: 3") == "note , ripe limes , 3"
}
