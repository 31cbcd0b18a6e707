import ./helpers { asked, id_of, open_for, pressing, saying }

test "a clear order raises no questions, and nor does a canceled one" {
  expect asked("3 lb onions, a dozen eggs, saffron, skip the saffron") == ""
}

test "questions about products" {
  expect asked("1 bread") == "Which bread would you like: sourdough bread or whole wheat bread?"
  expect asked("1 brocoli") == "I couldn't find “brocoli”. Would broccoli do?"
  expect asked("3 onions", [id_of("Yellow onions")])
    == "They're out of yellow onions. Would red onions do?"
}

test "questions about amounts" {
  expect asked("a few limes") == "How many limes would you like?"
  expect asked("some milk") == "For the whole milk, is one ½ gal jug enough?"
  expect asked("2 lb peaches")
    == "You asked for 2 lb, but the store doesn't sell peaches that way. How many peaches should I get?"
  expect asked("2 limes | 3 limes")
    == "You mentioned limes twice. Is that 3 in all, or on top of the 2?"
}

test "the reply numbers its questions" {
  expect reply_to("Ana", open_for(saying("2 lb onions, some cheddar, make that 3 lb"))) == """
    Hi Ana! A few quick questions:
    1. When you said “make that 3 lb”, was that about the onions or the cheddar?
    2. For the cheddar cheese, is one 8 oz block enough?
    """
}

test "every choice that's offered settles its question" {
  customer = saying(
    "bread, brocoli, 2 lb peaches, 2 limes, 3 limes, some cheddar, make that 3 lb. The apples were good"
  )
  expect open_for(customer).size == 7
  for question in open_for(customer) {
    for choice in question.choices {
      expect not open_for(pressing(customer, choice)).any(it => it.text == question.text)
    }
  }
}
