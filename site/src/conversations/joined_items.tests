// Two requests that turn out to be for one item, which is then corrected as a whole.
import ../rules/helpers { answering, outcome, outcome_for, sending }

test "an item that another was swapped for is corrected as a whole" {
  texts = "3 lemons, 2 limes | limes instead of lemons"
  expect outcome(texts) == "5 Limes"
  expect outcome("{texts} | make the limes 4") == "4 Limes"
  expect outcome("{texts} | skip the limes") == ""
  expect outcome("{texts} | skip the limes | don't skip the limes") == "5 Limes"
  expect outcome("{texts} | peaches instead of limes") == "5 Peaches"
}

test "an item that's added from a question joins the one on the list" {
  var customer = answering("3 limes | the 2 limes are for Sam", "Add limes")
  expect outcome_for(customer) == "5 Limes"
  customer = sending(customer, "make the limes 4")
  expect outcome_for(customer) == "4 Limes"
}
