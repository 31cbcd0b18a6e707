// "Eggs x2" may be two eggs or two cartons.
import ./customer { Packages }
import ./helpers { id_of, open_for, outcome, outcome_for, saying }

test "'x2' of something that's packed but counted by the piece asks how many packages" {
  var customer = saying("eggs x2, milk x2, limes x3")
  expect outcome_for(customer) == "2 Whole milk, 3 Limes, ?"
  expect outcome("2x bagels") == "?"
  expect outcome("2 eggs") == "1 Large eggs"

  eggs = Packages { product: id_of("Large eggs"), count: 2 }
  customer.decide(open_for(customer)[0].quote, :packages(eggs))
  expect outcome_for(customer) == "2 Large eggs, 2 Whole milk, 3 Limes"
}
