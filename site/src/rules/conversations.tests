// Whole conversations, from a customer's words to what's bought and what's asked.
import ./bag { bag_of }
import ./customer { Customer }
import ./helpers { catalog, saying }
import ./questions { Question, questions_for }

fn open_for(customer: Customer) -> List<Question> {
  questions_for(bag_of(customer, catalog, []), catalog, [])
}

// Lists the packages that are bought, and then a "?" for each question.
fn outcome_for(customer: Customer) -> Text {
  picks = bag_of(customer, catalog, []).picks()
  bought = picks.map(it => "{it.purchase.count} {it.purchase.product.name}")
  (bought + open_for(customer).map(_ => "?")).join(", ")
}

fn outcome(texts: Str) -> Text { outcome_for(saying(texts)) }

fn asked(texts: Str) -> Text { open_for(saying(texts)).map(it => it.text).join(" ") }

test "the amount after 'to' replaces the earlier one" {
  expect outcome("6 apples, 3 limes | change the apples from 6 to 10")
    == "10 Honeycrisp apples, 3 Limes"
  expect outcome("6 apples | Reduce the apples from 6 to 4") == "4 Honeycrisp apples"
  expect outcome("2 lb onions | can you increase the onions from 2 to 5 pounds")
    == "3 Yellow onions"
}

test "an increase by some amount adds, and a reduction is asked about" {
  expect outcome("6 apples | increase the apples by 2") == "8 Honeycrisp apples"
  expect asked("6 apples | reduce the apples by 2") == "How many honeycrisp apples would you like?"
}
