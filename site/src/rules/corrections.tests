import ./helpers { catalog }
import ./measure { Unit }
import ./names { Name }
import ./request { Intent, Quote }

const quote = Quote { message: 1, start: 0, words: "eggs" }

fn of(count: Int, unit: Unit) -> Amount { :measured(Measure { number: count * one, unit }) }

fn after(first: Amount, intent: Intent, amount: Amount) -> Text {
  var line =
    Line(Item(Name("eggs"), quote, catalog), Request { quote, intent: :want, amount: first })
  correct(edit line, Request { quote, intent, amount }, none)
  if line.is_canceled { "canceled" } else { line.amount_label() }
}

test "a correction replaces, and only more adds" {
  expect after(of(2, :pound), :change, of(1, :kilogram)) == "1 kg"
  expect after(of(2, :pound), :more, of(1, :kilogram)) == "2 lb + 1 kg"
  expect after(of(2, :pound), :more, :unstated) == "2 lb + unclear amount"
  expect after(of(2, :pound), :want, :unstated) == "2 lb"
  expect after(of(2, :pound), :cancel, :unstated) == "canceled"
}

test "a bare number keeps the earlier unit where that makes sense" {
  expect after(of(2, :pound), :redo, :bare(3 * one)) == "3 lb"
  expect after(of(2, :pound), :want, :bare(6 * one)) == "6"
  expect after(:packed(one, :can), :redo, :bare(3 * one)) == "3 cans"
  expect after(of(1, :dozen), :redo, :bare(2 * one)) == "2 dozen"
  expect after(of(1, :dozen), :redo, :bare(6 * one)) == "6"
  expect after(of(500, :gram), :redo, :bare(750 * one)) == "750 g"
  expect after(of(8, :ounce), :redo, :bare(2 * one)) == "unclear amount"
}
