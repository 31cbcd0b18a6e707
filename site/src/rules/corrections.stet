// What a request does to the line that it's about.
import ./amount { Amount }
import ./landing { could_be }
import ./line { Change, Effect, Item, Line }
import ./matching { Catalog }
import ./measure { Measure, Number, one }
import ./request { Request }

// A bare number may take on a unit, or be left unclear and asked about, but is never another
// number. What's only a hint may be unclear too.
pub spec fn is_reading_of(amount: Amount, said: Request) -> Bool {
  if said.hint is not none and amount == :vague { return true }

  (:bare(number) | :times(number, _)) = said.amount else return amount == said.amount
  match amount {
    :bare(kept) | :times(kept, _) | :packed(kept, _) => kept == number
    :measured(kept) => kept.number == number
    else => amount == :vague
  }
}

// `item` is what the request names, if anything.
pub fn correct(edit line: Line, request: Request, item: Item?) {
  if item is some(named) and renames(line.item, named, request) { line.rename(named, request) }

  if must_wait(line, request) {
    line.propose(effect_of(line, request), request)
  } else {
    line.revise(change_for(line, request), request)
  }
}

// A line takes a later name if that says something new. "The bread" doesn't, after "sourdough".
pub fn renames(earlier: Item, later: Item, request: Request) -> Bool {
  claim if request.intent is :swap(_) | :redo { result or could_be(earlier, later) }

  if request.intent is :cancel | :cancel_if_listed | :keep | :as_is | :mention { return false }
  if request.is_held() and request.intent is not (:redo | :swap(_)) { return false }
  if later.name.is_same(earlier.name) { return false }

  // Nor does a nickname, after a substitute has been picked. A fuller name may overrule the pick.
  is_nickname = earlier.meant is :certain(meant)
    and later.meant.candidates().has(meant)
    and not earlier.name.is_within(later.name)
  if (later.name.is_within(earlier.name) or is_nickname)
      and request.intent is not (:redo | :swap(_)) {
    return false
  }

  not (earlier.found is :certain(id) and later.found.candidates().has(id))
}

fn change_for(line: Line, request: Request) -> Change {
  // A correction's amount replaces the earlier one.
  claim if request.is_correction()
      and request.amount != :unstated
      and not must_wait(line, request) {
    result is :set(amount) and is_reading_of(amount, request)
  }

  // A unit, a size or a share never becomes the amount.
  claim if request.hint is not none and result is :set(amount) { amount == :vague }

  // Nobody gets two amounts added together unless they asked for more.
  claim if result is :add(_) | :amend(_) { request.intent == :more }
  claim (result == :cancel)
    == (request.intent is :cancel | :cancel_if_listed and request.hold is not :waiting(_))
  claim if request.intent is :keep | :as_is { result == :keep }

  if must_wait(line, request) { return :keep }

  amount = amount_in_context(line, request)
  match request.intent {
    :cancel | :cancel_if_listed => if request.is_held() { :keep } else { :cancel }
    :keep | :as_is => :keep
    :more if not line.is_canceled => {
      added: Amount = if amount == :unstated { :vague } else { amount }
      if amends(line, request) { :amend(added) } else { :add(added) }
    }
    else => if amount == :unstated { :keep } else { :set(amount) }
  }
}

fn amends(line: Line, request: Request) -> Bool {
  request.corrects_addition and line.ends_in_addition
}

// Whether the words would change an amount that's already ordered, but are held for the shopper.
pub fn must_wait(line: Line, request: Request) -> Bool {
  // "Peaches, 3 if they look good" is a new item.
  is_first_amount = request.intent == :want
    and request.name is none
    and not line.latest_amount().is_definite()
    and line.history.size == 1
    and line.first_quote().message == request.quote.message
  request.is_held() and request.gives_amount() and not line.is_canceled and not is_first_amount
}

// What an amount that has to wait would do.
fn effect_of(line: Line, request: Request) -> Effect {
  if request.hint is some(hint) { return :needs_count(hint) }
  if request.intent == :more { return :adds }
  if is_repeat(line, request) { :either } else { :sets }
}

// Whether the item is asked for again, with no sign of whether that's instead or as well.
pub fn is_repeat(line: Line, request: Request) -> Bool {
  request.intent is :want | :also
    and request.amount.is_definite()
    and line.latest_amount().is_definite()
    and not line.is_canceled
}

// Whether a cancellation or a swap may be meant to leave some of the line.
pub fn may_leave_some(line: Line, request: Request, catalog: Catalog) -> Bool {
  // A skip on a condition takes nothing off by itself.
  if request.is_held() and request.is_cancellation() { return false }

  match request.extent {
    :whole => false
    :part | :several => true
    :amount(amount) =>
      not (line.wants is [want] and want.amount.without_times() == amount.without_times())
    :kind(name) => not name.is_within(line.item.name) and not catalog.has_spelling(name.spelling())
    :last_amount => line.wants.size + line.proposals.size > 1 and not line.is_canceled
    :last_words => line.history.size > 1
  }
}

// Whether "not 6" could be said of a line. It may quote one of the amounts, or what they come to.
pub fn has_amount(line: Line, quoted: Amount) -> Bool {
  claim if line.wants is [want]
      and want.amount is :bare(number) | :times(number, :plain)
      and quoted is :bare(said) | :times(said, :plain) {
    result == (number == said)
  }

  line.wants.any(it => could_be_quoted(it.amount, quoted))
    or (line.wants.size > 1 and line.wants.sum(it => it.amount.number() else 0) == quoted.number())
}

// After 6 limes and "2 more", "I meant 3 not 2" can only be about the addition.
pub fn quotes_only_addition(line: Line, quoted: Amount) -> Bool {
  line.ends_in_addition
    and line.wants.size > 1
    and line.wants.find_where(it => could_be_quoted(it.amount, quoted)) == line.wants.size - 1
}

fn could_be_quoted(amount: Amount, quoted: Amount) -> Bool {
  match (amount.plainly(), quoted.plainly()) {
    (:measured(asked), :measured(said)) =>
      asked.unit.dimension == said.unit.dimension and asked.size() == said.size()
    // A dozen eggs are 12.
    (:measured(measure), :bare(number)) | (:bare(number), :measured(measure))
      if measure.unit.dimension == :count and measure.size() == number => true
    (_, :measured(_)) | (:measured(_), :packed(_, _)) => false
    else => quoted.is_definite() and amount.number() == quoted.number()
  }
}

// After "two pounds", "make that three" means three pounds.
fn amount_in_context(line: Line, request: Request) -> Amount {
  // The pound in "I meant lb" only shows which item is meant.
  if request.hint is not none and request.amount.is_definite() { return :vague }

  // "Onions x2" takes no unit, but "make that x2" does.
  if request.amount is :times(_, :unclear) and request.name is not none { return request.amount }
  if request.amount is :times(_, :plain) and not is_one_measure_of_liquid(line) {
    return request.amount
  }

  :bare(number) = request.amount.without_times() else return request.amount

  // After "I meant lb", the earlier unit is the one thing that's known to be wrong.
  if line.proposals.any(it => it.effect is :needs_count(:size | :each)) { return :vague }

  // An addition that was unclear has no unit to pass on to the one that replaces it.
  latest = match line.wants {
    [.., before, last] if amends(line, request) and not last.amount.is_definite() => before.amount
    else => line.latest_amount()
  }

  // After "eggs x2", another number is no clearer.
  if latest is :times(_, :unclear) and not request.clues.is_amount_first {
    return :times(number, :unclear)
  }

  // A lone "6" is more likely the reply to "how many?" than six pounds.
  is_reply = request.intent == :want and request.name is none and line.latest().change != :keep
  if request.clues.is_amount_first or is_reply { return request.amount }

  match latest {
    // After a 5 lb bag, "make that ten" may be bags or pounds.
    :measured(_) if line.is_in_packages => :vague
    :measured(earlier) if earlier.unit == :dozen => after_dozens(earlier.number, number, request)
    :measured(earlier) => in_unit_of(earlier, number)
    :packed(_, container) => :packed(number, container)
    else => request.amount
  }
}

// After a gallon of milk, "milk x2" is two of those.
fn is_one_measure_of_liquid(line: Line) -> Bool {
  line.latest_amount() is :measured(earlier)
    and earlier.number == one
    and earlier.unit.dimension == :volume
}

// After a dozen eggs, "make that two" is two dozen and "make that six" is six eggs, since those
// are near what was asked for. "Make that four" and "two more" could be either.
fn after_dozens(dozens: Number, number: Number, request: Request) -> Amount {
  if request.intent == :more {
    return if number >= 6 * one { :bare(number) } else { :vague }
  }

  if number >= dozens * 6 { return :bare(number) }

  is_near = dozens <= number * 2 and number <= dozens * 2
  if is_near { :measured(Measure { number, unit: :dozen }) } else { :vague }
}

fn in_unit_of(earlier: Measure, number: Number) -> Amount {
  match earlier.unit {
    // After an 8 oz block, "make that two" is hardly two ounces, so it has to be asked about.
    :gram | :ounce | :milliliter | :fluid_ounce | :piece if number * 2 < earlier.number => :vague
    else => :measured(Measure { number, unit: earlier.unit })
  }
}
