// Works out which line of an order some words are about. Where a person could take them in two
// ways, this doesn't choose.
import ./amount { Amount }
import ./corrections { has_amount, may_leave_some, renames }
import ./landing
import ./line { Item, Line }
import ./matching { Catalog }
import ./names { Name }
import ./product { Product }
import ./request { Quote, Request }
import ./rounding { bulk, need }

// Lines are given by their positions.
pub type Target = line(Size) | new_line | unsure(List<Size>) | nothing

pub fn Target.position(self) -> Size? {
  if self is :line(at) { at } else { none }
}

// The order so far. `recent` has the lines' positions, with the one that was last mentioned first.
// `topic` is that line, unless the customer has gone on to something else since.
pub type Context {
  pub readonly lines: [Line],
  pub readonly recent: [Size],
  pub readonly topic: Size?,
  pub readonly catalog: read Catalog,
}
  claim landing.ranks_every_line(@recent, @topic, @lines.size)

pub fn Context.new(lines: [Line], recent: [Size], topic: Size?, catalog: read Catalog) -> Context {
  proved require landing.ranks_every_line(recent, topic, lines.size)
  claim result.lines == lines and result.recent == recent and result.topic == topic
  claim result.catalog == catalog

  Context { lines, recent, topic, catalog }
}

// Where a request lands if the shopper hasn't said. `item` is what it names, if anything.
pub fn Context.target_of(self, request: Request, item: Item?) -> Target {
  if request.intent == :note { return :nothing }

  target = @outright_target(request, item)
  named = item else return target
  if request.is_held() { @held_target(request, named, target) } else { target }
}

// No item is swapped by a request that has to wait, and a second choice adds none by itself.
fn Context.held_target(self, request: Request, named: Item, outright: Target) -> Target {
  // A swap waits for an answer even if what it would replace isn't on the list.
  is_swap = request.intent is :swap(former) and not former.is_same(named.name)
  is_spare = request.clues.is_second_choice and request.changes_amount()
  match outright {
    :line(at) if is_swap or renames(@lines[at].item, named, request) => :unsure([at])
    // Nor does a condition bring back an item that was swapped away, unless it's ordered afresh.
    :line(at)
      if @lines[at].is_canceled
        and (is_spare or (@lines[at].has_moved and not request.is_plain())) => :unsure([at])
    :new_line if is_swap or is_spare => :unsure([])
    else => outright
  }
}

// "Make it 3 lb for the spaghetti" may be about the spaghetti, or about the beef that goes with it.
// Nor is "10 not 6" plainly about the last item, if it's another that was 6.
fn Context.outright_target(self, request: Request, item: Item?) -> Target {
  claim if result is :line(at) { landing.may_land_on(self, request, item, at) }
  claim if result == :nothing { landing.is_about_nothing(self, request, item) }
  claim if result == :new_line { item is not none }
  claim if landing.is_new(self, request, item) { result == :new_line }
  claim every at in 0..@lines.size {
    if landing.must_land_on(self, request, item, at) { result == :line(at) }
  }

  target = @plain_target(request, item)
  lines: List<Size> = match target {
    :line(at) => [at]
    :unsure(several) => several
    :new_line | :nothing => return target
  }

  named = request.clues.purposes.flat_map(name => @lines_called(name, request.quote))
  if target is :line(at) and item is none and not named.has(at) and @may_answer(request, at) {
    return :unsure([at] + @active().filter(it => it != at))
  }

  if target is :line(at) and request.is_retraction() and not @remarked_on(at).is_empty() {
    return :unsure([at] + @remarked_on(at))
  }

  quoted = @lines_quoted(request)
  is_misquoted = not lines.any(at => quoted.has(at))
  others =
    @recent.filter(at => (named.has(at) or (is_misquoted and quoted.has(at))) and not lines.has(at))
  prove every other in named { @recent.has(other) }

  prove every name in request.clues.purposes {
    if target is :line(at) and others.is_empty() {
      landing.is_not_for_another(self, landing.item_called(self, name, request), at)
    }
  } by {
    prove every other in @lines_called(name, request.quote) { named.has(other) }
  }

  is_partial = target is :line(at) and may_leave_some(@lines[at], request, @catalog)
  if others.is_empty() and not is_partial { target } else { :unsure(lines + others) }
}

// The lines that have the request's old amount. A correction that names its item doesn't go by
// that, but "skip the 6" does, even if its condition has lent it a name.
fn Context.lines_quoted(self, request: Request) -> List<Size> {
  if request.name is not none and request.intent != :cancel { return [] }
  @recent.filter(at => request.clues.old_amount is some(amount) and has_amount(@lines[at], amount))
}

// "My husband bought apples" is read as an item that the store doesn't have, so a "cancel that"
// after it may be about the apples.
fn Context.remarked_on(self, remark: Size) -> List<Size> {
  claim result.is_empty() or landing.may_be_remark(self, remark)

  line = @lines[remark]
  if line.item.meant is not :unknown(_) or line.latest_amount() != :unstated { return [] }
  @active().filter(at => at != remark and line.item.name.mentions(@lines[at].item.name))
}

// "No, 2 please" may be the answer about any of several items, whichever was mentioned last.
fn Context.may_answer(self, request: Request, at: Size) -> Bool {
  proved require at < @lines.size
  claim result == landing.may_answer_about_another(self, request, none, at)

  is_already_so =
    request.intent is :keep | :as_is and not @lines[at].is_canceled and not @lines[at].is_left_off
  request.clues.follows_no and not is_already_so and @active().any(it => it != at)
}

// The lines that a request with this target may be about, as far as its words go.
pub fn Context.lines_meant(self, request: Request, item: Item?, target: Target) -> List<Size> {
  match (target, item) {
    (:line(at), _) => [at]
    // "Mangoes instead" is a new item, though it's in doubt for want of one to replace.
    (:unsure(lines), some(named)) if request.intent == :redo =>
      lines.filter(at => are_related(@lines[at].item, named))
    (:unsure(lines), _) => lines
    // "Keep the apples cold" is hardly a new item, though it's asked about as one.
    (:new_line, some(named)) if request.clues.refers_back and named.meant is :unknown(_) =>
      @recent.filter(at => @lines[at].item.name.is_within(named.name))
    else => []
  }
}

// "The onions" may be the red ones, but "the onion soup" isn't any of them.
fn Context.lines_called(self, name: Name, quote: Quote) -> List<Size> {
  claim every at in result {
    at < @lines.size and landing.is_called(self, name, quote, at)
  }

  claim every at in 0..@lines.size {
    if result.all(it => it == at) {
      landing.is_not_for_another(self, Item(name, quote, @catalog), at)
    }
  }

  item = Item(name, quote, @catalog)
  same = @same_lines(item)
  if not same.is_empty() { return same }

  @recent.filter(at => could_be_same(@lines[at].item, item) or @lines[at].item.name.ends_like(name))
}

fn Context.plain_target(self, request: Request, item: Item?) -> Target {
  claim if result is :line(at) { at < @lines.size and landing.fits(self, request, item, at) }
  claim if result == :nothing { landing.is_about_nothing(self, request, item) }
  claim if result == :new_line { item is not none }
  claim if landing.is_new(self, request, item) { result == :new_line }
  claim every at in 0..@lines.size {
    if landing.must_land_on(self, request, item, at) { result == :line(at) }
  }

  if request.intent is :keep | :as_is { return @kept_line(request, item) }

  named = item else return @target_of_unnamed(request)
  if request.intent is :swap(name) {
    former = Item(name, request.quote, @catalog)
    target = @corrected_line(former, request)
    if target != :nothing { return target }
  }

  match (request.intent, @corrected_line(named, request)) {
    (:want | :also | :cancel_if_listed, _) => @repeated_line(named, request)
    (:mention, _) => :unsure(@active().filter(at => are_related(@lines[at].item, named)))
    (:redo, :nothing | :unsure(_)) => @replaced_line(named)
    // "The citrus" and "the last one" aren't products, but may well be on the list.
    (:cancel, :nothing) if request.clues.presumes_item and named.found is :unknown(_) =>
      :unsure(@active())
    (:cancel, target) => target
    (_, :nothing) => :new_line
    (_, target) => target
  }
}

fn Context.active(self) -> List<Size> { @recent.filter(at => not @lines[at].is_canceled) }

fn Context.topic_within(self, message: Int) -> Size? {
  at = try @topic
  if @lines[at].latest().quote.message == message { at } else { none }
}

// The lines for just this item. A canceled one only counts if there's no other.
fn Context.same_lines(self, item: Item) -> List<Size> {
  claim every at in result {
    at < @lines.size and landing.is_same_item(@lines[at].item, item)
  }

  claim every at, line in @lines {
    if landing.is_same_item(line.item, item) {
      not result.is_empty() and (line.is_canceled or result.has(at))
    }
  }

  claim every at in 0..@lines.size {
    if landing.is_only_match(self, item, at) { result == [at] }
  }

  same = @recent.filter(at => are_same(@lines[at].item, item))
  standing = same.filter(at => not @lines[at].is_canceled)
  if standing.is_empty() { same[..min(same.size, 1)] } else { standing }
}

fn only(positions: [Size]) -> Target {
  if positions is [at] { :line(at) } else { :unsure(positions) }
}

// A plain request is new, unless it repeats an item or says which kind was meant.
fn Context.repeated_line(self, item: Item, request: Request) -> Target {
  claim if result is :line(at) { landing.is_best_match(self, item, at) }
  claim result != :nothing
  claim if every line in @lines { not landing.could_be(line.item, item) } { result == :new_line }

  same = @same_lines(item)

  // Limes that stand in for lemons come on top of the limes that were ordered anyway.
  if request.amount != :unstated
      and not same.is_empty()
      and not same.any(at => @lines[at].item.is_called_same(item)) {
    return :new_line
  }

  if not same.is_empty() { return only(same) }
  if request.intent == :also { return :new_line }

  close = @active().filter(at => could_be_same(@lines[at].item, item))
  if close is [at] and (request.clues.refers_back or @is_reply(item, @lines[at].item)) {
    :line(at)
  } else {
    :new_line
  }
}

// A later "sourdough" says which bread, but "chicken broth" doesn't say which chicken, and nor
// does "mac and cheese" say which cheese.
fn Context.is_reply(self, later: Item, earlier: Item) -> Bool {
  if later.quote.message == earlier.quote.message or earlier.found is not :one_of(_) {
    return false
  }

  [later.meant, later.found].any(it => it is :certain(id) and @catalog.is_kind_of(id, earlier.name))
}

fn Context.corrected_line(self, item: Item, request: Request) -> Target {
  claim if result is :line(at) { landing.is_best_match(self, item, at) }
  claim every at in 0..@lines.size {
    if request.intent != :keep and landing.is_only_match(self, item, at) { result == :line(at) }
  }

  same = @same_lines(item)
  among = @recent.filter(at => request.intent == :keep or not @lines[at].is_canceled)

  // "The onions" may be a nickname of the yellow ones, but not if red ones were ordered too.
  fuller = among.filter(at => item.name.is_within(@lines[at].item.name))
  prove if fuller.size > 1 { fuller[0] != fuller[1] }
  prove every at in fuller {
    at < @lines.size
      and landing.has_words(@lines[at].item.name, item.name)
      and (request.intent == :keep or not @lines[at].is_canceled)
  }

  if fuller.size > 1 and not same.any(at => @lines[at].item.name.is_same(item.name)) {
    return :unsure(fuller)
  }

  if not same.is_empty() { return only(same) }

  related = among.filter(at => are_related(@lines[at].item, item))
  if related is [at] and could_be_same(@lines[at].item, item) {
    if request.clues.refers_back or @lines[at].item.name.ends_like(item.name) { return :line(at) }
  }

  if related.is_empty() { :nothing } else { :unsure(related) }
}

fn Context.kept_line(self, request: Request, item: Item?) -> Target {
  target = if item is some(named) { @corrected_line(named, request) } else { @kept_topic(request) }
  match target {
    // "Don't change the eggs" doesn't say whether they're to come back.
    :line(at) if request.intent == :as_is and @lines[at].is_canceled => :unsure([at])
    // The customer seems to think that they've ordered it.
    :nothing if item?.found is some(:certain(_) | :one_of(_)) => :unsure([])
    else => target
  }
}

// "Don't cancel that" may be about anything that was taken off. The customer doesn't know what the
// shopper has made of a "never mind", so that counts whether or not it has been answered.
fn Context.kept_topic(self, request: Request) -> Target {
  off = @recent.filter(
    at => @lines[at].is_canceled
      or @lines[at].condition is not none
      or @lines[at].preface is not none
  )
  if request.intent == :keep and off.any(at => @topic != at) { return :unsure(off) }
  if @topic is some(at) { :line(at) } else { :nothing }
}

// "Make that limes" replaces whatever was just asked for.
fn Context.replaced_line(self, item: Item) -> Target {
  related = @active().filter(at => are_related(@lines[at].item, item))
  if @topic is some(at) and item.found is not :unknown(_) {
    if related == [at] or (related.is_empty() and @topic_within(item.quote.message) == at) {
      return :line(at)
    }
  }

  if @lines.is_empty() {
    :new_line
  } else {
    :unsure(if related.is_empty() { @active() } else { related })
  }
}

fn Context.target_of_unnamed(self, request: Request) -> Target {
  if request.intent == :mention { return :unsure(@active()) }
  if request.intent == :cancel {
    if @topic is some(at) and not @may_mean_others(request, at) { return :line(at) }
    return :unsure(@unspared(request))
  }

  if request.intent is :want | :also {
    @line_lacking_amount(request)
  } else {
    @line_for_amount(request.amount)
  }
}

// The lines that stand, apart from any that the request asks to keep.
pub fn Context.unspared(self, request: Request) -> List<Size> {
  spared = request.clues.spared.flat_map(name => @lines_called(name, request.quote))
  @active().filter(at => not spared.has(at))
}

// "Skip those" may be about everything in the message that the last item came in.
fn Context.may_mean_others(self, request: Request, at: Size) -> Bool {
  if request.extent != :last_amount { return request.extent == :several }

  // The condition in "4 lemons, 3 limes, skip them if they're hard" goes with the limes.
  message = @lines[at].latest().quote.message
  if request.is_held() and request.quote.message == message { return false }
  not @lines[at].is_canceled
    and @active()
      .any(other => other != at and @lines[other].history.any(it => it.quote.message == message))
}

// An amount by itself fills a gap, as in "milk, two gallons" or in a reply to a question.
fn Context.line_lacking_amount(self, request: Request) -> Target {
  if @topic_within(request.quote.message) is some(at) {
    if not @lines[at].latest_amount().is_definite() or @lines[at].latest().change == :keep {
      return :line(at)
    }
  }

  suited = @active().filter(at => @could_take(@lines[at], request.amount))
  lacking = suited.filter(at => not @lines[at].latest_amount().is_definite())
  if lacking is [at]
      and @topic is not none
      and @topic_within(request.quote.message) is none
      and not suited.any(other => other != at and @needs_count(@lines[other])) {
    :line(at)
  } else {
    :unsure(suited)
  }
}

// Whether an amount could be the reply to a question about how much of some item is wanted.
pub fn Context.awaits(self, amount: Amount) -> Bool {
  @lines.any(
    line => not line.is_canceled
      and @could_take(line, amount)
      and (not line.latest_amount().is_definite() or @needs_count(line))
  )
}

// "2 lb of peaches" gets a "how many?" too, so a reply may be meant for that.
fn Context.needs_count(self, line: Line) -> Bool {
  if line.awaits_count() { return true }

  :certain(id) = line.item.found else return false
  product = @catalog.product(id) else return false
  line.wants.any(it => it.need_of(product) is none)
}

// "Make that three pounds" reaches back to the last thing that was asked for by weight, past any
// milk. If it passes something that could be weighed too, it may mean either.
fn Context.line_for_amount(self, amount: Amount) -> Target {
  claim if result is :line(at) { landing.is_latest_to_suit(self, amount, at) }
  claim every at in 0..@lines.size {
    if landing.is_latest_alike(self, amount, at) { result == :line(at) }
  }

  var suited = List<Size>()
  for rank, at in @recent {
    invariant suited.is_empty()
      == every done in @recent[..rank] { not landing.suits(self, amount, done) }

    if @lines[at].is_canceled and @topic != at { continue }
    is_alike = are_same_kind(@lines[at].latest_amount(), amount)
    if is_alike or @could_take(@lines[at], amount) { suited.push(at) }
    if is_alike { break }
  }

  // After "come at five", "make that six" needn't be about the groceries at all.
  is_adrift = @topic is none and amount is :bare(_) | :times(_, _) | :vague
  if suited.is_empty() or is_adrift { :unsure(@active()) } else { only(suited) }
}

fn are_same_kind(earlier: Amount, later: Amount) -> Bool {
  match (earlier, later) {
    (:measured(first), :measured(second)) => first.unit.dimension == second.unit.dimension
    (:bare(_) | :times(_, _), :measured(second)) => second.unit.dimension == :count
    (:packed(_, first), :packed(_, second)) => first == second
    (_, :bare(_) | :times(_, _)) => earlier.is_definite()
    else => false
  }
}

fn Context.could_take(self, line: Line, amount: Amount) -> Bool {
  claim result == not landing.is_ruled_out(self, line, amount)

  products = line.item.found.candidates().filter_map(id => @catalog.product(id))
  products.is_empty() or products.any(product => could_be_asked_as(product, amount))
}

// Nobody asks for milk by the pound or onions by the gallon.
fn could_be_asked_as(product: Product, amount: Amount) -> Bool {
  claim result == not landing.never_comes_as(product, amount)

  match amount {
    :measured(asked) =>
      (asked.unit.dimension == :volume) == (bulk(product, product.size).dimension == :volume)
    :packed(_, _) => product.container is none or need(product, amount) is not none
    else => true
  }
}

fn are_same(first: Item, second: Item) -> Bool {
  claim result == landing.is_same_item(first, second)

  first.is_called_same(second) or (first.found is :certain(_) and first.found == second.found)
}

pub fn could_be_same(first: Item, second: Item) -> Bool {
  first.candidates().any(id => second.candidates().has(id))
}

pub fn are_related(first: Item, second: Item) -> Bool {
  first.name.ends_like(second.name)
    or first.name.is_within(second.name)
    or second.name.is_within(first.name)
    or first.suggestions().any(id => second.suggestions().has(id))
}
