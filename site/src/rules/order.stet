// The second stage, which hears one customer's requests in turn and applies their corrections.
import ../reading/requests { read_messages }
import ./corrections { correct, is_repeat, must_wait }
import ./customer { Customer, Placement }
import ./landing {
  could_be, is_about_nothing, is_new, is_same_name, may_land_on, must_land_on, ranks_every_line,
}
import ./line { Item, Line, Want, line_begun_by }
import ./matching { Catalog }
import ./meaning { Meaning, settle }
import ./order_specs {
  takes_off_nothing, changes_only_topic, has_each_item_once, has_heard, has_heard_all, has_line,
  has_only_topic_twice, has_several, has_taken_effect, is_from, is_left_off, is_not_lowered,
  is_placed, is_plainly_for_more, keeps_all, keeps_amounts, lands_besides, next_after, phrases_in,
  stand_for_one_item, takes_off_just, waits_on,
}
import ./pieces { mark_pieces }
import ./request { Quote, Request }
import ./rereading { reread }
import ./targets { Context, Target }
import ./turn { Turn }

// Words that haven't been acted on, and the positions of the lines that they may be about.
pub data Doubt { request: Request, lines: List<Size> }

// An item that was asked for again, with no sign of whether that's instead or as well.
pub data Repeat { quote: Quote, earlier: Text }

pub type Order {
  pub readonly lines: List<Line> = [],
  pub readonly doubts: List<Doubt> = [],
  pub readonly notes: List<Quote> = [],
  pub readonly repeats: List<Repeat> = [],
  // These two are explained at `Context`.
  pub readonly recent: List<Size> = [],
  pub readonly topic: Size? = none,
}
  claim ranks_every_line(@recent, @topic, @lines.size)

pub fn Order.context(self, catalog: read Catalog) -> Context {
  Context(@lines, @recent, @topic, catalog)
}

pub fn order_of(customer: Customer, catalog: Catalog) -> Order {
  claim has_each_item_once(result.lines)

  // Only chat is dropped.
  claim has_heard_all(
    result,
    read_messages(customer.messages, customer.name, catalog, answers: customer.answers),
  )

  var order = Order {}
  order.hear_all(
    read_messages(customer.messages, customer.name, catalog, answers: customer.answers),
    customer,
    catalog,
  )
  order.cancel_left_off()
  order
}

// The customer doesn't know what the shopper has left off, so it's heard as if it still stood.
fn Order.cancel_left_off(edit self) {
  claim keeps_all(old self, self)
  claim @lines.size == old @lines.size and every at, line in old @lines {
    @lines[at] == Line { ..line, is_canceled: line.is_canceled or line.is_left_off }
  }

  @lines = @lines.map(line => Line { ..line, is_canceled: line.is_canceled or line.is_left_off })
}

fn Order.hear_all(edit self, requests: [Request], customer: Customer, catalog: Catalog) {
  proved require has_each_item_once(@lines)
  claim has_each_item_once(@lines)
  claim has_heard_all(self, requests)
  claim keeps_all(old self, self)

  turns = requests.map(it => Turn(it, customer.answer_to(it.quote), catalog))
  for at, turn in turns {
    meant = reread(@context(catalog), turn)
    @hear_in_turn(meant, turns[at + 1..], catalog)
    if @topic is some(topic) { mark_pieces(edit @lines[topic], turn.request, catalog) }
    @notes += turn.request.figures
  }
}

// Settles what the words after a request make of it, and then hears it.
fn Order.hear_in_turn(edit self, turn: Turn, later: [Turn], catalog: Catalog) {
  proved require has_each_item_once(@lines)
  claim has_each_item_once(@lines) and keeps_all(old self, self)
  claim turn.request.intent == :chat or has_heard(self, turn.request.quote)

  // Words that name no item never take one off unasked, if the next request is about another.
  spec names_none = turn.request.intent == :cancel and turn.request.name is none
  spec placed = turn.answer.placement
  claim if names_none and placed is none and next_after(turn.request, later) is some(next) {
    every at, line in old @lines {
      line.is_canceled
        or not @lines[at].is_canceled
        or not lands_besides(@context(catalog), at, next)
    }
  }

  // Whether the last item is then kept, taken off or still asked about, no other changes.
  claim if names_none
      and old @topic is some(last)
      and not old @lines[last].is_canceled
      and (placed is none
        or (placed is some(:keeps(first)) and line_begun_by(old @lines, first) == last)) {
    @lines.size == old @lines.size
      and every at, line in old @lines { at == last or @lines[at] == line }
  }

  if turn.request.intent == :chat { return }

  spared = @line_to_spare(turn, later, catalog)
  meant = if spared is some(at) { turn.as_preface(@lines[at]) } else { turn }
  meaning = settle(@context(catalog), meant)
  @carry_out(meaning)
}

// Finds the line that "never mind" would take off, if the words may only lead up to a request about
// another, as they do in "never mind, I don't need the apples".
fn Order.line_to_spare(self, turn: Turn, later: [Turn], catalog: Catalog) -> Size? {
  proved require has_each_item_once(@lines)
  claim if result is some(at) { @topic == at and turn.request.is_retraction() }
  claim if result is none
      and turn.request.is_retraction()
      and not turn.request.is_conditional
      and @topic is some(at)
      and not @lines[at].is_canceled
      and @context(catalog).target_of(turn.request, none) == :line(at)
      and next_after(turn.request, later) is some(next) {
    not lands_besides(heard(self, turn, catalog).context(catalog), at, next)
  }

  request = turn.request
  last = try @topic
  line = @lines[last]
  if not request.is_retraction() or request.is_conditional or line.is_canceled { return none }

  // "Never mind, scratch that" needs only one question.
  message = request.quote.message
  if line.preface == line.latest().quote and line.latest().quote.message == message { return last }
  if @context(catalog).target_of(request, none) != :line(last) { return none }

  // Her answer stands, even if the other item's message has been deleted since.
  if turn.answer.placement is some(:keeps(_)) { return last }

  rest = later[..later.find_where(it => it.request.quote.message != message) else later.size]
  if rest.all(it => it.request.intent == :chat) { return none }

  // What the next request is about can depend on whether the line is there, so this tries it.
  if heard(self, turn, catalog).turns_from(last, rest, catalog) { last } else { none }
}

// The order after a request, with no regard to what follows it.
pub fn heard(take order: Order, turn: Turn, catalog: Catalog) -> Order {
  meaning = settle(order.context(catalog), turn)
  order.carry_out(meaning)
  order
}

// Whether the first real request among these may be about some other line than `last`.
fn Order.turns_from(take self, last: Size, later: [Turn], catalog: Catalog) -> Bool {
  spec is_about_another = later.first_where(it => it.request.intent != :chat) is some(next)
    and lands_besides((old self).context(catalog), last, next)
  claim if is_about_another { result }

  ordered = @lines.size
  for done, turn in later {
    invariant if is_about_another {
      self == old self and every passed in later[..done] { passed.request.intent == :chat }
    }

    request = turn.request
    if request.intent == :chat { continue }

    // Choosing the last line for an amount doesn't settle that amount's condition.
    if not request.is_retraction()
        and turn.chosen_line(@lines) is some(at)
        and (at != last or not request.is_conditional) {
      return at != last and at < ordered
    }

    context = @context(catalog)
    target = context.target_of(request, turn.item)
    if context.lines_meant(request, turn.item, target).any(it => it != last and it < ordered) {
      return true
    }

    // "I changed my mind" is read as an item that the store doesn't know.
    is_talk =
      target == :new_line and request.amount == :unstated and turn.item?.meant is some(:unknown(_))
    if target != :nothing and not request.is_retraction() and not is_talk { return false }
    @apply(request, turn.item, target)
  }

  false
}

fn Order.items(self) -> List<Item> { @lines.map(it => it.item) }

pub fn Order.carry_out(edit self, meaning: Meaning) {
  spec said = meaning.turn.request.quote
  claim if has_each_item_once(old @lines) { has_each_item_once(@lines) }

  // These words are kept, and so are all the earlier ones. A doubt stays one until it's answered.
  claim has_heard(self, said) or takes_off_nothing(old @lines, meaning)
  claim keeps_all(old self, self)

  // The order is what `act_on` and `join_topic` make of it, but for an item that's left off.
  spec ruled = joined(old self, meaning)
  claim @doubts == ruled.doubts
    and @repeats == ruled.repeats
    and @notes == ruled.notes
    and @recent == ruled.recent
    and @topic == ruled.topic
    and @lines.size == ruled.lines.size
    and every at, line in ruled.lines {
      @lines[at]
        == if @topic == at and is_left_off(line, meaning.turn.answer) {
          Line { ..line, is_left_off: true, condition: none }
        } else {
          line
        }
    }

  items = @items()
  @act_on(meaning)
  @join_topic(items)
  if @topic is some(at) and meaning.turn.answer.leaves_off(@lines[at].item.name.label) {
    @lines[at].leave_off()
  }
}

fn Order.act_on(edit self, meaning: Meaning) {
  claim has_heard(self, meaning.turn.request.quote) or takes_off_nothing(old @lines, meaning)
  claim keeps_all(old self, self)
  claim meaning.action is :take_off(_) or changes_only_topic(old self, self)

  Turn { request, item, .. } = meaning.turn
  match meaning.action {
    :apply(target) => @apply(request, item, target)
    :repeat(at) => {
      @repeats.push(Repeat { quote: request.quote, earlier: @lines[at].amount_label() })
      @apply(request, item, :line(at))
    }
    :take_off(firsts) => @take_off(firsts, request)
  }
}

// A claim can't call a method that edits, so it calls these.
pub fn acted_on(take order: Order, meaning: Meaning) -> Order {
  order.act_on(meaning)
  order
}

fn joined(take order: Order, meaning: Meaning) -> Order {
  items = order.items()
  order.act_on(meaning)
  order.join_topic(items)
  order
}

// After "limes instead of lemons", the lemons' amount joins any limes that were ordered anyway.
// `former` has each line's item from before the latest words.
fn Order.join_topic(edit self, former: [Item]) {
  claim if has_only_topic_twice(old self) { has_each_item_once(@lines) }
  claim keeps_all(old self, self)
  claim @doubts == old @doubts and @repeats == old @repeats and @notes == old @notes
  claim @lines.size == old @lines.size

  // Either nothing needs joining, or the amounts move to the item's other line and that's all.
  claim if @topic == old @topic {
    self == old self
      and if @topic is some(at) {
        every position, line in @lines {
          position == at or not stand_for_one_item(line, @lines[at])
        }
      }
  } else {
    old @topic is some(from)
      and @topic is some(to)
      and stand_for_one_item(old @lines[to], old @lines[from])
      and @lines[from].is_canceled
      and @lines[from].has_moved
      and @lines[from].wants == old @lines[from].wants
      and not @lines[to].is_canceled
      and @lines[to].item == old @lines[to].item
      and @lines[to].wants == old @lines[to].wants + old @lines[from].wants
      and every at, line in old @lines { at == from or at == to or @lines[at] == line }
  }

  from = @topic else return
  if @lines[from].is_canceled { return }

  to = @recent.first_where(
    at => at != from
      and not @lines[at].is_canceled
      and @lines[at].item.is_called_same(@lines[from].item)
  ) else return
  line = copy @lines[from]
  @lines[to].absorb(line)
  @lines[from].give_up(former.get(from) else line.item)
  @topic = to
  @recent = [to] + @recent.filter(it => it != to)
}

// Takes off the lines that these words began. As after a doubt, none of them is the topic.
fn Order.take_off(edit self, firsts: [Quote], request: Request) {
  claim takes_off_just(old self, self, firsts) and keeps_all(old self, self)
  claim if any line in old @lines { firsts.has(line.history[0].quote) } {
    has_heard(self, request.quote)
  }

  @topic = none
  for edit line in @lines {
    if firsts.has(line.first_quote()) { line.take_off(request) }
  }
}

// These claims hold whichever target is chosen.
fn Order.apply(edit self, request: Request, item: Item?, target: Target) {
  proved require item is none or item?.quote == request.quote

  // No line is lost, and only the one that the request is about can change.
  claim @lines.size >= old @lines.size
  claim every at in 0..old @lines.size { target == :line(at) or @lines[at] == old @lines[at] }

  // After a correction, its own amount is the only one that stands.
  claim if target is :line(at)
      and request.intent is :change | :redo | :swap(_)
      and request.amount != :unstated
      and not must_wait(old @lines[at], request) {
    @lines[at].wants is [want] and is_from(want, request)
  }

  claim if target is :line(at) and must_wait(old @lines[at], request) {
    @lines[at].wants == old @lines[at].wants and waits_on(@lines[at], request)
  } else if target is :line(at) and request.intent is :change | :redo | :swap(_) | :more | :cancel {
    has_taken_effect(request, old @lines[at], @lines[at]) and @doubts == old @doubts
  }

  claim if request.is_conditional
      and (target is not :line(_) or request.intent is not (:mention | :note | :chat)) {
    keeps_amounts(old @lines, @lines, request)
  }

  claim if request.gives_amount() and request.amount != :unstated and @topic is some(at) {
    waits_on(@lines[at], request) or @lines[at].wants.last()?.quote == request.quote
  }

  claim if request.intent is :swap(_) | :redo and item is some(named) and @topic is some(at) {
    could_be(@lines[at].item, named)
  }

  // The line that was changed or begun is now the latest to be mentioned.
  claim match (target, item) {
    (:line(at), _) => @topic == at
    (:new_line, some(_)) => @topic == old @lines.size
    else => @topic is none
  }

  claim @recent
    == if @topic is some(at) { [at] + (old @recent).filter(it => it != at) } else { old @recent }

  // An item that's to be kept is on the list, as the same item and at the amount that it had.
  claim if target is :line(at) and request.intent is :keep | :as_is {
    not @lines[at].is_canceled
      and @lines[at].item == old @lines[at].item
      and @lines[at].wants == old @lines[at].wants
  }

  // One that's to be skipped on a condition keeps its amount, and is marked to be asked about.
  claim if target is :line(at)
      and request.intent is :cancel | :cancel_if_listed
      and request.is_conditional {
    @lines[at].wants == old @lines[at].wants and @lines[at].condition?.quote == request.quote
  }

  claim every at, line in old @lines {
    every mention in line.history { @lines[at].history.has(mention) }
  }

  claim every at, line in old @lines {
    every proposal in line.proposals {
      @lines[at].proposals.has(proposal)
        or (@lines[at].wants is [want] and want.quote == request.quote)
    }
  }

  claim keeps_all(old self, self)

  claim has_heard(self, request.quote)

  // The words aren't dropped.
  claim phrases_in(self) == phrases_in(old self) + 1

  @topic = none
  match (target, item) {
    (:line(at), _) => {
      correct(edit @lines[at], request, item)
      @topic = at
    }
    (:new_line, some(named)) => {
      @lines.push(Line(named, request))
      @topic = @lines.size - 1
    }
    // An answer that chose a line which has moved would count for nothing.
    (:unsure(lines), _) =>
      @doubts.push(Doubt { request, lines: lines.filter(it => not @lines[it].has_moved) })
    else => @notes.push(request.quote)
  }

  if @topic is some(at) { @recent = [at] + @recent.filter(it => it != at) }
}
