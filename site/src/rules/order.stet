// One customer's order so far, and how a request changes it once its meaning is settled.
import ./corrections { correct, must_wait }
import ./customer { Answer }
import ./landing { could_be, ranks_every_line }
import ./line { Item, Line }
import ./matching { Catalog }
import ./meaning { Meaning }
import ./order_specs {
  cannot_join, changes_only_topic, has_each_item_once, has_heard, has_only_topic_twice,
  has_taken_effect, is_from, keeps_all, keeps_amounts, keeps_to_its_line, lowers_only_its_line,
  only_leaves_off, phrases_in, stand_for_one_item, takes_off_just, takes_off_nothing, waits_on,
}
import ./pieces { mark_pieces }
import ./request { Quote, Request }
import ./targets { Context, Target }
import ./turn { Turn }

// Words that haven't been acted on, and the positions of the lines that they may be about.
pub data Doubt { request: Request, lines: List<Size> }

// An item that was asked for again, with no sign of whether that's instead or as well.
pub data Repeat { quote: Quote, earlier: Text }

pub type Order {
  pub readonly lines: List<Line> = [],
  pub readonly doubts: List<Doubt> = [],
  pub readonly notes: List<Quote> = [],
  pub readonly repeats: List<Repeat> = [],
  // These two are explained at `Context`.
  pub readonly recent: List<Size> = [],
  pub readonly topic: Size? = none,
}
  claim ranks_every_line(@recent, @topic, @lines.size)

pub fn Order.new() -> Order { Order {} }

pub fn Order.context(self, catalog: read Catalog) -> Context {
  Context(@lines, @recent, @topic, catalog)
}

pub fn Order.carry_out(edit self, meaning: Meaning) {
  claim if has_each_item_once(old @lines) { has_each_item_once(@lines) }

  // These words are kept, and so are all the earlier ones. A doubt stays one until it's answered.
  claim has_heard(self, meaning.turn.request.quote) or takes_off_nothing(old @lines, meaning)
  claim keeps_all(old self, self)

  claim if meaning.action is :take_off(firsts) { takes_off_just(old self, self, firsts) }
  claim lowers_only_its_line(old @lines, @lines, meaning)
  claim if has_each_item_once(old @lines) { keeps_to_its_line(old @lines, @lines, meaning) }

  // The order is what `act_on` and `join_topic` make of it, but for an item that's left off.
  spec ruled = joined(old self, meaning)
  claim only_leaves_off(ruled, self, meaning.turn.answer)

  former = @item_before(meaning)
  @act_on(meaning)
  prove if has_each_item_once(old @lines) and cannot_join(old @lines, meaning) {
    has_each_item_once(@lines)
  }

  @join_topic(former)
  prove self == ruled
  prove lowers_only_its_line(old @lines, @lines, meaning)
  @leave_off_topic(meaning.turn.answer)
}

fn Order.act_on(edit self, meaning: Meaning) {
  claim has_heard(self, meaning.turn.request.quote) or takes_off_nothing(old @lines, meaning)
  claim keeps_all(old self, self)
  claim meaning.action is :take_off(_) or changes_only_topic(old self, self)
  claim lowers_only_its_line(old @lines, @lines, meaning)
  claim keeps_to_its_line(old @lines, @lines, meaning)

  turn = meaning.turn
  match meaning.action {
    :apply(target) => @apply(turn, target)
    :repeat(at) => {
      @repeats.push(Repeat { quote: turn.request.quote, earlier: @lines[at].amount_label() })
      @apply(turn, :line(at))
    }
    :take_off(firsts) => @take_off(firsts, turn.request)
  }
}

// These claims hold whichever target is chosen.
pub fn Order.apply(edit self, turn: Turn, target: Target) {
  spec request = turn.request

  // No line is lost, and only the one that the request is about can change.
  claim @lines.size >= old @lines.size
  claim every at in 0..old @lines.size { target == :line(at) or @lines[at] == old @lines[at] }

  // After a correction, its own amount is the only one that stands.
  claim if target is :line(at)
      and request.intent is :change | :redo | :swap(_)
      and request.amount != :unstated
      and not must_wait(old @lines[at], request) {
    @lines[at].wants is [want] and is_from(want, request)
  }

  claim if target is :line(at) and must_wait(old @lines[at], request) {
    @lines[at].wants == old @lines[at].wants and waits_on(@lines[at], request)
  } else if target is :line(at) and request.intent is :change | :redo | :swap(_) | :more | :cancel {
    has_taken_effect(request, old @lines[at], @lines[at]) and @doubts == old @doubts
  }

  claim if request.hold is :waiting(_)
      and (target is not :line(_) or request.intent is not (:mention | :note | :chat)) {
    keeps_amounts(old @lines, @lines, request)
  }

  claim if request.gives_amount() and request.amount != :unstated and @topic is some(at) {
    waits_on(@lines[at], request) or @lines[at].wants.last()?.quote == request.quote
  }

  claim if request.intent is :swap(_) | :redo and turn.item is some(named) and @topic is some(at) {
    could_be(@lines[at].item, named)
  }

  // The line that was changed or begun is now the latest to be mentioned.
  claim match (target, turn.item) {
    (:line(at), _) => @topic == at
    (:new_line, some(_)) => @topic == old @lines.size
    else => @topic is none
  }

  claim @recent
    == if @topic is some(at) { [at] + (old @recent).filter(it => it != at) } else { old @recent }

  // An item that's to be kept is on the list, as the same item and at the amount that it had.
  claim if target is :line(at) and request.intent is :keep | :as_is {
    not @lines[at].is_canceled
      and @lines[at].item == old @lines[at].item
      and @lines[at].wants == old @lines[at].wants
  }

  // One that's to be skipped on a condition keeps its amount, and is marked to be asked about.
  claim if target is :line(at)
      and request.intent is :cancel | :cancel_if_listed
      and request.hold is :waiting(_) {
    @lines[at].wants == old @lines[at].wants and @lines[at].condition?.quote == request.quote
  }

  claim every at, line in old @lines {
    every mention in line.history { @lines[at].history.has(mention) }
  }

  claim every at, line in old @lines {
    every proposal in line.proposals {
      @lines[at].proposals.has(proposal)
        or (@lines[at].wants is [want] and want.quote == request.quote)
    }
  }

  claim keeps_all(old self, self)

  claim has_heard(self, request.quote)

  // The words aren't dropped.
  claim phrases_in(self) == phrases_in(old self) + 1

  @topic = none
  match (target, turn.item) {
    (:line(at), _) => {
      correct(edit @lines[at], turn.request, turn.item)
      @topic = at
    }
    (:new_line, some(named)) => {
      @lines.push(Line(named, turn.request))
      @topic = @lines.size - 1
    }
    // An answer that chose a line which has moved would count for nothing.
    (:unsure(lines), _) => {
      offered = lines.filter(it => not @lines[it].has_moved)
      @doubts.push(Doubt { request: turn.request, lines: offered })
    }
    else => @notes.push(turn.request.quote)
  }

  if @topic is some(at) { @recent = [at] + @recent.filter(it => it != at) }
}

// Takes off the lines that these words began. As after a doubt, none of them is the topic.
fn Order.take_off(edit self, firsts: [Quote], request: Request) {
  claim takes_off_just(old self, self, firsts) and keeps_all(old self, self) and @topic is none
  claim if any line in old @lines { firsts.has(line.history[0].quote) } {
    has_heard(self, request.quote)
  }

  @topic = none
  for edit line in @lines {
    if firsts.has(line.first_quote()) { line.take_off(request) }
  }
}

// The item of the line that's about to change.
fn Order.item_before(self, meaning: Meaning) -> Item? {
  if meaning.action is :apply(:line(at)) | :repeat(at) { @lines[at].item } else { none }
}

// After "limes instead of lemons", the lemons' amount joins any limes that were ordered anyway.
// `former` is the topic's item from before the latest words, unless they began its line.
fn Order.join_topic(edit self, former: Item?) {
  claim if has_only_topic_twice(old self) { has_each_item_once(@lines) }
  claim if has_each_item_once(old @lines) { self == old self }
  claim keeps_all(old self, self)
  claim @doubts == old @doubts and @repeats == old @repeats and @notes == old @notes
  claim @lines.size == old @lines.size

  // Either nothing needs joining, or the amounts move to the item's other line and that's all.
  claim if @topic == old @topic {
    self == old self
      and if @topic is some(at) {
        every position, line in @lines {
          position == at or not stand_for_one_item(line, @lines[at])
        }
      }
  } else {
    old @topic is some(from)
      and @topic is some(to)
      and stand_for_one_item(old @lines[to], old @lines[from])
      and @lines[from].is_canceled
      and @lines[from].has_moved
      and @lines[from].wants == old @lines[from].wants
      and not @lines[to].is_canceled
      and @lines[to].item == old @lines[to].item
      and @lines[to].wants == old @lines[to].wants + old @lines[from].wants
      and every at, line in old @lines { at == from or at == to or @lines[at] == line }
  }

  from = @topic else return
  if @lines[from].is_canceled { return }

  to = @recent.first_where(
    at => at != from
      and not @lines[at].is_canceled
      and @lines[at].item.is_called_same(@lines[from].item)
  ) else return
  line = copy @lines[from]
  @lines[to].absorb(line)
  @lines[from].give_up(former else line.item)
  @topic = to
  @recent = [to] + @recent.filter(it => it != to)
}

fn Order.leave_off_topic(edit self, answer: Answer) {
  claim only_leaves_off(old self, self, answer) and keeps_all(old self, self)

  if @topic is some(at) and answer.leaves_off(@lines[at].item.name.label) { @lines[at].leave_off() }
}

// The customer doesn't know what the shopper has left off, so it's heard as if it still stood.
pub fn Order.cancel_left_off(edit self) {
  claim keeps_all(old self, self)
  claim @lines.size == old @lines.size and every at, line in old @lines {
    @lines[at] == Line { ..line, is_canceled: line.is_canceled or line.is_left_off }
  }

  @lines = @lines.map(line => Line { ..line, is_canceled: line.is_canceled or line.is_left_off })
}

// Marks the amounts that a request has made counts of pieces, and keeps its figures as notes.
pub fn Order.note_details(edit self, request: Request, catalog: Catalog) {
  claim keeps_all(old self, self)
  claim if has_each_item_once(old @lines) { has_each_item_once(@lines) }

  if @topic is some(topic) { mark_pieces(edit @lines[topic], request, catalog) }
  @notes += request.figures
}

// A claim can't call a method that edits, so it calls these.
pub fn acted_on(take order: Order, meaning: Meaning) -> Order {
  order.act_on(meaning)
  order
}

fn joined(take order: Order, meaning: Meaning) -> Order {
  former = order.item_before(meaning)
  order.act_on(meaning)
  order.join_topic(former)
  order
}
