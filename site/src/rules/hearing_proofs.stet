// What's proved about hearing one request, whatever the order so far. Nothing here runs.
// Each lemma supposes that the calls it's about return, as a claim on a function does.
// "On a condition" covers each reason that a request has to wait for, such as a "maybe".
import ./customer { Placement }
import ./landing { could_be, is_about_nothing, is_new, is_same_name, may_land_on, must_land_on }
import ./line { Want, line_begun_by }
import ./matching { Catalog }
import ./meaning { as_placed, by_own_rules, settle }
import ./order { Order, acted_on }
import ./order_specs {
  changes_only, has_each_item_once, has_line, has_several, has_taken_effect, is_from,
  is_not_lowered, is_placed, is_plainly_for_more, keeps_amounts, lands_besides, next_after,
  takes_off_just, waits_on,
}
import ./prefaces { heard, held_if_preface }
import ./rereading { reread }
import ./turn { Turn }

// What the page's own rules make of a request. `settle` claims to go by them wherever the shopper
// hasn't answered, and `Order.carry_out` claims what else then happens.
fn interpreted(order: Order, turn: Turn, catalog: Catalog) -> Order {
  acted_on(order, by_own_rules(order.context(catalog), turn))
}

pub proof fn words_land_on_their_item(before: Order, turn: Turn, catalog: Catalog) {
  require interpreted(before, turn, catalog) returns _

  spec request = turn.request
  spec item = turn.item
  spec context = before.context(catalog)
  spec after = interpreted(before, turn, catalog)

  // The words change no line but one that they may be about.
  claim every at, line in before.lines {
    after.lines[at] == line or may_land_on(context, request, item, at)
  }

  // Nor do they change any but the one that `target_of` gives.
  claim every at, line in before.lines {
    after.lines[at] == line or context.target_of(request, item) == :line(at)
  }

  // After an opening "no", words that name no item leave an order of several as it was.
  claim if request.clues.follows_no
      and item is none
      and request.clues.purposes.is_empty()
      and has_several(before.lines) {
    every at, line in before.lines {
      after.lines[at].item == line.item
        and after.lines[at].wants == line.wants
        and after.lines[at].is_canceled == line.is_canceled
    }
  }

  // A cancellation that names no item changes just the topic, or nothing.
  claim if request.intent == :cancel and item is none {
    after.lines.size == before.lines.size
      and if after.topic is some(at) {
        before.topic == at
          and request.extent != :several
          and context.target_of(request, none) == :line(at)
      }
  }
}

pub proof fn a_correction_takes_effect(before: Order, turn: Turn, catalog: Catalog) {
  require interpreted(before, turn, catalog) returns _

  spec request = turn.request
  spec item = turn.item
  spec context = before.context(catalog)
  spec after = interpreted(before, turn, catalog)

  // Plain words take effect on their item's line, and nothing is put in doubt.
  claim if request.intent == :cancel or request.hold is not :waiting(_) {
    every at, line in before.lines {
      if must_land_on(context, request, item, at) {
        has_taken_effect(request, line, after.lines[at]) and after.doubts == before.doubts
      }
    }
  }

  // Any correction's amount takes effect, waits on its condition, or is put in doubt.
  claim if request.intent is :change | :redo | :swap(_) and request.amount != :unstated {
    (after.topic is some(at)
        and not after.lines[at].is_canceled
        and after.lines[at].wants is [want]
        and is_from(want, request))
      or (request.hold is :waiting(_)
        and after.topic is some(at)
        and waits_on(after.lines[at], request))
      or after.doubts.last()?.request == request
  }

  // After a swap, the line is for the new item.
  claim if request.intent is :swap(_) | :redo and item is some(named) and after.topic is some(at) {
    could_be(after.lines[at].item, named)
  }
}

pub proof fn no_request_is_lost(before: Order, turn: Turn, catalog: Catalog) {
  require interpreted(before, turn, catalog) returns _

  spec request = turn.request
  spec item = turn.item
  spec context = before.context(catalog)
  spec after = interpreted(before, turn, catalog)

  // No request is passed off as a note, and one for something new is put on the list.
  claim after.notes == before.notes
    or request.intent == :note
    or is_about_nothing(context, request, item)
  claim if is_new(context, request, item) {
    after.lines.last() is some(line)
      and after.lines == before.lines + [line]
      and line.item == item
      and not line.is_canceled
      and line.wants == [Want { amount: request.amount, quote: request.quote }]
  }

  // A plain request that replaces a definite amount is marked to be asked about.
  claim if request.intent is :want | :also and request.amount is not (:unstated | :vague) {
    every at, line in before.lines {
      if after.lines[at] != line
          and not line.is_canceled
          and line.wants.last()?.amount is not (none | some(:unstated | :vague)) {
        after.repeats.last()?.quote == request.quote
      }
    }
  }
}

pub proof fn nothing_changes_on_a_condition(before: Order, turn: Turn, catalog: Catalog) {
  require interpreted(before, turn, catalog) returns _

  spec request = turn.request
  spec item = turn.item
  spec after = interpreted(before, turn, catalog)

  // Only an outright cancellation takes an item off.
  claim if request.hold is :waiting(_) or request.intent is not (:cancel | :cancel_if_listed) {
    every at, line in before.lines { line.is_canceled or not after.lines[at].is_canceled }
  }

  // No amount that's already ordered changes on a condition.
  claim if request.hold is :waiting(_) and request.intent != :chat {
    keeps_amounts(before.lines, after.lines, request)
  }

  // No item is swapped for another on a condition either. That's only put in doubt.
  claim if request.hold is :waiting(_) {
    every at, line in before.lines { after.lines[at].item == line.item }
  }

  claim if request.hold is :waiting(_)
      and request.intent is :swap(former)
      and item is some(latter)
      and not is_same_name(former, latter.name) {
    after.lines == before.lines and after.doubts.last()?.request == request
  }
}

pub proof fn a_condition_waits_for_its_answer(before: Order, turn: Turn, catalog: Catalog) {
  require interpreted(before, turn, catalog) returns _

  spec request = turn.request
  spec item = turn.item
  spec context = before.context(catalog)
  spec after = interpreted(before, turn, catalog)

  // A skip on a condition is marked on its line or put in doubt, if there's anything to skip.
  claim if request.hold is :waiting(_) and request.intent == :cancel {
    (after.topic is some(at) and has_taken_effect(request, before.lines[at], after.lines[at]))
      or after.doubts.last()?.request == request
      or is_about_nothing(context, request, item)
  }

  // An amount on a condition isn't dropped. It waits on its line, is put in doubt, or begins an
  // item.
  claim if request.hold is :waiting(_) and request.gives_amount() and request.amount != :unstated {
    after.doubts.last()?.request == request
      or (after.topic is some(at)
        and (waits_on(after.lines[at], request)
          or after.lines[at].wants.last()?.quote == request.quote))
  }

  // It goes on waiting until the customer gives an amount outright.
  claim every at, line in before.lines {
    every proposal in line.proposals {
      after.lines[at].proposals.has(proposal)
        or (after.lines[at].wants is [want] and want.quote == request.quote)
    }
  }

  // The mark of a skip stays until the customer says outright whether to keep the item.
  claim if request.hold is :waiting(_)
      or request.intent is not (:cancel | :cancel_if_listed | :keep) {
    every at, line in before.lines {
      line.condition is none or after.lines[at].condition is not none
    }
  }
}

pub proof fn an_addition_only_adds(before: Order, turn: Turn, catalog: Catalog) {
  require interpreted(before, turn, catalog) returns _

  spec request = turn.request
  spec after = interpreted(before, turn, catalog)

  // A request for more takes nothing from any line.
  claim if request.intent == :more {
    every at, line in before.lines { is_not_lowered(line, after.lines[at], request) }
  }
}

// Asking for more of an item leaves all its amounts, even in words that were read as a swap.
pub proof fn more_never_lowers(before: Order, turn: Turn, catalog: Catalog) {
  require is_plainly_for_more(turn.request) and turn.answer.placement is none
  require reread(before.context(catalog), turn) returns _
  require heard(before, reread(before.context(catalog), turn), catalog) returns _

  spec meant = reread(before.context(catalog), turn)
  spec after = heard(before, meant, catalog)

  claim every at, line in before.lines {
    if turn.item is none or (turn.item is some(named) and line.item.is_called_same(named)) {
      is_not_lowered(line, after.lines[at], turn.request)
    }
  }
}

pub proof fn a_placement_does_no_more(
  before: Order,
  turn: Turn,
  placement: Placement,
  catalog: Catalog,
) {
  require acted_on(before, as_placed(before.context(catalog), turn, placement)) returns _

  spec said = turn.request
  spec after = acted_on(before, as_placed(before.context(catalog), turn, placement))

  // It changes only the line that the shopper chose.
  claim if placement.line() is some(first) and has_line(before.lines, first) {
    (every at, line in before.lines { after.lines[at] == line or line.history[0].quote == first })
      and if after.topic is some(at) {
        at < before.lines.size and before.lines[at].history[0].quote == first
      }
  }

  // To say which item an amount is for doesn't settle its condition, and to keep it changes
  // nothing.
  claim if placement is :keeps(_)
      or (placement is :about(_) | :in_all | :on_top
        and said.hold is :waiting(_)
        and said.gives_amount()
        and not said.may_take_off()) {
    keeps_amounts(before.lines, after.lines, said)
  }
}

pub proof fn an_answer_keeps_to_its_lines(before: Order, turn: Turn, catalog: Catalog) {
  require has_each_item_once(before.lines) and is_placed(before.lines, turn)
  require heard(before, turn, catalog) returns _

  spec after = heard(before, turn, catalog)

  // An answer about one line changes no other, except to move its amounts to the same item's line.
  claim if turn.answer.placement is some(placement) and placement.line() is some(first) {
    every at, line in before.lines {
      after.lines[at] == line
        or line.history[0].quote == first
        or (after.topic == at and any from, other in before.lines {
          other.history[0].quote == first
            and after.lines[from].is_canceled
            and after.lines[at].item == line.item
            and after.lines[at].wants == line.wants + after.lines[from].wants
        })
    }
  }

  // An answer that takes several lines off takes off just those, and changes nothing else.
  claim if turn.answer.placement is some(:cancels_each(firsts)) {
    takes_off_just(before, after, firsts)
  }
}

pub proof fn an_unnamed_skip_keeps_to_the_topic(before: Order, turn: Turn, catalog: Catalog) {
  require has_each_item_once(before.lines)
  require turn.request.intent == :cancel and turn.request.name is none
  require heard(before, turn, catalog) returns _

  spec request = turn.request
  spec placed = turn.answer.placement
  spec after = heard(before, turn, catalog)

  // Words that name no item take off no line but the one that they land on, and only outright.
  claim if placed is none {
    every at, line in before.lines {
      line.is_canceled
        or not after.lines[at].is_canceled
        or (request.is_retraction()
          and request.hold is not :waiting(_)
          and before.topic == at
          and before.context(catalog).target_of(request, none) == :line(at))
    }
  }

  // They change no line but the last, even if the shopper has said to keep that.
  claim if before.topic is some(last)
      and not before.lines[last].is_canceled
      and (placed is none
        or (placed is some(:keeps(first)) and line_begun_by(before.lines, first) == last)) {
    changes_only(before.lines, after.lines, last)
  }

  spec meaning = settle(before.context(catalog), turn)
  prove meaning.turn.item is none
  prove if placed is none {
    meaning.action == :apply(before.context(catalog).target_of(request, none))
  }

  prove if placed is none and meaning.action is :apply(:line(at)) {
    before.topic == at and request.extent != :several
  }
}

pub proof fn a_preface_takes_nothing_off(
  before: Order,
  turn: Turn,
  later: [Turn],
  catalog: Catalog,
) {
  require has_each_item_once(before.lines)
  require turn.request.intent == :cancel and turn.request.name is none
  require heard(before, held_if_preface(before, turn, later, catalog), catalog) returns _

  spec placed = turn.answer.placement
  spec after = heard(before, held_if_preface(before, turn, later, catalog), catalog)

  // Words that name no item never take one off unasked, if the next request is about another.
  claim if placed is none and next_after(turn.request, later) is some(next) {
    every at, line in before.lines {
      line.is_canceled
        or not after.lines[at].is_canceled
        or not lands_besides(after.context(catalog), at, next)
    }
  }

  // Whether the last item is then kept, taken off or still asked about, no other changes.
  claim if before.topic is some(last)
      and not before.lines[last].is_canceled
      and (placed is none
        or (placed is some(:keeps(first)) and line_begun_by(before.lines, first) == last)) {
    changes_only(before.lines, after.lines, last)
  }

  an_unnamed_skip_keeps_to_the_topic(before, held_if_preface(before, turn, later, catalog), catalog)
}
