// Which line a request may change, and which it has to. This is only for proofs. It uses none of
// the helpers in targets.stet, so that a slip in one of those can't hide. It does share
// `may_leave_some` and `has_amount`, which are mostly only tested.
import ./amount { Amount }
import ./corrections { has_amount, may_leave_some }
import ./line { Item, Line }
import ./matching { Match }
import ./names { Name }
import ./product { Product }
import ./request { Quote, Request }
import ./rounding { need }
import ./targets { Context }

// `recent` has each line's position once, and the topic is the first of them.
pub spec fn ranks_every_line(recent: [Size], topic: Size?, size: Int) -> Bool {
  (every at in recent { at < size })
    and (every at in 0..size { recent.has(at) })
    and (every later in 0..recent.size {
      every earlier in 0..later { recent[earlier] != recent[later] }
    })
    and (topic is none or topic == recent.first())
}

// Without the shopper's answer, a request changes no line but one of these.
pub spec fn may_land_on(context: Context, request: Request, item: Item?, at: Int) -> Bool {
  fits(context, request, item, at)
    and is_about_all_of(context, request, at)
    and not quotes_another(context, request, at)
    and (not may_answer_about_another(context, request, item, at)
      or any name in request.clues.purposes { is_called(context, name, request.quote, at) })
    and every name in request.clues.purposes {
      is_not_for_another(context, item_called(context, name, request), at)
    }
}

pub spec fn is_about_all_of(context: Context, request: Request, at: Int) -> Bool {
  context.lines.get(at) is some(line) and not may_leave_some(line, request, context.catalog)
}

// The amount that's said to be replaced is another line's, and isn't this one's. That doesn't count
// against a correction that names its item.
pub spec fn quotes_another(context: Context, request: Request, at: Int) -> Bool {
  quoted = request.clues.old_amount else return false
  (request.name is none or request.intent == :cancel)
    and context.lines.get(at) is some(line)
    and not has_amount(line, quoted)
    and any other in context.lines { has_amount(other, quoted) }
}

// The words follow an opening "no" and name no item, and another item stands. To keep a line that's
// on the list changes nothing.
pub spec fn may_answer_about_another(
  context: Context,
  request: Request,
  item: Item?,
  at: Int,
) -> Bool {
  line = context.lines.get(at) else return false
  request.clues.follows_no
    and item is none
    and (request.intent is not (:keep | :as_is) or line.is_canceled or line.is_left_off)
    and any position, other in context.lines { position != at and not other.is_canceled }
}

// The line is an unknown item with no amount, and has a word of the name of another that stands.
pub spec fn may_be_remark(context: Context, at: Int) -> Bool {
  line = context.lines.get(at) else return false
  line.item.meant is :unknown(_)
    and line.wants.last()?.amount is none | some(:unstated)
    and any position, other in context.lines {
      position != at
        and not other.is_canceled
        and any stem in other.item.name.stems { line.item.name.stems.has(stem) }
    }
}

pub spec fn is_called(context: Context, name: Name, quote: Quote, at: Int) -> Bool {
  line = context.lines.get(at) else return false
  meant = context.catalog.find(name)
  could_be(line.item, Item { name, meant, found: meant, quote })
    or line.item.name.stems.last() == name.stems.last()
}

pub spec fn fits(context: Context, request: Request, item: Item?, at: Int) -> Bool {
  if item is some(named) {
    return is_best_match(context, named, at)
      or (request.intent is :swap(former)
        and is_best_match(context, item_called(context, former, request), at))
      or (request.intent == :redo and context.topic == at)
  }

  match request.intent {
    :cancel => context.topic == at and not may_cancel_several(context, request, at)
    :keep | :as_is => context.topic == at
    :want | :also => context.topic == at or lacks_amount(context, at)
    else => is_latest_to_suit(context, request.amount, at)
  }
}

// A correction that's this plain is applied, and isn't put in doubt.
pub spec fn must_land_on(context: Context, request: Request, item: Item?, at: Int) -> Bool {
  if not request.clues.purposes.is_empty() or not is_about_all_of(context, request, at) {
    return false
  }

  if quotes_another(context, request, at) { return false }
  if may_answer_about_another(context, request, item, at) { return false }
  if request.is_retraction() and may_be_remark(context, at) { return false }
  match (request.intent, item) {
    (:swap(former), some(_)) => is_only_match(context, item_called(context, former, request), at)
    (:change | :redo | :more | :cancel, some(named)) => is_only_match(context, named, at)
    (:change | :redo | :more, none) => is_latest_alike(context, request.amount, at)
    (:cancel, none) => context.topic == at and not may_cancel_several(context, request, at)
    else => false
  }
}

// The words cancel the order, or are "skip those" after a message that had another item too.
pub spec fn may_cancel_several(context: Context, request: Request, at: Int) -> Bool {
  line = context.lines.get(at) else return false
  message = line.history[line.history.size - 1].quote.message
  request.extent == :several
    or (request.extent == :last_amount
      and not line.is_canceled
      and not (request.hold is :waiting(_) and request.quote.message == message)
      and any position, other in context.lines {
        position != at
          and not other.is_canceled
          and any mention in other.history { mention.quote.message == message }
      })
}

// A plain request for something that isn't on the list has to begin a line.
pub spec fn is_new(context: Context, request: Request, item: Item?) -> Bool {
  named = item else return false
  request.intent is :want | :also and every line in context.lines { not could_be(line.item, named) }
}

// Only a request to skip or keep something that was never ordered may come to nothing. If it
// presumes an item, that has to be one which the store knows, or who can say it wasn't ordered?
pub spec fn is_about_nothing(context: Context, request: Request, item: Item?) -> Bool {
  named = item else return request.intent is :keep | :as_is
  request.intent is :cancel | :keep | :as_is
    and not (request.intent == :cancel
      and request.clues.presumes_item
      and named.found is :unknown(_))
    and every line in context.lines { not is_same_item(line.item, named) }
}

pub spec fn item_called(context: Context, name: Name, request: Request) -> Item {
  meant = context.catalog.find(name)
  Item { name, meant, found: meant, quote: request.quote }
}

// The line has that name or could be that product, and no other that stands is the very item.
pub spec fn is_best_match(context: Context, named: Item, at: Int) -> Bool {
  line = context.lines.get(at) else return false
  could_be(line.item, named) and has_no_rival(context, named, at)
}

pub spec fn could_be(first: Item, second: Item) -> Bool {
  is_same_item(first, second) or any id in products_for(first.meant) + products_for(first.found) {
    products_for(second.meant).has(id) or products_for(second.found).has(id)
  }
}

// The line stands and is the very item. A nickname such as "onions" is only enough if it isn't
// also part of another line's name.
pub spec fn is_only_match(context: Context, named: Item, at: Int) -> Bool {
  line = context.lines.get(at) else return false
  not line.is_canceled
    and is_same_item(line.item, named)
    and has_no_rival(context, named, at)
    and (is_same_name(line.item.name, named.name) or every position, other in context.lines {
      position == at or other.is_canceled or not has_words(other.item.name, named.name)
    })
}

pub spec fn has_no_rival(context: Context, named: Item, at: Int) -> Bool {
  every position, other in context.lines {
    position == at or other.is_canceled or not is_same_item(other.item, named)
  }
}

// A line that was taken off counts too, unless the one that's changed is that item again.
pub spec fn is_not_for_another(context: Context, purpose: Item, at: Int) -> Bool {
  line = context.lines.get(at) else return false
  every position, other in context.lines {
    position == at
      or not is_same_item(other.item, purpose)
      or (other.is_canceled and is_same_item(line.item, purpose))
  }
}

pub spec fn is_same_item(first: Item, second: Item) -> Bool {
  is_same_name(first.name, second.name)
    or (first.meant is :certain(meant) and second.meant == :certain(meant))
    or (first.found is :certain(id) and second.found == :certain(id))
}

pub spec fn is_same_name(first: Name, second: Name) -> Bool {
  has_words(first, second) and has_words(second, first) and first.is_canned == second.is_canned
}

pub spec fn has_words(whole: Name, part: Name) -> Bool {
  every stem in part.stems { whole.stems.has(stem) }
}

spec fn products_for(found: Match) -> [Int] {
  match found {
    :certain(id) => [id]
    :one_of(ids) => ids
    :unknown(_) => []
  }
}

spec fn lacks_amount(context: Context, at: Int) -> Bool {
  line = context.lines.get(at) else return false
  not line.is_canceled and line.wants.last()?.amount is none | some(:unstated | :vague)
}

// The amount suits the line, and doesn't suit any that was mentioned since.
pub spec fn is_latest_to_suit(context: Context, amount: Amount, at: Int) -> Bool {
  any rank, position in context.recent {
    position == at
      and suits(context, amount, position)
      and every since in context.recent[..rank] { not suits(context, amount, since) }
  }
}

// The same, and the line was asked for in the same way. A lone number has to follow its item.
pub spec fn is_latest_alike(context: Context, amount: Amount, at: Int) -> Bool {
  line = context.lines.get(at) else return false
  is_latest_to_suit(context, amount, at)
    and is_asked_alike(line, amount)
    and (amount is not (:bare(_) | :times(_, _)) or context.topic is not none)
}

pub spec fn suits(context: Context, amount: Amount, at: Int) -> Bool {
  line = context.lines.get(at) else return false
  (not line.is_canceled or context.topic == at)
    and (is_asked_alike(line, amount) or not is_ruled_out(context, line, amount))
}

pub spec fn is_asked_alike(line: Line, amount: Amount) -> Bool {
  want = line.wants.last() else return false
  match amount {
    :measured(later) => (want.amount is :measured(earlier)
        and earlier.unit.dimension == later.unit.dimension)
      or (want.amount is :bare(_) | :times(_, _) and later.unit.dimension == :count)
    :packed(_, later) => want.amount is :packed(_, earlier) and earlier == later
    :bare(_) | :times(_, _) => want.amount is not (:unstated | :vague)
    else => false
  }
}

// The line's products are known, and none of them comes in such an amount.
pub spec fn is_ruled_out(context: Context, line: Line, amount: Amount) -> Bool {
  ids = products_for(line.item.found)
  (any id in ids { context.catalog.product(id) is not none }) and every id in ids {
    if context.catalog.product(id) is some(product) { never_comes_as(product, amount) }
  }
}

pub spec fn never_comes_as(product: Product, amount: Amount) -> Bool {
  sold_by = product.size.unit.dimension
  is_liquid = sold_by == :volume or (sold_by == :count and product.piece?.unit.dimension == :volume)
  match amount {
    :measured(asked) => is_liquid != (asked.unit.dimension == :volume)
    :packed(_, _) => product.container is not none and need(product, amount) is none
    else => false
  }
}
