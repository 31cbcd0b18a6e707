// A request as it comes up to be heard.
import ./customer { Answer }
import ./line { Item, Line, line_begun_by }
import ./matching { Catalog }
import ./request { Request }

// `answer` is what the shopper has settled about the request's words, and `item` is what they name.
// Looking a name up is slow, so that's done once, and never for chat.
pub type Turn {
  pub readonly request: Request,
  pub readonly answer: Answer,
  pub readonly item: Item?,
}
  claim @item is none or (@item?.name == @request.name and @item?.quote == @request.quote)
  claim @item is not none or @request.name is none or @request.intent == :chat

pub fn Turn.new(take request: Request, take answer: Answer, catalog: Catalog) -> Turn {
  claim result.request == old request and result.answer == old answer
  claim old request.intent == :chat or result.item == item_of(old request, old answer, catalog)

  item = if request.intent == :chat { none } else { item_of(request, answer, catalog) }
  Turn { request, answer, item }
}

// The same words, taken to mean something else.
pub fn Turn.taken_as(self, take request: Request, catalog: Catalog) -> Turn {
  proved require request.quote == @request.quote
  claim result.request == old request and result.answer == @answer
  claim if old request.name == @item?.name { result.item == @item }

  if request.name != @item?.name { return Turn(request, @answer, catalog) }
  Turn { request, answer: @answer, item: @item }
}

// A "never mind" that may only lead up to the next request, and so leaves this line on the list.
pub fn Turn.as_preface(take self, line: Line) -> Turn {
  @request.hold = :waiting(:preface)

  // Such words are no reason to bring back an item that the shopper has left off.
  if line.is_left_off {
    @answer.is_left_off = true
    @answer.left_off_names = [line.item.name.label]
  }

  self
}

// The line that the shopper has said the words are about, if it's still among these.
pub fn Turn.chosen_line(self, lines: [Line]) -> Size? {
  line_begun_by(lines, try @answer.placement?.line())
}

fn item_of(request: Request, answer: Answer, catalog: Catalog) -> Item? {
  claim result?.name == request.name and (result is none or result?.quote == request.quote)
  claim if result is some(item) { item.meant == catalog.find(item.name) }
  claim if result is some(item) and answer.product is none { item.found == item.meant }
  claim if result is some(item) and answer.product is some(id) and catalog.product(id) is not none {
    item.found == :certain(id)
  }

  var item = Item(try request.name, request.quote, catalog)
  if answer.product is some(id) and catalog.product(id) is not none { item.found = :certain(id) }
  item
}
