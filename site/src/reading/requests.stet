// The first stage, which turns a customer's messages into a list of requests.
//
// A message is cut into tokens, terms and then phrases, in the files of those names.
// one_phrase.stet reads each phrase, one_message.stet reads them together, and this file adds what
// reaches from one message to another.
import ../rules/customer { Answer, Message }
import ../rules/matching { Catalog }
import ../rules/request { Quote, Request }
import ./additions { join_retracted_additions }
import ./conditions { is_afterthought, with_conditions }
import ./one_message { read_message }
import ./parts { Part, ends_in_retraction }
import ./replies { mark_reply }
import ./ruling_out { Earlier }

// `sender` is the customer's name, so that a signature isn't taken for an item.
pub fn read_messages(
  messages: [Message],
  sender: Str,
  catalog: Catalog,
  answers: [Answer] = [],
) -> List<Request> {
  var parts = List<List<Part>>(), is_retracted = false
  for message in messages {
    earlier = Earlier { messages: parts, answers }
    own = read_message(message, is_retracted, earlier, sender, catalog)
    is_retracted = ends_in_retraction(own) else is_retracted
    parts.push(own)
  }

  // Conditions come second, since the next message may be nothing but one.
  var requests = List<Request>(), at = 0
  while messages.get(at) is some(message) {
    has_afterthought = at + 1 < messages.size and is_afterthought(parts[at + 1])
    var own = if has_afterthought {
      follows_retraction = parts[at].any(it => it.request.clues.may_be_reply)
      earlier = Earlier { messages: parts[..at], answers }
      read_together(message, messages[at + 1], follows_retraction, earlier, sender, catalog)
    } else {
      with_conditions(parts[at], message.text, catalog)
    }

    if at > 0 { mark_reply(edit own, message.text, catalog) }
    requests += own
    at += if has_afterthought { 2 } else { 1 }
  }

  join_retracted_additions(edit requests)
  requests
}

// Reads an afterthought as the last line of the message before it. A quote that takes it in runs on
// past its own message's end, so an answer to those words lasts only as long as both do.
fn read_together(
  first: Message,
  second: Message,
  follows_retraction: Bool,
  earlier: Earlier,
  sender: Str,
  catalog: Catalog,
) -> List<Request> {
  both = Message { id: first.id, text: "{first.text}\n{second.text}" }
  offset = first.text.size + 1
  parts = read_message(both, follows_retraction, earlier, sender, catalog)
  var requests = with_conditions(parts, both.text, catalog)
  for edit request in requests {
    request.full_words = request.full_words?.replace("\n", " … ")
    if request.quote.start >= offset {
      request.quote = Quote {
        ..request.quote,
        message: second.id,
        start: request.quote.start - offset,
      }
    }
  }

  requests
}
