// Spots a message that opens with "no", which may be the answer to any question that was sent back.
import ../rules/matching { Catalog }
import ../rules/request { Request }
import ./tokens { tokenize }

// Marks the message's requests, up to the first that names an item. The "good" in "no good, make it
// 2" isn't one.
pub fn mark_reply(edit requests: List<Request>, message: Str, catalog: Catalog) {
  if not opens_with_no(message) { return }

  for edit request in requests {
    match request.name {
      none => request.clues.follows_no = true
      some(name) => if request.amount.is_definite() or catalog.find(name) is not :unknown(_) {
        return
      }
    }
  }
}

// "No wait" is a correction.
fn opens_with_no(message: Str) -> Bool {
  words = tokenize(message).map(it => it.text).filter(it => it is not ("," | "."))
  words is ["no" | "nope", ..] and words.first_where(it => it is not ("no" | "nope")) != "wait"
}
