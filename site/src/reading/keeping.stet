// Tells "keep the apples", which asks for them to stay on the list, from "keep the apples cold".
import ../rules/matching { Catalog, is_preference }
import ../rules/names { Name, stem }
import ./terms { Term, after_fillers, since }

const states = Name(
  "cold cool chilled frozen refrigerated warm hot dry safe upright flat level separate apart"
    + " together away aside out inside outside up down"
)

// Makes a cue of each "keep" that says nothing more about its items. Any other stays a word.
pub fn mark_keeps(edit terms: List<Term>, catalog: Catalog) {
  for at in 0..terms.size {
    if terms[at].text != "keep" or is_denied(terms[..at]) { continue }

    end = end_of_item(terms, at + 1)
    if not is_only_item(terms[at + 1..end], catalog) { continue }

    if described_item(terms, end, catalog) is some(last) {
      // The list is one phrase, or each later item would be read as an order.
      for edit term in terms[end..last] {
        if term.is_break() { term.kind = :cue(:filler) }
      }
    } else {
      terms[at].kind = :cue(:keep)
    }
  }
}

// "Only keep the apples" counts too, since it's about everything else.
fn is_denied(before: [Term]) -> Bool {
  since(before, it => it.is_break() or it.is_known_word()).any(
    it => it.text is "dont" | "do not" | "not" | "never" | "cant" | "cannot" | "wont" | "didnt"
      | "shouldnt" | "no need" | "wont need" | "no longer" | "only"
  )
}

// Finds the next break or request. "Off" and "out of" only say where to keep something.
fn end_of_item(terms: [Term], from: Size) -> Size {
  size = terms[from..].find_where(
    it => it.is_break()
      or (it.kind is :cue(:greeting | :also | :change | :redo | :ask | :cancel)
        and it.text is not ("off" | "out of" | "only"))
  )
  if size is some(found) { from + found } else { terms.size }
}

// Finds the "eggs cold" in "keep the apples, limes and eggs cold", which is about all three.
fn described_item(terms: [Term], first_end: Size, catalog: Catalog) -> Size? {
  var at = first_end
  while terms.get(at)?.kind is some(:cue(:pause | :join)) {
    item = terms[at + 1..end_of_item(terms, at + 1)]
    is_listed = terms[at].is_cue(:join)
      and after_fillers(item).first()?.kind == :word(true)
      and not item.any(it => it.kind is :amount(_, _) | :cue(:remark | :instead_of | :swap))
    if is_listed and not is_only_item(item, catalog) { return at + 1 }
    at += 1 + item.size
  }

  none
}

// Whether the words are "the 6 apples", "them" or the like, and perhaps a reason.
fn is_only_item(all: [Term], catalog: Catalog) -> Bool {
  reason =
    all.find_where(it => it.text is "for" | "because" | "since" | "so i" | "so we" | "to make")
  terms = all[..reason else all.size]
  start = terms.find_where(it => it.is_word()) else terms.size
  size = terms[start..].find_where(it => not it.is_word()) else (terms.size - start)
  (before, name, after) = (terms[..start], terms[start..start + size], terms[start + size..])
  leads_to_item(before, name)
    and after.all(it => it.is_cue(:filler))
    and not has_state(before + all[start + size..])
    and not ends_in_description(name, catalog)
}

// "Keep 2 of the apples" is about only some, and "I keep forgetting apples" about none.
fn leads_to_item(before: [Term], name: [Term]) -> Bool {
  if not before.all(it => it.is_cue(:filler) or it.is_amount()) { return false }
  match before.first_where(it => it.text is not ("all" | "of"))?.text {
    some("the" | "my" | "our") => not name.is_empty()
    some("those" | "these" | "that") => true
    some("them" | "it") => name.is_empty() and not before.any(it => it.is_amount())
    some(_) => false
    none => name.size == 1 or name.first()?.kind == :word(true)
  }
}

fn has_state(terms: [Term]) -> Bool { terms.any(it => states.stems.has(stem(it.text))) }

// "The apples crisp" and "the ham sliced" do, but "the apple cider" may be what was ordered.
fn ends_in_description(name: [Term], catalog: Catalog) -> Bool {
  stems = name.map(it => stem(it.text))
  if name.is_empty() or catalog.has_spelling(stems) { return false }

  last = name.size - 1
  has_state(name[last..])
    or is_preference(name[last].text)
    or name[..last].any(it => it.is_known_word() and it.text.ends_with("s"))
    or (catalog.has_spelling(stems[..last])
      and catalog.find(Name(name.map(it => it.text).join(" "))) is not :unknown(_))
}
