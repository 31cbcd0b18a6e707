// What a customer calls an item, and how two such names are compared.
import ../reading/tokens { tokenize }

// `label` is for showing, and `stems` are for comparing. `is_canned` tells "a can of tomatoes" from
// the fresh ones.
pub data Name { label: Text, stems: List<Text>, is_canned: Bool = false }

pub fn Name.new(label: Str) -> Name {
  words = tokenize(label).filter(token => token.text is not ("," | "." | "and" | "of" | "the"))
  Name { label, stems: words.map(token => stem(token.text)) }
}

// The words that tell it from other products.
pub fn Name.full_label(self) -> Text {
  if @is_canned { "canned {@label}" } else { @label }
}

pub fn Name.title(self) -> Text {
  initial = @label.first_chars(1)
  "{initial.upper_ascii()}{@label[initial.size..]}"
}

// The stem of each word, including the small ones that comparisons leave out.
pub fn Name.spelling(self) -> List<Text> { tokenize(@label).map(token => stem(token.text)) }

// Whether every word of this name is in the other, as "onions" is in "red onion".
pub fn Name.is_within(self, other: Name) -> Bool { @stems.all(it => other.stems.has(it)) }

pub fn Name.is_same(self, other: Name) -> Bool {
  @is_within(other) and other.is_within(self) and @is_canned == other.is_canned
}

// The last word usually says what a thing is, so red onions and yellow onions end alike.
pub fn Name.ends_like(self, other: Name) -> Bool { @stems.last() == other.stems.last() }

pub fn Name.mentions(self, other: Name) -> Bool { other.stems.any(it => @stems.has(it)) }

// A word and its plural have the same stem, though that needn't be a word itself.
pub fn stem(word: Str) -> Text {
  if word.size <= 2 or word.ends_with("ss") { return word }

  trimmed = word.trim_suffix("s").trim_suffix("e")
  if trimmed.strip_suffix("y") is some(root) { "{root}i" } else { trimmed }
}

// Whether two stems are the same but for one letter that's added, changed or swapped.
pub fn are_alike(first: Str, second: Str) -> Bool {
  if min(first.size, second.size) < 4 { return first == second }

  start = first.common_prefix(second).size
  end = first[start..].common_suffix(second[start..]).size
  (left, right) = (first[start..first.size - end], second[start..second.size - end])
  max(left.size, right.size) <= 1 or (left.size == 2 and left.bytes.reversed() == right.bytes)
}
