// Takes a list's numbering out of a message, since the "2." in "2. lemons" isn't an amount.
import ./amounts { noun_size }
import ./tokens { Token }

type Style = hash | period | bracket | dash

// A number that may be a list's, with the bytes that it and its signs take up. It `is_dangling` if
// no item follows, and `is_range` if it could begin "2-3" or "1-1/2".
data Marker {
  number: Int,
  style: Style,
  start: Size,
  end: Size,
  opens_line: Bool,
  follows_word: Bool,
  is_dangling: Bool,
  is_range: Bool,
}

// A number within a line ends a sentence, as a new line would have.
pub fn without_numbering(take tokens: List<Token>, message: Str) -> List<Token> {
  var markers = List<Marker>()
  for at in 0..tokens.size {
    if marker_at(tokens, at, message) is some(marker) { markers.push(marker) }
  }

  if markers.is_empty() { return tokens }

  runs = markers.flat_map(first => if first.number == 1 { run_from(first, markers) } else { [] })
  numbering = markers.filter(it => runs.has(it) or is_numbering_by_itself(it, runs, message))
  tokens.filter_map(token => {
    marker = numbering.first_where(it => it.start <= token.start < it.end) else return some(token)
    if marker.opens_line { none } else { some(Token { ..token, text: "." }) }
  })
}

// "2." and "#2" need no "1" before them, if they begin a line. Nor does "4 -" in a list that skips
// 3. But no list begins with "5. Thanks!".
fn is_numbering_by_itself(marker: Marker, runs: [Marker], message: Str) -> Bool {
  if not marker.opens_line { return false }
  if marker.style == :hash or runs.any(it => it.style == marker.style) {
    return not marker.is_range
  }

  signs = message[marker.start..marker.end].trim_prefix("{marker.number}")
  signs is "." | ")"
    and message[marker.end..].starts_with(" ")
    and (not marker.is_dangling or message[..marker.start].has('\n'))
}

// Returns the numbers that count up from this one, or nothing if they aren't a list's.
fn run_from(first: Marker, markers: [Marker]) -> List<Marker> {
  later = markers.filter(it => it.start > first.start)

  // Each number follows its item in "Bacon 1. Coffee 2. Butter 5."
  may_trail = first.follows_word and later.any(it => it.is_dangling and it.style == first.style)
  if first.is_dangling or may_trail { return [] }

  var run: List<Marker> = [first]
  loop {
    last = copy run[run.size - 1]
    fitting = later.filter(
      it => it.number == last.number + 1 and it.start > last.end + 1 and not it.is_dangling
    )
    next = fitting.first_where(it => it.opens_line)
      else fitting.first_where(it => it.style == first.style)
      else break
    run.push(next)
  }

  if run.size < 2 or run.all(it => it.is_range) { [] } else { run }
}

fn marker_at(tokens: [Token], at: Size, message: Str) -> Marker? {
  token = tokens[at]
  number = try token.text.trim_prefix("#").parse_digits(10)
  after = message[token.end..]
  is_hash = token.text.starts_with("#")
  (style, size): (Style, Size) = if is_hash {
    (:hash, sign_after(after)?.1 else 0)
  } else {
    try sign_after(after)
  }

  before = message[..token.start]
  is_enclosed = style == :bracket and (before.ends_with("(") or before.ends_with("["))
  (start, end) = (if is_enclosed { token.start - 1 } else { token.start }, token.end + size)
  previous = tokens[..at].last_where(it => it.start < start)
  opens_line = previous is none or (previous is some(it) and message[it.start..it.end] == "\n")
  if number == 1 and not is_hash and previous is some(word) and leads_to_amount(word.text) {
    return none
  }

  // "1-lb" is an amount.
  rest = tokens[at + 1..min(at + 6, tokens.size)].filter(it => it.start >= end)
  is_tight = style == :dash and size == 1 and rest.first()?.start == end
  next = rest.first()?.text else ""
  if is_tight and noun_size(rest.map(it => it.text)) > 0 { return none }

  goes_up = next.parse_digits(10) is some(top) and top > number
  Marker {
    number: Int(number),
    style,
    start,
    end,
    opens_line,
    follows_word: previous?.text is not (none | some("," | ".")),
    is_dangling: next is "" | "." | "thanks" | "thank" | "thx" | "ty" | "cheers"
      or (next is "," | "and" | "please" and not opens_line),
    is_range: style == :dash
      and if is_tight { goes_up or next.has('/') } else { goes_up and not opens_line },
  }
}

// Reads the period, colon, bracket or dash that may follow a list's number, and says how many bytes
// it is.
fn sign_after(text: Str) -> (Style, Size)? {
  if text.starts_with(".)") { return (:bracket, 2) }
  if text.starts_with(".") or text.starts_with(":") { return (:period, 1) }
  if text.starts_with(")") or text.starts_with("]") { return (:bracket, 1) }

  dash = try ["-", "–", "—", " -", " –", " —"].first_where(it => text.starts_with(it))
  (:dash, dash.size)
}

// No list begins in "make it 1. Sorry, 2."
fn leads_to_amount(word: Str) -> Bool {
  word is "it" | "that" | "to" | "x" | "just" | "only" | "actually" | "mean" | "meant" | "not"
    | "skip" | "cancel" | "remove" | "drop"
}
