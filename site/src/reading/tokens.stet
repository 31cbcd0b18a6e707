// Cuts a message into words, numbers and pauses. Each token remembers where it came from, so that
// the customer's own words can be shown beside whatever is made of them.
import text_search
import ../rules/measure { fraction_signs }
import ./numbering { without_numbering }

// `text` is in lower case, with no accents or apostrophes. It's "." for whatever ends a sentence,
// and "," for any shorter pause. `start` and `end` count the message's bytes.
pub data Token { text: Text, start: Size, end: Size }

pub fn tokenize(message: Str) -> List<Token> {
  var tokens = List<Token>(), offset = 0
  for line in message.split_inclusive('\n') {
    var at = line.size - without_sender(line).size
    while at < line.size {
      (text, size) = next_token(line[..at], line[at..])
      if not text.is_empty() {
        tokens.push(Token { text, start: offset + at, end: offset + at + size })
      }

      at += size
    }

    offset += line.size
  }

  without_numbering(tokens, message)
}

// Chat apps begin each copied line with something like "[10:32, 1/8/2027] Ana:".
fn without_sender(line: Str) -> Str {
  (stamp, some(rest)) = line.cut(']') else return line
  has_time = stamp.cut(':').1 is some(minutes) and first_char(minutes).is_digit()
  if not stamp.starts_with("[") or not has_time { return line }

  (sender, some(said)) = rest.cut(':') else return rest
  if is_name(sender) and first_char(said).is_space() { said } else { rest }
}

// "Mom" and "Maria de la Cruz" are names, but "skip the limes" isn't.
fn is_name(text: Str) -> Bool {
  if text.has(',') { return false }
  last = text.trim().cut_last(' ').1 else return true
  first_char(last) is not 'a'..='z'
}

// Returns the text of the token that `rest` begins with, which is empty for a space or the like,
// and how many bytes it takes up.
fn next_token(before: Str, rest: Str) -> (Text, Size) {
  first = first_char(rest)
  (previous, next) = (last_char(before), first_char(rest[first.utf8_size()..]))
  if first.is_digit() or (first == '.' and next.is_digit() and may_precede_decimal(previous)) {
    size = number_size(rest)
    if rest[size..].trim_start().trim_prefix("\u{a0}").strip_prefix("%") is some(after) {
      return ("{rest[..size]}%", rest.size - after.size)
    }

    return (rest[..size], size)
  }

  // "#2" is never an amount, but "2#" is two pounds.
  if first == '#' and not previous.is_digit() {
    digits = rest[1..].trim_prefix(" ")
    if first_char(digits).is_digit() {
      size = number_size(digits)
      return ("#{digits[..size]}", rest.size - digits.size + size)
    }
  }

  if is_letter(first) {
    size = word_size(rest)
    return (text_search.fold(rest[..size]).replace("'", "").replace("’", ""), size)
  }

  text = match first {
    '-' | '–'
      if last_char(before.trim()).is_digit()
        and first_char(rest[first.utf8_size()..].trim()).is_digit() => "to"
    '-' if not previous.is_space() and is_letter(next) => ""
    '#' if previous.is_digit() => "lb"
    '.' if ends_abbreviation(before, rest[1..]) => ""
    else => sign_text(first)
  }

  (text, first.utf8_size())
}

// The point in "(.5 lb)" begins a number, but the one in "limes.5 lemons" ends a sentence.
fn may_precede_decimal(char: Char) -> Bool {
  char.is_space() or char is '(' | '~' | '-' | ':' | ',' | '•' | '*'
}

fn sign_text(sign: Char) -> Text {
  match sign {
    '.' | '!' | '?' | '…' | '\n' => "."
    ',' | ';' | ':' | '(' | ')' | '/' | '-' | '–' | '—' | '•' => ","
    '&' => "and"
    '+' => "plus"
    '×' => "x"
    '$' | '€' | '£' => "$"
    else => if fraction_signs.any(((it, _)) => it == "{sign}") { "{sign}" } else { "" }
  }
}

// The period in "2 lbs. onions" doesn't end a sentence.
fn ends_abbreviation(before: Str, after: Str) -> Bool {
  ending = before.last_bytes(3).lower_ascii()
  ["lb", "lbs", "oz", "fl", "gal", "qt", "kg", "doz"].any(it => ending.ends_with(it))
    and first_char(after.trim_start()) is not 'A'..='Z'
}

// A number may look like "1.5", "1/2", "1,000" or "10:30".
fn number_size(text: Str) -> Size {
  var size = 1
  while text.get(size) is some(byte) {
    is_inner_mark = byte is '.' | ',' | '/' | ':' and text.get(size + 1) is some('0'..='9')
    if not byte.is_digit() and not is_inner_mark { break }
    size += 1
  }

  size
}

fn word_size(text: Str) -> Size {
  var size = 0
  for char in text.chars {
    if not is_letter(char) and char is not ('\'' | '’') { break }
    size += char.utf8_size()
  }

  size
}

// A picture of food counts as a word, since it may well be an order. Other emoji are skipped.
fn is_letter(char: Char) -> Bool {
  match char {
    '×' | '÷' => false
    'a'..='z' | 'A'..='Z' | 'À'..='\u{1fff}' | '\u{3040}'..='\u{d7a3}' => true
    '🌭'..='🍿' | '🥐'..='🥯' | '🧀'..='🧋' | '🫐'..='🫛' => true
    else => false
  }
}

fn first_char(text: Str) -> Char {
  var rest = text
  rest.next_char() else ' '
}

fn last_char(text: Str) -> Char {
  var rest = text
  rest.next_back() else ' '
}
