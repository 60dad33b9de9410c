// Reads the limits that a `where` puts on one value. The compiler gives the range of a condition
// that's only a range, and just the source of any other, so those are read here.

import type_parts { Range, Rule }
import ./words { word_for, words_in }

pub type Limit =
  | low(End)
  | high(End)
  | multiple_of(Text)
  // A condition that is none of those, and stands alone or is joined to others by `and`.
  | unread
  | unread_part

// `words` is a number. A literal that's compared with the value has the value's type, while any
// other end, such as a constant or a literal further along a chain, may have another.
pub data End { words: Text, is_open: Bool, is_literal: Bool }

// Returns true if this end could be an F32 or an F64, and would be a different number as each.
pub fn End.depends_on_width(self) -> Bool {
  not @is_literal and @words.to_f32().map(narrow => F64(narrow)) != @words.to_float()
}

// Returns the limits that a type's own rules put on it.
pub fn of_type(rules: [Rule]) -> List<Limit> {
  var limits = List<Limit>()
  for rule in rules {
    words = words_in(rule.source)
    if rule.range is some(range) {
      limits.extend(ends_of(range, words, "it"))
      continue
    }

    conditions = split_at_and(words)
    for condition in conditions {
      limits.extend(read(condition, "it", is_literal: true)
        else [if conditions.size > 1 { :unread_part } else { :unread }])
    }
  }

  limits
}

// Returns the limits that a record's rules put on one of its fields, or none if one can't be read.
// A type can be asked which values it allows, but a record can't, so nothing may be passed over.
// The exception is a condition between several fields, which is taken to limit none of them.
// `f32_fields` are those of `all_fields` that are known to be F32s.
pub fn of_field(field: Str, all_fields: [Str], f32_fields: [Str], rules: [Rule]) -> List<Limit>? {
  name = word_for(field)
  names = all_fields.map(other => word_for(other))
  f32s = f32_fields.map(other => word_for(other))

  var limits = List<Limit>()
  for rule in rules {
    words = words_in(rule.source)
    if rule.range is some(range) {
      if range.part == field { limits.extend(ends_of(range, words, name)) }
      continue
    }

    for condition in split_at_and(words) {
      if not condition.has(name) { continue }
      for link in links_in(condition, names) {
        if names.all(other => link.words.has(other) == (other == name)) {
          // An F32 with an F64 for its fallback is an F64, and so is a literal that's beside it.
          may_widen =
            f32s.has(name) and link.fallback.any(word => not f32s.has(word) and not is_number(word))
          limits.extend(try read(link.words, name, link.is_written and not may_widen))
        }
      }
    }
  }

  limits
}

// A condition that either is written in the source, or follows from what is. `fallback` has the
// words of any fallbacks that were left out of it.
data Link { words: List<Text>, is_written: Bool, fallback: List<Text> = [] }

// Returns a comparison of each term in a chain with each later one, so that both ends of
// `20 <= floor <= ceiling <= 80` reach both fields. In a chain on several fields, two terms that
// both have a field are only a filter, and are left out. Any other condition is its own only link.
fn links_in(condition: [Text], fields: [Text]) -> List<Link> {
  outer = outer_positions(condition)
  signs = outer.filter(at => condition[at] is "<" | "<=" | ">" | ">=" | "==")
  if signs.is_empty() or outer.any(at => condition[at] is "or" | "not") {
    return [Link { words: copy condition, is_written: true }]
  }

  terms = List.filled_by(signs.size + 1, at => {
    start = if at == 0 { 0 } else { signs[at - 1] + 1 }
    written = condition[start..(signs.get(at) else condition.size)]
    term = term_of(written, fields)

    // Outside a chain, a sum such as `(pace else speed) + 5` is on both of its fields.
    if signs.size == 1 and term.words.size > 1 { Term { words: copy written } } else { term }
  })

  is_on_several = fields.count(field => condition.has(field)) > 1
  has_field = terms.map(term => term.words.any(word => fields.has(word)))

  var links = List<Link>()
  for first, after_left in signs {
    for last in first..signs.size {
      if is_on_several and has_field[first] and has_field[last + 1] { continue }
      (left, right) = (terms[first], terms[last + 1])

      // An end is open or closed by the sign that's next to it.
      sign = if left.words is [word] and is_number(word) { after_left } else { signs[last] }
      links.push(Link {
        words: left.words + condition[sign..=sign] + right.words,
        is_written: first == last,
        fallback: left.fallback + right.fallback,
      })
    }
  }

  links
}

data Term { words: List<Text>, fallback: List<Text> = [] }

// Reads a term of a chain, in which each `(field else fallback)` stands for its field.
fn term_of(written: [Text], fields: [Text]) -> Term {
  var words = List<Text>(), fallback = List<Text>(), opens = List<Size>()
  for word in written {
    if word == "(" { opens.push(words.size) }
    if word == ")" and opens.pop() is some(open) and stands_for_field(words[open + 1..], fields) {
      fallback.extend(words.split_off(open + 2).filter(cut => cut != "else"))
      _ = words.remove(open)
    } else {
      words.push(word)
    }
  }

  Term { words, fallback }
}

// Takes what's between two parentheses. With a comma, that's a tuple or a call's arguments.
fn stands_for_field(inside: [Text], fields: [Text]) -> Bool {
  inside is [_] | [_, "else", ..]
    and fields.has(inside[0])
    and outer_positions(inside).all(at => inside[at] != ",")
}

fn ends_of(range: Range, condition: [Text], name: Str) -> List<Limit> {
  var limits = List<Limit>()
  if range.unit != :number { return limits }
  if range.low is some(end) { limits.push(:low(end_in(condition, end, name, "<"))) }
  if range.high is some(end) { limits.push(:high(end_in(condition, end, name, ">"))) }
  limits
}

// The compiler doesn't say whether an end is a literal. It is if there are only numbers on its side
// of `name`. `side` is the sign that it would have on the left, which is "<" for a low end.
fn end_in(condition: [Text], end: type_parts.End, name: Str, side: Str) -> End {
  words = condition.filter(word => word is not "(" | ")" | "-")

  var is_literal = true
  for at, sign in words {
    if sign is not "<" | "<=" | ">" | ">=" { continue }
    (bound, subject) = if sign.starts_with(side) { (at - 1, at + 1) } else { (at + 1, at - 1) }
    if words[subject] == name and not is_number(words[bound]) { is_literal = false }
  }

  End { words: end.words, is_open: end.is_open, is_literal }
}

// Reads a condition that compares `name` with plain numbers, or makes it a multiple of one.
fn read(condition: [Text], name: Str, is_literal: Bool) -> List<Limit>? {
  match condition {
    [left, "%", step, "==", "0" | "0.0"] if left == name and is_number(step) => [:multiple_of(step)]
    [left, sign, right] => [try compared(left, sign, right, name, is_literal)]
    [left, first, middle, second, right] => [
      try compared(left, first, middle, name, is_literal),
      try compared(middle, second, right, name, is_literal),
    ]
    else => none
  }
}

fn compared(left: Str, sign: Str, right: Str, name: Str, is_literal: Bool) -> Limit? {
  (smaller, larger) = match sign {
    "<" | "<=" => (left, right)
    ">" | ">=" => (right, left)
    else => return none
  }

  is_open = not sign.ends_with("=")
  if larger == name and is_number(smaller) {
    return :low(End { words: smaller, is_open, is_literal })
  }

  if smaller == name and is_number(larger) {
    return :high(End { words: larger, is_open, is_literal })
  }

  none
}

// A constant may be named `inf` or `nan`, which would pass for a float.
fn is_number(word: Str) -> Bool {
  word.trim_prefix("-").get(0) is some('0'..='9') and word.replace("_", "").to_float() is not none
}

// Returns the conditions that all have to hold for this one to. `and` only says so where it's the
// outermost operator, and so not beside an `or`, or in an `if` or a `match`.
fn split_at_and(words: [Text]) -> List<[Text]> {
  claim terminates

  outer = outer_positions(words)

  // allow(deep-input): it only goes as deep as a condition in the program's own source
  if outer.size == 2 and words[0] == "(" { return split_at_and(words[1..words.size - 1]) }
  if outer.any(at => words[at] == "or") { return [words] }

  at = outer.first_where(at => words[at] == "and") else return [words]
  split_at_and(words[..at]) + split_at_and(words[at + 1..])
}

// Returns the position of each word that isn't between brackets, or in a head. A head runs from an
// `if`, a `match` or the first `in` of an `every` to the brace that opens its block.
fn outer_positions(words: [Text]) -> List<Size> {
  var positions = List<Size>(), heads = List<Text>(), previous = ""
  for at in unbracketed_positions(words) {
    word = words[at]
    if word == "\{" and previous != "else" and not is_type(previous) { _ = heads.pop() }
    if heads.is_empty() { positions.push(at) }
    if word is "if" | "match" or word == "in" and heads.last() != "in" { heads.push(word) }

    // Type arguments may come between a record's type and its braces.
    if word is not "[" | "]" { previous = word }
  }

  positions
}

fn is_type(word: Str) -> Bool { word.trim_prefix(".").get(0) is some('A'..='Z') }

fn unbracketed_positions(words: [Text]) -> List<Size> {
  var positions = List<Size>(), depth = 0
  for at, word in words {
    if word is ")" | "]" | "}" { depth -= 1 }
    if depth == 0 { positions.push(at) }
    if word is "(" | "[" | "\{" { depth += 1 }
  }

  positions
}
