// Reads the limits that a `where` puts on one value. The compiler gives the range of a condition
// that's only a range, and just the source of any other, so those are read here.

import type_parts { Range, Rule }
import ./chains { links_in }
import ./conditions { split_at_and }
import ./words { is_number, word_for, words_in }

pub type Limit =
  | low(End)
  | high(End)
  | multiple_of(Text)
  // A condition that is none of those, and stands alone or is joined to others by `and`.
  | unread
  | unread_part

// `words` is a number. A literal that's compared with the value has the value's type, while any
// other end, such as a constant or a literal further along a chain, may have another.
pub data End { words: Text, is_open: Bool, is_literal: Bool }

// Returns true if this end could be an F32 or an F64, and would be a different number as each.
pub fn End.depends_on_width(self) -> Bool {
  not @is_literal and @words.to_f32().map(narrow => F64(narrow)) != @words.to_float()
}

// Returns the limits that a type's own rules put on it.
pub fn of_type(rules: [Rule]) -> List<Limit> {
  var limits = List<Limit>()
  for rule in rules {
    words = words_in(rule.source)
    if rule.range is some(range) {
      limits.extend(ends_of(range, words, "it"))
      continue
    }

    conditions = split_at_and(words)
    for condition in conditions {
      limits.extend(read(condition, "it", is_literal: true)
        else [if conditions.size > 1 { :unread_part } else { :unread }])
    }
  }

  limits
}

// Returns the limits that a record's rules put on one of its fields, or none if one can't be read.
// A type can be asked which values it allows, but a record can't, so nothing may be passed over.
// The exception is a condition between several fields, which is taken to limit none of them.
// `f32_fields` are those of `all_fields` that are known to be F32s.
pub fn of_field(field: Str, all_fields: [Str], f32_fields: [Str], rules: [Rule]) -> List<Limit>? {
  name = word_for(field)
  names = all_fields.map(other => word_for(other))
  f32s = f32_fields.map(other => word_for(other))

  var limits = List<Limit>()
  for rule in rules {
    words = words_in(rule.source)
    if rule.range is some(range) {
      if range.part == field { limits.extend(ends_of(range, words, name)) }
      continue
    }

    for condition in split_at_and(words) {
      if not condition.has(name) { continue }
      for link in links_in(condition, names) {
        if names.all(other => link.words.has(other) == (other == name)) {
          // An F32 with an F64 for its fallback is an F64, and so is a literal that's beside it.
          may_widen =
            f32s.has(name) and link.fallback.any(word => not f32s.has(word) and not is_number(word))
          limits.extend(try read(link.words, name, link.is_direct and not may_widen))
        }
      }
    }
  }

  limits
}

fn ends_of(range: Range, condition: [Text], name: Str) -> List<Limit> {
  var limits = List<Limit>()
  if range.unit != :number { return limits }
  if range.low is some(end) { limits.push(:low(end_in(condition, end, name, "<"))) }
  if range.high is some(end) { limits.push(:high(end_in(condition, end, name, ">"))) }
  limits
}

// The compiler doesn't say whether an end is a literal. It is if there are only numbers on its side
// of `name`. `side` is the sign that it would have on the left, which is "<" for a low end.
fn end_in(condition: [Text], end: type_parts.End, name: Str, side: Str) -> End {
  words = condition.filter(word => word is not "(" | ")" | "-")

  var is_literal = true
  for at, sign in words {
    if sign is not "<" | "<=" | ">" | ">=" { continue }
    (bound, subject) = if sign.starts_with(side) { (at - 1, at + 1) } else { (at + 1, at - 1) }
    if words[subject] == name and not is_number(words[bound]) { is_literal = false }
  }

  End { words: end.words, is_open: end.is_open, is_literal }
}

// Reads a condition that compares `name` with plain numbers, or makes it a multiple of one.
fn read(condition: [Text], name: Str, is_literal: Bool) -> List<Limit>? {
  match condition {
    [left, "%", step, "==", "0" | "0.0"] if left == name and is_number(step) => [:multiple_of(step)]
    [left, sign, right] => [try compared(left, sign, right, name, is_literal)]
    [left, first, middle, second, right] => [
      try compared(left, first, middle, name, is_literal),
      try compared(middle, second, right, name, is_literal),
    ]
    else => none
  }
}

fn compared(left: Str, sign: Str, right: Str, name: Str, is_literal: Bool) -> Limit? {
  (smaller, larger) = match sign {
    "<" | "<=" => (left, right)
    ">" | ">=" => (right, left)
    else => return none
  }

  is_open = not sign.ends_with("=")
  if larger == name and is_number(smaller) {
    return :low(End { words: smaller, is_open, is_literal })
  }

  if smaller == name and is_number(larger) {
    return :high(End { words: larger, is_open, is_literal })
  }

  none
}
