// Reads the limits that a `where` puts on one value. The compiler gives the range of a condition
// that's only a range, and just the source of any other, so those are read here.

import type_parts { Range, Rule }
import ./chains { Link, links_in }
import ./conditions { split_at_and }
import ./words { is_number, word_for, words_in }

pub type Limit =
  | low(End)
  | high(End)
  | multiple_of(Text)
  // A condition that is none of those, and stands alone or is joined to others by `and`.
  | unread
  | unread_part

pub data End { number: Text, is_open: Bool, origin: Origin }

// How an end was written.
pub type Origin =
  // A literal that's next to the value. It has the words of the value's fallback, if there's one.
  | literal(List<Text>)
  // A literal further along a chain.
  | distant_literal
  | constant

// Returns the limits that a type's own rules put on it.
pub fn of_type(rules: [Rule]) -> List<Limit> {
  var limits = List<Limit>()
  for rule in rules {
    words = words_in(rule.source)
    if rule.range is some(range) {
      limits.extend(ends_of(range, words, "it"))
      continue
    }

    conditions = split_at_and(words)
    for condition in conditions {
      limits.extend(read(condition, "it", :literal([]))
        else [if conditions.size > 1 { :unread_part } else { :unread }])
    }
  }

  limits
}

// Returns the limits that a record's rules put on one of its fields, or none if one can't be read.
// A type can be asked which values it allows, but a record can't, so nothing may be passed over.
// The exception is a condition between several fields, which is taken to limit none of them.
pub fn of_field(field: Str, all_fields: [Str], rules: [Rule]) -> List<Limit>? {
  name = word_for(field)
  names = all_fields.map(other => word_for(other))

  var limits = List<Limit>()
  for rule in rules {
    words = words_in(rule.source)
    if rule.range is some(range) {
      if range.part == field { limits.extend(ends_of(range, words, name)) }
      continue
    }

    for condition in split_at_and(words) {
      if not condition.has(name) { continue }
      for link in links_in(condition, names) {
        if names.all(other => link.words.has(other) == (other == name)) {
          limits.extend(try read(link.words, name, origin_in(link)))
        }
      }
    }
  }

  limits
}

fn origin_in(link: Link) -> Origin {
  if link.is_direct { :literal(link.fallback) } else { :distant_literal }
}

fn ends_of(range: Range, condition: [Text], name: Str) -> List<Limit> {
  var limits = List<Limit>()
  if range.unit != :number { return limits }
  if range.low is some(end) { limits.push(:low(end_in(condition, end, name, "<"))) }
  if range.high is some(end) { limits.push(:high(end_in(condition, end, name, ">"))) }
  limits
}

// The compiler doesn't say whether an end is a literal. It is if there are only numbers on its side
// of `name`. `side` is the sign that it would have on the left, which is "<" for a low end.
fn end_in(condition: [Text], end: type_parts.End, name: Str, side: Str) -> End {
  words = condition.filter(word => word is not "(" | ")" | "-")

  var origin: Origin = :literal([])
  for at, sign in words {
    if sign is not "<" | "<=" | ">" | ">=" { continue }
    (bound, subject) = if sign.starts_with(side) { (at - 1, at + 1) } else { (at + 1, at - 1) }
    if words[subject] == name and not is_number(words[bound]) { origin = :constant }
  }

  End { number: end.words, is_open: end.is_open, origin }
}

// Reads a condition that compares `name` with plain numbers, or makes it a multiple of one.
fn read(condition: [Text], name: Str, origin: Origin) -> List<Limit>? {
  match condition {
    [left, "%", step, "==", "0" | "0.0"] if left == name and is_number(step) => [:multiple_of(step)]
    [left, sign, right] => [try compared(left, sign, right, name, origin)]
    [left, first, middle, second, right] => [
      try compared(left, first, middle, name, origin),
      try compared(middle, second, right, name, origin),
    ]
    else => none
  }
}

fn compared(left: Str, sign: Str, right: Str, name: Str, origin: Origin) -> Limit? {
  (smaller, larger) = match sign {
    "<" | "<=" => (left, right)
    ">" | ">=" => (right, left)
    else => return none
  }

  is_open = not sign.ends_with("=")
  if larger == name and is_number(smaller) { return :low(End { number: smaller, is_open, origin }) }
  if smaller == name and is_number(larger) { return :high(End { number: larger, is_open, origin }) }
  none
}
