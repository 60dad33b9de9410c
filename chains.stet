// Unrolls a chain, such as `20 <= floor <= ceiling <= 80`, into comparisons of two terms.

import ./conditions { outer_positions }
import ./words { is_number }

// A comparison of two terms in a chain. It's direct if no other term comes between them.
// `fallback` has the words of any fallbacks that were left out of `words`.
pub data Link { words: List<Text>, is_direct: Bool, fallback: List<Text> = [] }

// What stands between two signs of a chain. The first has no sign before it, and the last has none
// after it.
data Term {
  words: List<Text>,
  fallback: List<Text>,
  has_field: Bool,
  sign_before: Text,
  sign_after: Text,
}

// Returns a comparison of each term in a chain with each later one, so that both ends of
// `20 <= floor <= ceiling <= 80` reach both fields. In a chain on several fields, two terms that
// both have a field are only a filter, and are left out. Any other condition is its own only link.
pub fn links_in(condition: [Text], fields: [Text]) -> List<Link> {
  terms = terms_in(condition, fields) else return [Link { words: copy condition, is_direct: true }]
  is_on_several = has_several(condition, fields)

  var links = List<Link>()
  for at, left in terms {
    for between, right in terms[at + 1..] {
      if is_on_several and left.has_field and right.has_field { continue }
      links.push(Link {
        words: left.words + [sign_between(left, right)] + right.words,
        is_direct: between == 0,
        fallback: left.fallback + right.fallback,
      })
    }
  }

  links
}

fn has_several(condition: [Text], fields: [Text]) -> Bool {
  first = fields.find_where(field => condition.has(field)) else return false
  fields[first + 1..].any(field => condition.has(field))
}

// An end is open or closed by the sign that's next to it.
fn sign_between(left: Term, right: Term) -> Text {
  if left.words is [word] and is_number(word) { left.sign_after } else { right.sign_before }
}

// Cuts a chain at its signs, or returns none if the condition isn't a chain.
fn terms_in(condition: [Text], fields: [Text]) -> List<Term>? {
  outer = outer_positions(condition)
  signs = outer.filter(at => condition[at] is "<" | "<=" | ">" | ">=" | "==")
  if signs.is_empty() or outer.any(at => condition[at] is "or" | "not") { return none }

  var terms = List<Term>(), start = 0, sign_before = ""
  for end in signs + [condition.size] {
    written = condition[start..end]
    (bare, fallback) = without_fallbacks(written, fields)

    // In a lone comparison, a sum such as `(pace else speed) + 5` is on both of its fields.
    keeps_fallbacks = signs.size == 1 and bare.size > 1
    words = if keeps_fallbacks { copy written } else { bare }
    sign_after = condition.get(end) else ""
    terms.push(Term {
      has_field: words.any(word => fields.has(word)),
      words,
      fallback: if keeps_fallbacks { [] } else { fallback },
      sign_before,
      sign_after,
    })

    start = end + 1
    sign_before = sign_after
  }

  terms
}

// Returns a term with each `(field else fallback)` replaced by its field, and then the words of
// those fallbacks.
fn without_fallbacks(term: [Text], fields: [Text]) -> (List<Text>, List<Text>) {
  var words = List<Text>(), fallback = List<Text>(), opens = List<Size>()
  for word in term {
    if word == "(" { opens.push(words.size) }
    if word == ")" and opens.pop() is some(open) and stands_for_field(words[open + 1..], fields) {
      // Drop the parenthesis. The field is then in its place, and the rest is the fallback.
      _ = words.remove(open)
      fallback.extend(words.split_off(open + 1).filter(cut => cut != "else"))
    } else {
      words.push(word)
    }
  }

  (words, fallback)
}

// Takes what's between two parentheses. With a comma, that's a tuple or a call's arguments.
fn stands_for_field(inside: [Text], fields: [Text]) -> Bool {
  inside is [_] | [_, "else", ..]
    and fields.has(inside[0])
    and outer_positions(inside).all(at => inside[at] != ",")
}
