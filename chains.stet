// Unrolls a chain, such as `20 <= floor <= ceiling <= 80`, into comparisons of two terms.

import ./conditions { outer_positions }
import ./words { is_number }

// A condition that either is written in the source, or follows from what is. `fallback` has the
// words of any fallbacks that were left out of it.
pub data Link { words: List<Text>, is_written: Bool, fallback: List<Text> = [] }

// Returns a comparison of each term in a chain with each later one, so that both ends of
// `20 <= floor <= ceiling <= 80` reach both fields. In a chain on several fields, two terms that
// both have a field are only a filter, and are left out. Any other condition is its own only link.
pub fn links_in(condition: [Text], fields: [Text]) -> List<Link> {
  outer = outer_positions(condition)
  signs = outer.filter(at => condition[at] is "<" | "<=" | ">" | ">=" | "==")
  if signs.is_empty() or outer.any(at => condition[at] is "or" | "not") {
    return [Link { words: copy condition, is_written: true }]
  }

  terms = List.filled_by(signs.size + 1, at => {
    start = if at == 0 { 0 } else { signs[at - 1] + 1 }
    written = condition[start..(signs.get(at) else condition.size)]
    term = term_of(written, fields)

    // Outside a chain, a sum such as `(pace else speed) + 5` is on both of its fields.
    if signs.size == 1 and term.words.size > 1 { Term { words: copy written } } else { term }
  })

  is_on_several = fields.count(field => condition.has(field)) > 1
  has_field = terms.map(term => term.words.any(word => fields.has(word)))

  var links = List<Link>()
  for first, after_left in signs {
    for last in first..signs.size {
      if is_on_several and has_field[first] and has_field[last + 1] { continue }
      (left, right) = (terms[first], terms[last + 1])

      // An end is open or closed by the sign that's next to it.
      sign = if left.words is [word] and is_number(word) { after_left } else { signs[last] }
      links.push(Link {
        words: left.words + condition[sign..=sign] + right.words,
        is_written: first == last,
        fallback: left.fallback + right.fallback,
      })
    }
  }

  links
}

data Term { words: List<Text>, fallback: List<Text> = [] }

// Reads a term of a chain, in which each `(field else fallback)` stands for its field.
fn term_of(written: [Text], fields: [Text]) -> Term {
  var words = List<Text>(), fallback = List<Text>(), opens = List<Size>()
  for word in written {
    if word == "(" { opens.push(words.size) }
    if word == ")" and opens.pop() is some(open) and stands_for_field(words[open + 1..], fields) {
      fallback.extend(words.split_off(open + 2).filter(cut => cut != "else"))
      _ = words.remove(open)
    } else {
      words.push(word)
    }
  }

  Term { words, fallback }
}

// Takes what's between two parentheses. With a comma, that's a tuple or a call's arguments.
fn stands_for_field(inside: [Text], fields: [Text]) -> Bool {
  inside is [_] | [_, "else", ..]
    and fields.has(inside[0])
    and outer_positions(inside).all(at => inside[at] != ",")
}
