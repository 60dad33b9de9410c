// Finds a condition's structure: which of its words are outermost, and which parts all have to
// hold.

// Returns the conditions that all have to hold for this one to. `and` only says so where it's the
// outermost operator, and so not beside an `or`, or in an `if` or a `match`.
pub fn split_at_and(words: [Text]) -> List<[Text]> {
  claim terminates

  outer = outer_positions(words)

  // allow(deep-input): it only goes as deep as a condition in the program's own source
  if outer.size == 2 and words[0] == "(" { return split_at_and(words[1..words.size - 1]) }
  if outer.any(at => words[at] == "or") { return [words] }

  at = outer.first_where(at => words[at] == "and") else return [words]
  split_at_and(words[..at]) + split_at_and(words[at + 1..])
}

// Returns the position of each word that isn't between brackets, or in a head. A head runs from an
// `if`, a `match` or the first `in` of an `every` to the brace that opens its block.
pub fn outer_positions(words: [Text]) -> List<Size> {
  var positions = List<Size>(), heads = List<Text>(), previous = ""
  for at in unbracketed_positions(words) {
    word = words[at]
    if word == "\{" and previous != "else" and not is_type(previous) { _ = heads.pop() }
    if heads.is_empty() { positions.push(at) }
    if word is "if" | "match" or word == "in" and heads.last() != "in" { heads.push(word) }

    // Type arguments may come between a record's type and its braces.
    if word is not "[" | "]" { previous = word }
  }

  positions
}

fn is_type(word: Str) -> Bool { word.trim_prefix(".").get(0) is some('A'..='Z') }

fn unbracketed_positions(words: [Text]) -> List<Size> {
  var positions = List<Size>(), depth = 0
  for at, word in words {
    if word is ")" | "]" | "}" { depth -= 1 }
    if depth == 0 { positions.push(at) }
    if word is "(" | "[" | "\{" { depth += 1 }
  }

  positions
}
