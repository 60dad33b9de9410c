// Splits the source of a condition into words, by Stet's own rules for tokens and spacing.

import scan { Scanner }

// Returns the names, numbers, operators and brackets in a condition. Only a use of a field is the
// field's `word_for`: `@pace` and `self.pace` become `pace`, while `.pace`, `:pace` and `pace:`
// keep their marks. Type arguments are put in square brackets, and a string is `""`, followed by
// each of its interpolations in parentheses.
pub fn words_in(source: Str) -> List<Text> {
  var scanner = scan.new(source)
  read_words(edit scanner)
}

// Returns the word that stands for a field. That's its bare name, unless a condition would be read
// differently with that keyword in it.
pub fn word_for(field: Str) -> Text {
  if field is "and" | "or" | "not" | "if" | "else" | "match" | "in" { "@{field}" } else { field }
}

// A constant may be named `inf` or `nan`, which would pass for a float.
pub fn is_number(word: Str) -> Bool {
  word.trim_prefix("-").get(0) is some('0'..='9') and word.replace("_", "").to_float() is not none
}

const spaces = ascii_set(" \t\r\n")
const name_chars = ascii_set_where(c => c is 'a'..='z' | 'A'..='Z' | '0'..='9' | '_')
const closers = ascii_set(")]}\"'`")
const pairs = ["<=", ">=", "==", "!=", "<<", ">>", "=>", ".."]

// Reads to the end of the source, or past the brace that closes an interpolation.
fn read_words(edit scanner: Scanner) -> List<Text> {
  var words = List<Text>(), depth = 0
  while scanner.skip_to_token() is some(first) {
    if first is '"' | '\'' | '`' {
      words.extend(read_string(edit scanner))
      continue
    }

    word = read_word(edit scanner)
    if word == "\{" { depth += 1 }
    if word == "}" { depth -= 1 }
    if depth < 0 { break }
    words.push(word)
  }

  words
}

fn read_word(edit scanner: Scanner) -> Text {
  start = scanner.offset()
  before = scanner.text.get(start - 1) else ' '
  follows_value = name_chars.has(before) or closers.has(before)

  if not spaces.has(before) and scanner.eat(">") { return "]" }
  if pairs.any(pair => scanner.eat(pair)) { return scanner.text_since(start) }
  if follows_value and scanner.eat("<") { return "[" }

  if scanner.eat("@") or scanner.eat("self.") { return word_for(scanner.eat_while(name_chars)) }

  match scanner.rest.bytes {
    ['0'..='9', ..] => skip_number(edit scanner)
    ['-', '0'..='9', ..] if not follows_value => skip_number(edit scanner)
    ['a'..='z' | 'A'..='Z' | '_', ..] => {
      skip_name(edit scanner)
      _ = scanner.eat(":")
    }
    ['.' | ':', ..] => skip_name(edit scanner)
    else => _ = scanner.next()
  }

  scanner.text_since(start)
}

// The first character may be a sign or a mark.
fn skip_name(edit scanner: Scanner) {
  _ = scanner.next()
  scanner.skip_while(name_chars)
}

fn skip_number(edit scanner: Scanner) {
  skip_name(edit scanner)
  if scanner.rest.bytes is ['.', '0'..='9', ..] { skip_name(edit scanner) }
  if scanner.text.bytes[scanner.offset() - 1..] is ['e' | 'E', '+' | '-', '0'..='9', ..] {
    skip_name(edit scanner)
  }
}

// Reads a string or a character.
fn read_string(edit scanner: Scanner) -> List<Text> {
  var words: List<Text> = ["\"\""]
  backticks = scanner.eat_while("`")
  if not backticks.is_empty() {
    _ = scanner.eat_until_text(backticks)
    _ = scanner.eat(backticks)
    return words
  }

  quote = ["\"\"\"", "\"", "'"].first_where(quote => scanner.eat(quote)) else panic("it's quoted")
  while not scanner.eat(quote) and scanner.next() is some(char) {
    if char == '\\' { _ = scanner.next() }

    // allow(may-not-terminate): each call starts further on in the program's own source
    if char == '{' and quote != "'" { words.extend(["("] + read_words(edit scanner) + [")"]) }
  }

  words
}
