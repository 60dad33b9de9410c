// The compiler only gives a range for a condition that's nothing else.
fn rule(source: Str, range: Range? = none) -> Rule { Rule { message: none, source, range } }

// Returns the limits on pace, in a record of pace, vision and passing.
fn of_pace(only: Rule) -> List<Limit>? { of_field("pace", ["pace", "vision", "passing"], [only]) }

fn limits_in(source: Str) -> Text { shown(of_type([rule(source)])) }

fn shown(limits: [Limit]) -> Text {
  limits
    .map(limit => match limit {
      :low(end) => "{if end.is_open { "above" } else { "from" }} {end.number}"
      :high(end) => "{if end.is_open { "below" } else { "to" }} {end.number}"
      :multiple_of(step) => "by {step}"
      :unread => "unread"
      :unread_part => "part"
    })
    .join(", ")
}

test limits_in {
  "it % 5 == 0 and it % 2 == 1"            => "by 5, part"
  "20 <= it <= 80 and is_even(it)"         => "from 20, to 80, part"
  "is_even(it) and 80 > it > -2.5"         => "part, below 80, above -2.5"
  "it >= 1  and\n  it != 4 and it < 1_000" => "from 1, part, below 1_000"
  "(1 <= it and (it <= 9)) and (it != 4)"  => "from 1, to 9, part"
  "1 <= it <= 9 and (it < 3 or it > 5)"    => "from 1, to 9, part"
  "1 <= it <= top and it != 4"             => "part, part"
  "it <= inf and it <= 0x10"               => "part, part"
  "1 <= it and if it > 5 \{ it < 9 }"      => "from 1, part"
  "it + 1 <= 9 and 2 * 3 <= it"            => "part, part"
}

test "a comparison that needn't hold gives no end" {
  source = each(
    "1 <= it <= 5 or it == 9",
    "it == 0 or it != 4 and 1 <= it <= 5",
    "1 <= it and it <= 5 or it == 9",
    "not 1 <= it <= 5",
    "not (it != 0 and 1 <= it and it != 2)",
    "(1 <= it and it <= 5) == is_short",
    "(it < 2) or (it > 5)",
    "is_allowed(it != 0 and 1 <= it and it != 2)",
    "if it != 0 and 1 <= it and it != 2 \{ it < 5 } else \{ true }",
    `name_of(it) != " and 1 <= it and "`,
    `name_of(it) != "\" and 1 <= it and "`,
  )

  expect limits_in(source) == "unread"
}

test "a bracket in quotes hides nothing" {
  expect limits_in("sign_of(it) != '(' and name_of(it) != `\\` and 1 <= it") == "part, part, from 1"
}

fn pace_limits_in(source: Str) -> Text { shown(of_pace(rule(source)) else return "refused") }

test pace_limits_in {
  "pace >= 30 and vision <= 70"                => "from 30"
  "pace % 5 == 0 and is_odd(vision)"           => "by 5"
  "pace <= vision and pace > 2"                => "above 2"
  "is_near(pace, -vision) and 9 < limits.pace" => ""
  `space != "pace"`                            => ""
  "not 20 <= pace <= vision"                   => ""
  "vision == 0 or 20 <= pace <= vision"        => ""
  "0 <= pace - vision <= 10"                   => ""
  "(pace else vision) >= 30"                   => "from 30"
  "(pace else vision) <= limits.top"           => "refused"
  "(pace else vision) + 5 <= 70"               => ""
  "(pace else vision) % 5 == 0"                => ""
  "20 <= (limit else pace) <= 70"              => "refused"
  "20 <= max(pace else 0, vision) <= 70"       => ""
  "vision == pace <= 70"                       => "to 70"
  "vision <= pace + 5 <= 70"                   => "refused"
  "is_odd(pace) and vision <= 70"              => "refused"
  "is_near(-pace, 3)"                          => "refused"
  "pace.abs() > 3"                             => "refused"
}

// These are in strings because the formatter would put the spaces back.
test "a condition means the same without its spaces" {
  expect pace_limits_in("pace%2 == 0") == "by 2"
  expect pace_limits_in("pace >= 30 and pace<=70") == "from 30, to 70"
  expect pace_limits_in("is_near(pace,3)") == "refused"
  expect pace_limits_in("pace <= vision+10") == ""
  expect limits_in("20<=it<=80 and it%5==0") == "from 20, to 80, by 5"
}

type Digit = Int where -9 <= it <= 9
type Step = Int where 1 <= it <= 4

table Prefix | source: Str {
  bare       | ""
  at         | "@"
  member     | "self."
}

// In these, a `#` stands for a space that Stet lets you leave out, and a `$` for a field's Prefix.
table Relation | source: Str {
  ordered      | "$pace#<=#$vision"
  near         | "$pace#-#$vision#<=#5"
  ahead        | "$pace#<=#$vision#+#10"
  called       | "is_near($pace,#$vision)"
  generic      | "rank<Int>($pace) <= $vision"
  either       | "($vision#==#0 or $pace#%#2#==#0)"
  unrelated    | "is_near(pace:#$vision,#limits.pace,#myself.pace,#limits.self.pace,#:pace,#\"pace\",#``pace`(``)"
}

table Unreadable | source: Str {
  called         | "is_near($pace,#3)"
  labeled        | "is_near(vision:#$pace,#:vision)"
  shifted        | "$pace#-#1#<=#5"
  scaled         | "2#*#$pace#<=#5"
  excluded       | "$pace#!=#0"
  counted        | "(every at in 0..$pace \{ at < 3 })"
  branched       | "if $pace > 0 \{ $pace#%#2#==#0 }"
  printed        | "\"\{$pace}\"#!=#\"1\""
}

// The conditions in a branch's head and in its block needn't hold, whatever they say of a field.
table Branch | source: Str {
  plain      | "if HEAD \{ BODY }"
  otherwise  | "if HEAD \{ BODY } else \{ BODY }"
  chained    | "if HEAD \{ BODY } else if HEAD \{ BODY } else \{ true }"
  either     | "if HEAD or HEAD \{ BODY }"
  matched    | "match HEAD \{ true => BODY; false => true }"
  nested     | "if if HEAD \{ BODY } and HEAD \{ BODY }"
  indexed    | "if HEAD and flags[0] \{ BODY }"
  built      | "if Pair \{ a: 1 } == pairs.One<Int> \{ a: 2 } and HEAD \{ BODY }"
  quantified | "every a in 0..3, b in [1, 2] \{ BODY }"
  searched   | "if any a in Level.all \{ BODY } and HEAD \{ BODY }"
}

type Condition =
  | from(Digit)
  | to(Digit)
  | between(Digit, Digit)
  | multiple_of(Step)
  | relation(Relation)
  | branch(Branch, Digit)
  | unreadable(Unreadable)

// A condition, with how its spaces and its fields are written.
data StyledCondition { condition: Condition, is_tight: Bool, prefix: Prefix }

fn StyledCondition.source(self) -> Text {
  source = match @condition {
    :from(low) => "$pace >= {low}"
    :to(high) => "$pace#<=#{high}"
    :between(low, high) => "{low}#<=#$pace#<=#{high}"
    :multiple_of(step) => "$pace#%#{step}#==#0"
    :relation(relation) => relation.source
    :branch(branch, end) => branch.source
      .replace("HEAD", "$vision > 0 and $pace >= {end} and $vision < 9")
      .replace("BODY", "$vision > 1 and $pace#<=#{end}")
    :unreadable(unreadable) => unreadable.source
  }

  source.replace("#", if @is_tight { "" } else { " " }).replace("$", @prefix.source)
}

fn Condition.allows(self, mark: Int) -> Bool {
  match self {
    :from(low) => mark >= low
    :to(high) => mark <= high
    :between(low, high) => low <= mark <= high
    :multiple_of(step) => mark % step == 0
    :relation(_) | :branch(_, _) => true
    :unreadable(_) => panic("its field is refused")
  }
}

fn Limit.allows(self, mark: Int) -> Bool {
  match self {
    :low(end) => if end.is_open { whole(end.number) < mark } else { whole(end.number) <= mark }
    :high(end) => if end.is_open { mark < whole(end.number) } else { mark <= whole(end.number) }
    :multiple_of(step) => mark % whole(step) == 0
    :unread | :unread_part => panic("a record's limits are all read")
  }
}

fn whole(number: Str) -> Int { number.to_int() else panic("{number} is a whole number") }

type Conditions = List<StyledCondition> where 1 <= it.size <= 3

fn joined(all: Conditions) -> Text { all.map(one => one.source()).join(" and ") }

test "a field's limits allow just what its record does, or it's refused" (all: Conditions) {
  found = of_pace(rule(joined(all)))
  expect (found is none) == all.any(one => one.condition is :unreadable(_))

  limits = found else return
  for mark in -12..=12 {
    expect limits.all(limit => limit.allows(mark)) == all.all(one => one.condition.allows(mark))
  }
}

test "nothing beside an `or` gives an end" (all: Conditions, is_first: Bool) {
  source = if is_first { "{joined(all)} or vision == 0" } else { "vision == 0 or {joined(all)}" }
  expect pace_limits_in(source) == ""
}

table Middle | terms: Str {
  first      | "pace,vision"
  last       | "vision,pace"
  inside     | "vision,pace,passing"
  far        | "vision,passing,pace"
  offset     | "pace,vision - passing"
  larger     | "pace,max(vision else 0, passing)"
  absent     | "vision,passing"
}

// The fallbacks that a field, `F`, can have as a term of a chain.
table Fallback | source: Str {
  bare         | "F"
  number       | "(F else 0)"
  constant     | "(F else limit)"
  pace         | "(F else pace)"
  vision       | "(F else vision)"
  sum          | "(F else pace + passing)"
  called       | "(F else max(pace, passing))"
  branched     | "(F else if pace > 3 or passing < 2 \{ 1 } else \{ pace })"
  twice        | "(F else passing else pace)"
  nested       | "(((F else pace) else 5))"
}

// The number or the constant at one end of a chain.
data ChainEnd { number: Digit, is_open: Bool, is_constant: Bool }

data Chain {
  low: ChainEnd?,
  middle: Middle,
  fallbacks: [Fallback; 3],
  is_strict: Bool,
  high: ChainEnd?,
  is_descending: Bool,
}

fn ChainEnd.term(self) -> Text {
  if @is_constant { "limit" } else { "{@number}" }
}

fn Chain.sign(self, is_open: Bool) -> Text {
  "{if @is_descending { ">" } else { "<" }}{if is_open { "" } else { "=" }}"
}

fn Chain.source(self) -> Text {
  var parts = List<Text>()
  if @low is some(low) { parts += [low.term(), @sign(low.is_open)] }
  for at, term in @middle.terms.split(',').list() {
    if at > 0 { parts.push(@sign(@is_strict)) }
    parts.push(if term.has(' ') { term } else { @fallbacks[at].source.replace("F", term) })
  }

  if @high is some(high) { parts += [@sign(high.is_open), high.term()] }
  if @is_descending { parts.reverse() }
  parts.join(" ")
}

fn Chain.encloses(self, mark: Int) -> Bool {
  if @low is some(low) and (mark < low.number or mark == low.number and low.is_open) {
    return false
  }

  high = @high else return true
  mark < high.number or mark == high.number and not high.is_open
}

test "a field in a chain has the range that's around it, or it's refused" (chain: Chain) {
  found = of_pace(rule(chain.source()))

  // Here pace can only be in a fallback.
  if chain.middle == :absent {
    expect found is some([])
    return
  }

  expect (found is none) == (chain.low?.is_constant == true or chain.high?.is_constant == true)

  limits = found else return
  for mark in -12..=12 {
    expect limits.all(limit => limit.allows(mark)) == chain.encloses(mark)
  }
}

test "a chain means the same however its fields are written" (chain: Chain, prefix: Prefix) {
  source = chain.source().replace("passing", "vision")
  respelled =
    source.replace("pace", "{prefix.source}pace").replace("vision", "{prefix.source}vision")
  expect pace_limits_in(respelled) == pace_limits_in(source)
}

table Sum   | source: Str {
  bare      | "F"
  plus      | "F + 10"
  scaled    | "2 * F"
  called    | "max(F, limit)"
  optional  | "(F else 0)"
  with_pace | "F - pace"
  or_pace   | "(F else pace) + 1"
}

data Operand { sum: Sum, is_pace: Bool }
type Operands = List<Operand> where 2 <= it.size <= 4

test "a chain with a field in every term limits none, unless it's all on one" (
  operands: Operands,
  is_descending: Bool,
) {
  source = operands
    .map(one => one.sum.source.replace("F", if one.is_pace { "pace" } else { "vision" }))
    .join(if is_descending { " > " } else { " <= " })
  expect pace_limits_in(source) == if source.contains("vision") { "" } else { "refused" }
}

// The ways to write an end, whose size is `N`, in a condition that the compiler gives a range for.
table EndSyntax | source: Str  | sign: Str | is_literal: Bool {
  plain         | "N"          | ""        | true
  negative      | "-N"         | "-"       | true
  bracketed     | "(N)"        | ""        | true
  negated       | "-(N)"       | "-"       | true
  constant      | "top"        | ""        | false
  low_constant  | "bottom"     | "-"       | false
  imported      | "limits.top" | ""        | false
  negated_name  | "-(top)"     | "-"       | false
}

table Layout | source: Str {
  rising     | "LOW <= $pace <= HIGH"
  falling    | "HIGH >= $pace >= LOW"
  joined     | "$pace >= LOW and ($pace) <= HIGH"
  swapped    | "(HIGH >= $pace) and (LOW <= $pace)"
}

// An end of such a range, whose size is 1.1 or 1_000.1.
data RangeEnd { syntax: EndSyntax, is_large: Bool }

fn RangeEnd.digits(self) -> Str {
  if @is_large { "1_000.1" } else { "1.1" }
}

fn RangeEnd.origin(self) -> Origin {
  if @syntax.is_literal { :literal([]) } else { :constant }
}

fn RangeEnd.source(self) -> Text { @syntax.source.replace("N", @digits()) }

test "an end is a literal just when it's written as one" (
  low: RangeEnd,
  high: RangeEnd,
  layout: Layout,
  prefix: Prefix,
) {
  source = layout.source.replace("LOW", low.source()).replace("HIGH", high.source())
  (low_number, high_number) = (low.syntax.sign + low.digits(), high.syntax.sign + high.digits())
  on_type = Range {
    part: "",
    unit: :number,
    low: type_parts.End { words: low_number, whole: none, is_open: false },
    high: type_parts.End { words: high_number, whole: none, is_open: false },
  }

  expected: List<Limit> = [
    :low(End { number: low_number, is_open: false, origin: low.origin() }),
    :high(End { number: high_number, is_open: false, origin: high.origin() }),
  ]

  with_it = source.replace("$pace", "it")
  expect of_type([rule(with_it, on_type)]) == expected

  with_field = source.replace("$", prefix.source)
  expect of_pace(rule(with_field, Range { ..on_type, part: "pace" })) == expected
}
