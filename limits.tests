fn limits_in(source: Str) -> Text {
  shown(of_type([Rule { message: none, source, range: none }]))
}

fn shown(limits: [Limit]) -> Text {
  limits
    .map(limit => match limit {
      :low(end) => "{if end.is_open { "above" } else { "from" }} {end.words}"
      :high(end) => "{if end.is_open { "below" } else { "to" }} {end.words}"
      :multiple_of(step) => "by {step}"
      :unread => "unread"
      :unread_part => "part"
    })
    .join(", ")
}

test limits_in {
  "it % 5 == 0 and it % 2 == 1"            => "by 5, part"
  "20 <= it <= 80 and is_even(it)"         => "from 20, to 80, part"
  "is_even(it) and 80 > it > -2.5"         => "part, below 80, above -2.5"
  "it >= 1  and\n  it != 4 and it < 1_000" => "from 1, part, below 1_000"
  "(1 <= it and (it <= 9)) and (it != 4)"  => "from 1, to 9, part"
  "1 <= it <= 9 and (it < 3 or it > 5)"    => "from 1, to 9, part"
  "1 <= it <= top and it != 4"             => "part, part"
  "it <= inf and it <= 0x10"               => "part, part"
  "it + 1 <= 9 and 2 * 3 <= it"            => "part, part"
}

test "a comparison that needn't hold gives no end" {
  source = each(
    "1 <= it <= 5 or it == 9",
    "it == 0 or it != 4 and 1 <= it <= 5",
    "1 <= it and it <= 5 or it == 9",
    "not 1 <= it <= 5",
    "not (it != 0 and 1 <= it and it != 2)",
    "(1 <= it and it <= 5) == is_short",
    "(it < 2) or (it > 5)",
    "is_allowed(it != 0 and 1 <= it and it != 2)",
    "if it != 0 and 1 <= it and it != 2 \{ it < 5 } else \{ true }",
    `name_of(it) != " and 1 <= it and "`,
    `name_of(it) != "\" and 1 <= it and "`,
  )

  expect limits_in(source) == "unread"
}

test "a bracket in quotes hides nothing" {
  expect limits_in("sign_of(it) != '(' and name_of(it) != `\\` and 1 <= it") == "part, part, from 1"
}

fn pace_limits_in(source: Str) -> Text {
  rule = Rule { message: none, source, range: none }
  shown(of_field("pace", ["pace", "vision"], [rule]) else return "refused")
}

test pace_limits_in {
  "pace >= 30 and vision <= 70"                => "from 30"
  "pace % 5 == 0 and is_odd(vision)"           => "by 5"
  "pace <= vision and pace > 2"                => "above 2"
  "is_near(pace, -vision) and 9 < limits.pace" => ""
  `space != "pace"`                            => ""
  "is_odd(pace) and vision <= 70"              => "refused"
  "is_near(-pace, 3)"                          => "refused"
  "pace.abs() > 3"                             => "refused"
}

// These are in strings because the formatter would put the spaces back.
test "a condition means the same without its spaces" {
  expect pace_limits_in("pace%2 == 0") == "by 2"
  expect pace_limits_in("pace >= 30 and pace<=70") == "from 30, to 70"
  expect pace_limits_in("is_near(pace,3)") == "refused"
  expect pace_limits_in("pace <= vision+10") == ""
  expect limits_in("20<=it<=80 and it%5==0") == "from 20, to 80, by 5"
}
