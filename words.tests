fn spaced(source: Str) -> Text { words_in(source).join(" ") }

test spaced {
  "-2<=@pace-1"                 => "-2 <= pace - 1"
  "a and -1_0.5e-3<=b[0]-2"     => "a and -1_0.5e-3 <= b [ 0 ] - 2"
  "@match and @matches"         => "@match and matches"
  "0..self.pace + self.match"   => "0 .. pace + @match"
  "0..pace.abs()"               => "0 .. pace .abs ( )"
  "f(pace:x?.pace,:pace)"       => "f ( pace: x ? .pace , :pace )"
  "f<List<Int>>(a) > a<<2"      => "f [ List [ Int ] ] ( a ) > a << 2"
  "xs.all(x=>x >= 1)"           => "xs .all ( x => x >= 1 )"
  `"\{a} {f("}", b)} c" != '{'` => `"" ( f ( "" , b ) ) != ""`
  `"{if a { b } else { c }} d"` => `"" ( if a { b } else { c } )`
  "``a ` b`` == \"\" == c"      => `"" == "" == c`
  "\"\"\"\n \" a\n \"\"\" == b" => `"" == b`
}
