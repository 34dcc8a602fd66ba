fn numbered(text: Str) -> Text {
  split(text).map(line => "{line.number} {line.text}").join("; ")
}

test numbered {
  ""                       => ""
  " a # b # c\n# d\n\t\ne" => "1 a; 4 e"
  "a\rb\r\nc\n"            => "1 a; 2 b; 3 c"
  "a\r\r\nb\n\rc"          => "1 a; 3 b; 5 c"
  "\u{feff}a\n\u{feff}b"   => "1 a; 2 \u{feff}b"
}
