import ./helpers { error_of }

fn underlined(text: Str) -> Text { error_of(text).underline(text) }

expect underlined("[1 2 3; 4 - 5 6]") == """
  [1 2 3; 4 - 5 6]
   ~~~~~  ^^^^^^^
  """

expect underlined("[0 0\r\n [1\r\n  2] 3\r\n]") == """
   [1
   ~~
    2] 3
  ~~~~ ^
  """

expect underlined("[1 2] + (1:3)") == "[1 2] + (1:3)\n~~~~~   ^^^^^"
expect underlined("1:[2 3]") == "1:[2 3]\n  ^^^^^"
expect underlined(each("[1 -\n2]", "[1 -\r\n2]")) == "[1 -\n    ^"
expect underlined("1 +") == "1 +\n   ^"
expect underlined("[1\t−2 é]") == "[1\t−2 é]\n  \t^"
expect underlined("[1 \u{1b}[2J]") == "[1 ?[2J]\n   ^"
