test is_ignored {
  ""                          => true
  " \t\r"                     => true
  "\u{feff}\r"                => true
  "// a | m | A1 | B1 | sees" => true
  "\u{feff}  // indented"     => true
  "/ a | m | A1 | B1 | sees"  => false
  "#1 | m | A1 | B1 | sees"   => false
  "a // b"                    => false
}

test has_inner_carriage_return {
  "// a\rb"         => true
  "// a\r \r// b\r" => true
  "//\ré"           => true
  "// a\r\r \t"     => false
  "\u{feff}\r// a"  => false
  " \r \r"          => false
}

test "a line has five fields, without the spaces around them" {
  expect Entry.parse("\u{feff} Page 4 |the hall\t| c4|G5 |  Partly Hidden \r")
    == Entry { name: "Page 4", map: "the hall", first: "c4", second: "G5", ruling: "Partly Hidden" }
  expect Entry.parse("||||") == Entry { name: "", map: "", first: "", second: "", ruling: "" }
  expect Entry.parse(each("a", "a | m | A1 | B1", "a | m | A1 | B1 | sees |")) is none
}

test with_ruling {
  "a|m|A1|B1|sees", :hidden                 => "a|m|A1|B1|hidden"
  "sees | sees | a1 | b1 | sees", :hidden   => "sees | sees | a1 | b1 | hidden"
  "\u{feff}é|m|A1|B1|\t Both See \r", :sees => "\u{feff}é|m|A1|B1|\t sees \r"
}
