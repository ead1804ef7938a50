// The fonts of a figure's text, and the room that a line needs in each. The viewer chooses the
// typeface, so this allows for a wide one.

// A figure sets no size for its titles, so theirs has to be the same as `detail`'s.
pub table Font | size: Int | weight: Weight {
  title        | 13        | :bold
  detail       | 13        | :plain
  key          | 11        | :plain
}

pub type Weight = bold | plain

// In pixels, rounded up.
pub fn Font.width(self, line: Str) -> Int {
  (@size * line.char_list().sum(letter => room(@weight, letter))).ceil_div(measured_size)
}

const measured_size = 1300

// Enough pixels for a character in a font of `measured_size`. A title may have any character, but
// plain text only has the report's own words.
table room(weight: Weight, letter: Char) -> Int {
  :bold  | ' ' or 'i' or 'j' or 'l' or 'I' or ',' or '.' or ':' or '/' => 600
  :bold  | 'f' or 'r' or 't' or '(' or ')' or '"' or '-' => 800
  :bold  | 'm' or 'w' or 'M' or 'W'               => 1600
  :bold  | 'a'..='z' or '0'..='9'                 => 1000
  :bold  | 'A'..='Z'                              => 1300
  :bold  | _                                      => 1700
  :plain | ' ' or 'i' or 'j' or 'l' or ',' or '.' or ':' => 442
  :plain | 'f' or 'r' or 't' or '(' or ')' or '-' => 546
  :plain | 'm' or 'w' or 'M' or 'W'               => 1300
  :plain | 'a'..='z' or '0'..='9'                 => 832
  :plain | _                                      => 1040
}
