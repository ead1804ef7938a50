// The lines of a list of examples, such as: Page 4 | maps/hall.txt | C4 | G5 | visible

// A line's fields, without the spaces around them.
pub data Entry { name: Str, map: Str, first: Str, second: Str, ruling: Str }

// A CR or a byte-order mark stays in its line, so that joining these gives the text back.
pub fn lines(text: Str) -> List<Str> { text.split('\n').list() }

// A blank line or a comment.
pub fn is_ignored(line: Str) -> Bool {
  content = line.trim_prefix("\u{feff}").trim_start()
  content.is_empty() or content.starts_with("//")
}

// Returns none unless the line has five fields.
pub fn Entry.parse(line: Str) -> Entry? {
  [name, map, first, second, ruling] = line.split('|').list() else return none
  Entry {
    name: name.trim_prefix("\u{feff}").trim(),
    map: map.trim(),
    first: first.trim(),
    second: second.trim(),
    ruling: ruling.trim(),
  }
}

// Replaces an example's ruling, and keeps the spaces around it.
pub fn with_ruling(line: Str, ruling: Str) -> Text {
  (head, some(field)) = line.cut_last('|') else panic("an example has five fields")
  rest = field.trim_start()
  "{head}|{field[..field.size - rest.size]}{ruling}{rest[rest.trim_end().size..]}"
}
