// The lines of a list of examples, such as: Page 4 | maps/hall.txt | C4 | G5 | visible
import ./wordings { Wording }

// A line's fields, without the spaces around them.
pub data Entry { name: Str, map: Str, first: Str, second: Str, ruling: Str }

// A CR or a byte-order mark stays in its line, so that joining these gives the text back.
pub fn lines(text: Str) -> List<Str> {
  claim result == text.bytes.parts('\n')

  text.split('\n').list()
}

// A blank line or a comment.
pub fn is_ignored(line: Str) -> Bool {
  claim result == is_skipped(line)

  content = line.trim_prefix("\u{feff}").trim_start()
  content.is_empty() or content.starts_with("//")
}

// Returns none unless the line has five fields.
pub fn Entry.parse(line: Str) -> Entry? {
  [name, map, first, second, ruling] = line.split('|').list() else return none
  Entry {
    name: name.trim_prefix("\u{feff}").trim(),
    map: map.trim(),
    first: first.trim(),
    second: second.trim(),
    ruling: ruling.trim(),
  }
}

// Replaces an example's ruling, and keeps the spaces around it.
pub fn with_ruling(line: Str, wording: Wording) -> Text {
  claim if Entry.parse(line) returns entry {
    if Entry.parse(result) returns corrected {
      if entry is some(fields) { corrected == Entry { ..fields, ruling: wording.words } }
    }
  }

  claim is_ignored(result) == is_ignored(line)
  claim if not line.has('\n') { not result.has('\n') }

  (head, some(field)) = line.cut_last('|') else panic("an example has five fields")
  rest = field.trim_start()
  before = field[..field.size - rest.size]
  after = rest[rest.trim_end().size..]
  spec new_field = before.bytes + wording.words.bytes + after.bytes
  prove line.bytes == head.bytes + ['|'] + field.bytes
  prove not field.bytes.has('|') and not new_field.has('|')
  proof parts_join(head, '|', field)
  proof parts_join(head, '|', new_field)
  proof trims_to(before, wording.words, after)
  proof head_decides(head, field, new_field)
  "{head}|{before}{wording.words}{after}"
}

spec fn is_spaces(text: [u8]) -> Bool {
  every byte in text { byte is ' ' | '\t' | '\n' | '\r' | 12 }
}

proof fn trims_to(before: [u8], words: [u8], after: [u8]) {
  require is_spaces(before), is_spaces(after), words.size > 0
  require 'a' <= words[0] <= 'z', 'a' <= words[words.size - 1] <= 'z'
  claim (before + words + after).trim() == words
}

spec fn content_of(line: [u8]) -> [u8] {
  (if line.starts_with("\u{feff}") { line[3..] } else { line }).trim_start_chars(spaces)
}

const spaces = ascii_set(" \t\n\r\u{c}")

spec fn is_skipped(line: [u8]) -> Bool {
  content_of(line).size == 0 or content_of(line).starts_with("//")
}

proof fn head_decides(head: [u8], field: [u8], other: [u8]) {
  claim is_skipped(head + ['|'] + field) == is_skipped(head + ['|'] + other)
}

// Lines that are joined read back as the same lines.
pub proof fn lines_read_back(all: [[u8]]) {
  require all.size > 0, every line in all { not line.has('\n') }
  claim all.join("\n").parts('\n') == all

  if all.size == 1 {
    parts_one(all[0], '\n')
  } else {
    lines_read_back(all[..all.size - 1])
    parts_join(all[..all.size - 1].join("\n"), '\n', all[all.size - 1])
  }
}
