// The lines of a list of examples, such as: Page 4 | maps/hall.txt | C4 | G5 | visible
import ./proofs/fields { head_decides, is_skipped, trims_to }
import ./wordings { Wording }

// A line's fields, without the spaces around them.
pub data Entry { name: Str, map: Str, first: Str, second: Str, ruling: Str }

// A CR or a byte-order mark stays in its line, so that joining these gives the text back.
pub fn lines(text: Str) -> List<Str> {
  claim result == text.bytes.parts('\n')

  text.split('\n').list()
}

// A blank line or a comment.
pub fn is_ignored(line: Str) -> Bool {
  claim result == is_skipped(line)

  content = line.trim_prefix("\u{feff}").trim_start()
  content.is_empty() or content.starts_with("//")
}

// Some editors break a line at a lone CR, and would show this one as several that have text.
pub fn has_inner_carriage_return(line: Str) -> Bool {
  line.trim_prefix("\u{feff}").trim().has('\r')
}

// Returns none unless the line has five fields.
pub fn Entry.parse(line: Str) -> Entry? {
  [name, map, first, second, ruling] = line.split('|').list() else return none
  Entry {
    name: name.trim_prefix("\u{feff}").trim(),
    map: map.trim(),
    first: first.trim(),
    second: second.trim(),
    ruling: ruling.trim(),
  }
}

// Replaces an example's ruling, and keeps the spaces around it.
pub fn with_ruling(line: Str, wording: Wording) -> Text {
  claim if Entry.parse(line) returns entry {
    if Entry.parse(result) returns corrected {
      if entry is some(listed) { corrected == Entry { ..listed, ruling: wording.words } }
    }
  }

  claim is_ignored(result) == is_ignored(line)
  claim if not line.has('\n') { not result.has('\n') }

  (head, some(field)) = line.cut_last('|') else panic("an example has five fields")
  rest = field.trim_start()
  before = field[..field.size - rest.size]
  after = rest[rest.trim_end().size..]

  // Only the last field changes, and it still has no bar in it.
  spec new_field = before.bytes + wording.words.bytes + after.bytes
  prove line.bytes == head.bytes + ['|'] + field.bytes
  prove not field.bytes.has('|') and not new_field.has('|')
  proof parts_join(head, '|', field)
  proof parts_join(head, '|', new_field)
  proof trims_to(before, wording.words, after)
  proof head_decides(head, field, new_field)
  "{head}|{before}{wording.words}{after}"
}
