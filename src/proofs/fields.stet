// Why a list reads the same after one of its rulings is replaced. Only claims use this module.

const spaces = ascii_set(" \t\n\r\u{c}")

pub spec fn is_spaces(text: [u8]) -> Bool {
  every byte in text { byte is ' ' | '\t' | '\n' | '\r' | 12 }
}

pub proof fn trims_to(before: [u8], words: [u8], after: [u8]) {
  require is_spaces(before), is_spaces(after), words.size > 0
  require 'a' <= words[0] <= 'z', 'a' <= words[words.size - 1] <= 'z'
  claim (before + words + after).trim() == words
}

// The line is blank or a comment.
pub spec fn is_skipped(line: [u8]) -> Bool {
  content = (if line.starts_with("\u{feff}") { line[3..] } else { line }).trim_start_chars(spaces)
  content.size == 0 or content.starts_with("//")
}

// What follows a bar can't make a line a comment, or stop it from being one.
pub proof fn head_decides(head: [u8], field: [u8], other: [u8]) {
  claim is_skipped(head + ['|'] + field) == is_skipped(head + ['|'] + other)
}

// Lines that are joined read back as the same lines.
pub proof fn lines_read_back(all: [[u8]]) {
  require all.size > 0, every line in all { not line.has('\n') }
  claim all.join("\n").parts('\n') == all

  if all.size > 1 { lines_read_back(all[..all.size - 1]) }
}
