// Judges the examples that a rulebook prints.
import ./board { Board, Square }
import ./listing
import ./pairs { Pair }
import ./wordings { Wording }

// `map` is the path as it's listed. Examples that list the same path share a board.
pub data Example {
  line_index: Size,
  name: Text,
  map: Text,
  board: Frozen<Board>,
  first: Square,
  second: Square,
  printed: Wording,
}

// An example, with the rulings that `sight pair` gives for it.
pub type Judgment { pub readonly example: Example, pub readonly pair: Pair }
  claim @pair.is_true_of(@example.board)

pub fn Judgment.new(example: Example) -> Judgment {
  Judgment { example, pair: Pair.judge(example.board, example.first, example.second) }
}

// What the book should print, or none if it's right.
pub fn Judgment.correction(self) -> Wording? { @example.printed.correction(@pair) }

pub fn Judgment.is_wrong(self) -> Bool { @correction() is not none }

// `lines` are those that the examples were read from.
pub fn corrected_lines(lines: [Str], judgments: [Judgment]) -> List<Text> {
  var corrected: List<Text> = lines.map(line => "{line}")
  for judgment in judgments {
    at = judgment.example.line_index
    if judgment.correction() is some(wording) {
      corrected[at] = listing.with_ruling(lines[at], wording.words)
    }
  }

  corrected
}
