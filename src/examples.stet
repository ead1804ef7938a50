// Judges the examples that a rulebook prints.
import ./board { Board, Square }
import ./listing { Entry }
import ./pairs { Pair }
import ./wordings { Wording }

// `map` is the path as it's listed. Examples that list the same path share a board.
pub data Example {
  line_index: Size,
  name: Text,
  map: Text,
  board: Frozen<Board>,
  first: Square,
  second: Square,
  printed: Wording,
}

pub spec fn Example.is_right(self) -> Bool { @printed.is_true(@board, @first, @second) }

pub spec fn Example.is_read_from(self, line: Str) -> Bool {
  Entry.parse(line) is some(entry)
    and @name == entry.name
    and @map == entry.map
    and Square.from_name(entry.first) == @first
    and Square.from_name(entry.second) == @second
    and Wording.from_words(entry.ruling) == @printed
}

// No two are on the same line, either.
pub spec fn is_in_list_order(examples: [Example], line_count: Int) -> Bool {
  (every example in examples { example.line_index < line_count })
    and every i in 0..examples.size, j in i + 1..examples.size {
      examples[i].line_index < examples[j].line_index
    }
}

// An example, with the rulings that `sight pair` gives for it.
pub type Judgment { pub readonly example: Example, pub readonly pair: Pair }
  claim @pair.is_true_of(@example.board)
  claim @pair.first() == @example.first and @pair.second() == @example.second

pub fn Judgment.new(example: Example) -> Judgment {
  claim result.example == example
  claim Pair.judge.calls.size == 1
  claim any Pair.judge(board, first, second) returned pair {
    board == example.board
      and first == example.first
      and second == example.second
      and pair == result.pair
  }

  Judgment { example, pair: Pair.judge(example.board, example.first, example.second) }
}

// What the book should print, or none if it's right.
pub fn Judgment.correction(self) -> Wording? {
  claim (result is none) == @example.is_right()
  claim if result is some(truth) {
    truth.is_true(@example.board, @example.first, @example.second)
  }

  @example.printed.correction(@pair)
}

pub fn Judgment.is_wrong(self) -> Bool {
  claim result == not @example.is_right()

  @correction() is not none
}

pub fn judge_all(examples: [Example]) -> List<Judgment> {
  claim result.size == examples.size
    and every at, judgment in result { judgment.example == examples[at] }

  examples.map(example => Judgment(example))
}

// `lines` are those that the examples were read from.
pub fn corrected_lines(lines: [Str], judgments: [Judgment]) -> List<Text> {
  proved require is_in_list_order(judgments.map(judgment => judgment.example), lines.size)
  claim result.size == lines.size

  // A wrong example's line gets a true ruling, and every other line stays as it is.
  claim every judgment in judgments {
    at = judgment.example.line_index
    match judgment.correction() {
      none => result[at] == lines[at]
      some(truth) => result[at] == listing.with_ruling(lines[at], truth)
    }
  }

  claim every at, line in lines {
    result[at] == line or any judgment in judgments { judgment.example.line_index == at }
  }

  var corrected: List<Text> = lines.map(line => "{line}")
  for judgment in judgments {
    at = judgment.example.line_index
    if judgment.correction() is some(wording) {
      corrected[at] = listing.with_ruling(lines[at], wording)
    }
  }

  corrected
}
