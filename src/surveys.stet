// Compares the two rules on every pair of a map's open squares.
import ./board { Board }
import ./old_rule { OldRule }
import ./pairs { Pair }

// Both lists are in reading order, and no pair is in both.
pub type Survey {
  pub readonly name: Text,
  pub readonly board: Board,
  pub readonly pair_count: Int = 0,

  // The pairs whose old ruling depended on which piece was looking, even if it still stands.
  pub readonly old_one_ways: List<Pair> = [],
  pub readonly other_corrections: List<Pair> = [],
}

pub fn Survey.new(name: Str, board: Board) -> Survey {
  rows = board.rows()
  squares = board.open_squares()
  var survey = Survey { name, board }
  for at, first in squares {
    seconds = squares[at + 1..]
    for index, said in OldRule.judge(rows, first, seconds) {
      survey.add(Pair(board, first, seconds[index], said))
    }
  }

  survey
}

fn Survey.add(edit self, pair: Pair) {
  // A pair is kept just when it has something to report. That includes a new one-way sighting,
  // which the code never asks about.
  claim @size() == old @size() + if is_notable(pair) { 1 } else { 0 }
  claim if is_notable(pair) {
    @old_one_ways.last() == pair or @other_corrections.last() == pair
  }

  @pair_count += 1
  if pair.old_one_way() is not none {
    @old_one_ways.push(pair)
  } else if pair.needs_correcting() {
    @other_corrections.push(pair)
  }
}

spec fn Survey.size(self) -> Int { @old_one_ways.size + @other_corrections.size }

spec fn is_notable(pair: Pair) -> Bool {
  pair.needs_correcting() or pair.old_one_way() is not none or pair.new_one_way() is not none
}

pub fn Survey.correction_count(self) -> Int {
  @old_one_ways.count(pair => pair.needs_correcting()) + @other_corrections.size
}

pub fn Survey.new_one_way_count(self) -> Int {
  @old_one_ways.count(pair => pair.new_one_way() is not none)
    + @other_corrections.count(pair => pair.new_one_way() is not none)
}
