// Compares the two rules on every pair of a map's open squares.
import ./board { Board }
import ./findings {
  Case, answered, asks_about_all, cases, case_of, is_new_one_way, is_old_one_way, is_wrong,
  is_other_correction,
}
import ./old_rule { OldRule }
import ./pairs { Pair }
import ./proofs/totals

// Both lists are in reading order, and no pair is in both.
pub type Survey {
  pub readonly name: Text,
  pub readonly board: Board,
  pub readonly pair_count: Int = 0,

  // The pairs whose old ruling depended on which piece was looking, even if it still stands.
  pub readonly old_one_ways: List<Pair> = [],
  pub readonly other_corrections: List<Pair> = [],
}
  claim every pair in @old_one_ways { pair.is_true_of(@board) }
  claim every pair in @other_corrections { pair.is_true_of(@board) }

pub fn Survey.new(name: Str, board: Board) -> Survey {
  claim result.name == name and result.board == board

  // The old function is asked about each open square with every later one, on this map.
  claim asks_about_all(OldRule.judge.calls, board.open_squares())
  claim before OldRule.judge(rows, _, _) { rows == board.rows() }

  // Of those pairs, the lists have just the ones that they should, with that function's answers.
  claim result.accounts_for(answered(OldRule.judge.calls))

  rows = board.rows()
  squares = board.open_squares()
  var survey = Survey { name, board }
  for at, first in squares {
    invariant survey.accounts_for(answered(OldRule.judge.calls))

    spec done = answered(OldRule.judge.calls)
    seconds = squares[at + 1..]
    answers = OldRule.judge(rows, first, seconds)
    spec asked = cases(first, seconds, answers)
    prove answered(OldRule.judge.calls) == done + asked
    for index, said in answers {
      invariant survey.accounts_for(done + asked[..index])

      pair = Pair(board, first, seconds[index], said)
      prove done + asked[..index + 1] == done + asked[..index] + [case_of(pair)]
      survey.add(pair)
    }
  }

  survey
}

spec fn Survey.accounts_for(self, all: [Case]) -> Bool {
  @pair_count == all.size
    and @old_one_ways.map(pair => case_of(pair)) == all.filter(case => is_old_one_way(case))
    and @other_corrections.map(pair => case_of(pair))
      == all.filter(case => is_other_correction(@board, case))
}

fn Survey.add(edit self, pair: Pair) {
  proved require pair.is_true_of(@board)

  claim @board == old @board and @name == old @name
  claim every done: [Case] {
    if (old self).accounts_for(done) { @accounts_for(done + [case_of(pair)]) }
  }

  prove pair.needs_correcting() == is_wrong(@board, case_of(pair))
  @pair_count += 1
  if pair.old_one_way() is not none {
    @old_one_ways.push(pair)
  } else if pair.needs_correcting() {
    @other_corrections.push(pair)
  }
}

pub fn Survey.correction_count(self) -> Int {
  claim every all: [Case] {
    if @accounts_for(all) { result == all.count(case => is_wrong(@board, case)) }
  } by {
    totals.lists_hold_all(@board, all)
    totals.pairs_count_as_cases(@board, @old_one_ways)
  }

  @old_one_ways.count(pair => pair.needs_correcting()) + @other_corrections.size
}

pub fn Survey.new_one_way_count(self) -> Int {
  claim every all: [Case] {
    if @accounts_for(all) { result == all.count(case => is_new_one_way(@board, case)) }
  } by {
    totals.lists_hold_all(@board, all)
    totals.pairs_count_as_cases(@board, @old_one_ways)
    totals.pairs_count_as_cases(@board, @other_corrections)
  }

  @old_one_ways.count(pair => pair.new_one_way() is not none)
    + @other_corrections.count(pair => pair.new_one_way() is not none)
}
