// Why counting the pairs that a survey kept gives the totals for all the pairs that it compared.
import ../board { Board }
import ../findings { Case, case_of, is_new_one_way, is_old_one_way, is_other_correction, is_wrong }
import ../pairs { Pair }

// A new one-way sighting is never left out: either the old one was too, or it was wrong.
pub proof fn lists_hold_all(board: Board, all: [Case]) {
  spec one_ways = all.filter(case => is_old_one_way(case))
  spec others = all.filter(case => is_other_correction(board, case))
  claim all.count(case => is_wrong(board, case))
    == one_ways.count(case => is_wrong(board, case)) + others.size
  claim all.count(case => is_new_one_way(board, case))
    == one_ways.count(case => is_new_one_way(board, case))
      + others.count(case => is_new_one_way(board, case))

  if all.size > 0 { lists_hold_all(board, all[..all.size - 1]) }
}

pub proof fn pairs_count_as_cases(board: Board, pairs: [Pair]) {
  require every pair in pairs { pair.is_true_of(board) }
  claim pairs.count(pair => pair.needs_correcting())
    == pairs.map(pair => case_of(pair)).count(case => is_wrong(board, case))
  claim pairs.count(pair => pair.new_one_way() is not none)
    == pairs.map(pair => case_of(pair)).count(case => is_new_one_way(board, case))

  if pairs.last() is some(pair) {
    pairs_count_as_cases(board, pairs[..pairs.size - 1])
    prove (pair.new_one_way() is not none) == is_new_one_way(board, case_of(pair))
  }
}
