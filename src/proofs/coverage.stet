// Checks findings.stet's account of which pairs are compared, so that a slip in it would show.
import ../board { Board, Square }
import ../findings { Case, answered, asks_about_all, cases }
import ../old_rule { OldRule }

spec fn has_case(all: [Case], first: Square, second: Square) -> Bool {
  any case in all { case.first == first and case.second == second }
}

// `Survey.new` claims that its calls are like these, and that it accounts for all that they answer.
pub proof fn no_pair_is_skipped(
  board: Board,
  calls: [CallOf<OldRule.judge>],
  a: Square,
  b: Square,
) {
  require asks_about_all(calls, board.open_squares())
  require board.is_open(a) and board.is_open(b) and a != b
  claim has_case(answered(calls), a, b) or has_case(answered(calls), b, a)

  spec squares = board.open_squares()
  spec at_a = squares.find(a) else 0
  spec at_b = squares.find(b) else 0
  later_square_is_asked(calls, squares, min(at_a, at_b), max(at_a, at_b))
}

proof fn later_square_is_asked(
  calls: [CallOf<OldRule.judge>],
  squares: [Square],
  at: Int,
  later: Int,
) {
  require asks_about_all(calls, squares) and 0 <= at < later < squares.size
  claim has_case(answered(calls), squares[at], squares[later])

  spec asked = cases(squares[at], squares[at + 1..], calls[at].result else [])

  // This square's pairs come right after those of the squares before it.
  prove answered(calls) == answered(calls[..at]) + asked + answered(calls[at + 1..])
  prove answered(calls)[answered(calls[..at]).size + later - at - 1] == asked[later - at - 1]
}
