// What a survey has to find, from geometry and the old function's answers. Only claims use this
// module.
import ./board { Board, Square }
import ./geometry { is_clear }
import ./lines { Corner, Line }
import ./old_rule { OldPair, OldRule }
import ./pairs { Pair }

// Two squares, and what the old function said about them.
pub data Case { first: Square, second: Square, said: OldPair }

// There's a call for each square, which pairs it with every later one and gets an answer for each.
pub spec fn asks_about_all(calls: [CallOf<OldRule.judge>], squares: [Square]) -> Bool {
  calls.size == squares.size and every at, call in calls {
    call.args.first == squares[at]
      and call.args.seconds == squares[at + 1..]
      and call.result is some(answers)
      and answers.size == call.args.seconds.size
  }
}

// Every pair that these calls asked about, in order.
pub spec fn answered(calls: [CallOf<OldRule.judge>]) -> [Case] {
  calls.flat_map(call => cases(call.args.first, call.args.seconds, call.result else []))
}

pub spec fn cases(first: Square, seconds: [Square], answers: [OldPair]) -> [Case] {
  range_list(0, min(seconds.size, answers.size))
    .map(at => Case { first, second: seconds[at], said: answers[at] })
}

pub spec fn case_of(pair: Pair) -> Case {
  Case {
    first: pair.forward.ruling.viewer,
    second: pair.forward.ruling.target,
    said: OldPair { first_sees: pair.forward.old_sees, second_sees: pair.back.old_sees },
  }
}

pub spec fn is_old_one_way(case: Case) -> Bool { case.said.first_sees != case.said.second_sees }

pub spec fn is_new_one_way(board: Board, case: Case) -> Bool {
  sees(board, case.first, case.second) != sees(board, case.second, case.first)
}

pub spec fn is_other_correction(board: Board, case: Case) -> Bool {
  is_wrong(board, case) and not is_old_one_way(case)
}

pub spec fn is_wrong(board: Board, case: Case) -> Bool {
  case.said.first_sees != sees(board, case.first, case.second)
    or case.said.second_sees != sees(board, case.second, case.first)
}

pub spec fn sees(board: Board, viewer: Square, target: Square) -> Bool {
  any corner: Corner { is_clear(board, Line { viewer, target, corner }) }
}
