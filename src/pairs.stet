// Two squares, ruled on from both ends by both rules.
import ./board { Board, Square }
import ./lines { Corner }
import ./old_rule { OldPair, OldRule }
import ./rulings { Ruling }

// One piece looking at another: the new ruling, and what the old function said.
pub data View { ruling: Ruling, old_sees: Bool }

// The old function only says yes or no, so its yes agrees with "partly hidden" as with "visible".
pub fn View.is_old_wrong(self) -> Bool {
  claim result == (@old_sees != has_clear_line(@ruling))

  @old_sees != @ruling.verdict().is_seen
}

pub spec fn has_clear_line(ruling: Ruling) -> Bool {
  any corner: Corner { ruling.obstacle(corner) is none }
}

// `seer` sees `seen`, which can't see it back.
pub data OneWay { seer: Square, seen: Square }

pub type Pair { pub readonly forward: View, pub readonly back: View }
  claim @forward.ruling.viewer == @back.ruling.target
  claim @forward.ruling.target == @back.ruling.viewer

pub fn Pair.new(board: Board, first: Square, second: Square, said: OldPair) -> Pair {
  claim result.forward
    == View { ruling: Ruling.new(board, first, second), old_sees: said.first_sees }
  claim result.back == View { ruling: Ruling.new(board, second, first), old_sees: said.second_sees }
  claim result.is_true_of(board)

  Pair {
    forward: View { ruling: Ruling(board, first, second), old_sees: said.first_sees },
    back: View { ruling: Ruling(board, second, first), old_sees: said.second_sees },
  }
}

// Asks the old function too.
pub fn Pair.judge(board: Board, first: Square, second: Square) -> Pair {
  claim result.first() == first and result.second() == second and result.is_true_of(board)
  claim any OldRule.judge(rows, asked, seconds) returned answers {
    rows == board.rows()
      and asked == first
      and seconds == [second]
      and answers
        == [OldPair { first_sees: result.forward.old_sees, second_sees: result.back.old_sees }]
  }

  Pair(board, first, second, OldRule.judge(board.rows(), first, [second])[0])
}

pub spec fn Pair.is_true_of(self, board: Board) -> Bool {
  @forward.ruling.is_true_of(board) and @back.ruling.is_true_of(board)
}

pub fn Pair.first(self) -> Square { @forward.ruling.viewer }
pub fn Pair.second(self) -> Square { @forward.ruling.target }

// Which of a pair's views are printed and drawn.
pub type Views = both | first_only

pub fn Pair.views(self, shown: Views) -> List<View> {
  match shown {
    :both => [@forward, @back]
    :first_only => [@forward]
  }
}

pub fn Pair.needs_correcting(self) -> Bool {
  claim result
    == (@forward.old_sees != has_clear_line(@forward.ruling)
      or @back.old_sees != has_clear_line(@back.ruling))

  @forward.is_old_wrong() or @back.is_old_wrong()
}

pub fn Pair.old_one_way(self) -> OneWay? {
  claim names_one_way(result, self, @forward.old_sees, @back.old_sees)

  @one_way(@forward.old_sees, @back.old_sees)
}

pub fn Pair.new_one_way(self) -> OneWay? {
  claim names_one_way(result, self, has_clear_line(@forward.ruling), has_clear_line(@back.ruling))

  @one_way(@forward.ruling.verdict().is_seen, @back.ruling.verdict().is_seen)
}

fn Pair.one_way(self, first_sees: Bool, second_sees: Bool) -> OneWay? {
  if first_sees == second_sees { return none }
  ruling = if first_sees { @forward.ruling } else { @back.ruling }
  OneWay { seer: ruling.viewer, seen: ruling.target }
}

spec fn names_one_way(named: OneWay?, pair: Pair, first_sees: Bool, second_sees: Bool) -> Bool {
  match (first_sees, second_sees) {
    (true, false) => named == OneWay { seer: pair.first(), seen: pair.second() }
    (false, true) => named == OneWay { seer: pair.second(), seen: pair.first() }
    else => named is none
  }
}
