// Asks the authors' old Python function, in legacy/old_sight.py. old_rule.py answers the port.
import ./board { Board, Square }
import ./lines { Obstacle }

// What the old function says about two squares, from each end.
pub data OldPair { first_sees: Bool, second_sees: Bool }

pub port OldRule {
  // Rules on `first` paired with each of `seconds`, since a call for each pair would be slow.
  judge(rows: [Text], first: Square, seconds: [Square]) readonly -> List<OldPair>
    guarded claim result.size == seconds.size

  // The squares that it steps on, including both ends.
  steps(viewer: Square, target: Square) readonly -> List<Square>
}

// The first wall that the old steps land on, or if there's none, the first gap that they slip
// through. This only explains an old ruling, and never decides one.
pub fn obstacle_on(steps: [Square], board: Board) -> Obstacle? {
  if steps.first_where(step => board.is_wall(step.x, step.y)) is some(wall) { return :wall(wall) }
  for at in 1..steps.size {
    beside = Square { x: steps[at].x, y: steps[at - 1].y }
    other = Square { x: steps[at - 1].x, y: steps[at].y }
    if board.is_wall(beside.x, beside.y) and board.is_wall(other.x, other.y) {
      return :gap(beside, other)
    }
  }

  none
}
